// How the saved rows may change. Each function says whether one change keeps a rule, and
// `State.rules` gives the rule in words.
import server/saved_state { Tx }
import ./access { is_harbormaster }
import ./state { State }

pub fn names_are_own(before: State, after: State, tx: Tx) -> Bool {
  is_harbormaster(tx.role) or after.names.all_changes(before.names, (id, _, _) => id == tx.user_id)
}

pub fn moorings_are_harbormasters(before: State, after: State, tx: Tx) -> Bool {
  is_harbormaster(tx.role) or after.moorings.all_changes(before.moorings, (_, _, _) => false)
}

pub fn log_is_faithful(before: State, after: State, tx: Tx) -> Bool {
  after.log.all_changes(before.log, (_, was, now) => was is none and now?.author_id == tx.user_id)
}
