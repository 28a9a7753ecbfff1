// How the saved rows may change. `State.rules` runs these after every change, and `stet prove`
// shows that no mutation can break one.
import server/saved_state { Tx }
import ./access { is_harbormaster }
import ./state { State }

pub fn guard_names(before: State, after: State, edit tx: Tx) {
  only_own_name = after.names.all_changes(before.names, (user_id, _, _) => user_id == tx.user_id)
  tx.guard_rule(
    "only a harbormaster can set someone else's name",
    only_own_name or is_harbormaster(tx.role),
  )
}

pub fn guard_moorings(before: State, after: State, edit tx: Tx) {
  is_untouched = after.moorings.all_changes(before.moorings, (_, _, _) => false)
  kept = tx.keeps_rule(
    "only a harbormaster can add, change or remove a mooring",
    is_untouched or is_harbormaster(tx.role),
  )
  proved require kept
}
