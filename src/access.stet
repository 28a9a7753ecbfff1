// Who may do what. Everyone who is signed in sees the whole harbor, so only changes are limited.
import calls
import server/backend { Tx }
import ./roles { Role }
import ./state { Raising, Reading, State }

// An admin counts as a harbormaster too.
pub fn is_harbormaster(rank: Int) -> Bool {
  // The rules and the mutations both call this, so only this claim would notice a mistake in it.
  claim every role: Role {
    if rank == role.rank() { result == (role is not :deckhand) }
  }

  rank >= Role.harbormaster.rank()
}

// `deed` finishes the sentence that a deckhand is shown.
pub fn check_harbormaster(tx: Tx, deed: Str) {
  if not is_harbormaster(tx.role) { fail calls.forbidden("Only the harbormaster can {deed}.") }
}

// On a mooring with no positions, one extra part would pass for the whole of it.
pub fn may_fit_extra(db: State, rank: Int, mooring_id: Str) -> Bool {
  is_harbormaster(rank) or db.positions.count_by(it => it.mooring, mooring_id) > 0
}

pub fn may_strike(user_id: Str, rank: Int, reading: Reading) -> Bool {
  reading.author_id == user_id or is_harbormaster(rank)
}

pub fn may_call_off(user_id: Str, rank: Int, raising: Raising) -> Bool {
  raising.author_id == user_id or is_harbormaster(rank)
}
