// What's true of all the saved rows. Each function says whether one change keeps that so, and
// `State.invariants` gives it in words.
import ../share/gear { Spec }
import ./state { Place, State }

pub fn positions_are_on_moorings(before: State, after: State) -> Bool {
  after.positions.all_new_values(
    before.positions,
    it => it.mooring_id,
    id => after.moorings.has(id),
  )
    and after.moorings.all_changes(before.moorings, (id, _, now) => {
      now is not none or after.positions.count_by(it => it.mooring, id) == 0
    })
}

// No part is ever deleted, so only a new reading could break this.
pub fn readings_are_of_parts(before: State, after: State) -> Bool {
  after.readings.all_changes(before.readings, ((part_id, _), _, _) => after.parts.has(part_id))
}

// This can be broken by changing a part, or by changing the position that it's in.
pub fn parts_suit_positions(before: State, after: State) -> Bool {
  after.parts.all_new_values(
    before.parts,
    it => (it.spec, it.place),
    ((spec, place)) => suits(after, spec, place),
  )
    and after.positions.all_changes(before.positions, (id, was, now) => {
      was?.spec == now?.spec
        or after.part_at(id).map(((_, part)) => suits(after, part.spec, part.place)) != false
    })
}

fn suits(db: State, spec: Spec, place: Place) -> Bool {
  :fitted(id) = place else return true
  db.positions.get(id) is some(position) and spec.suits(position.spec)
}
