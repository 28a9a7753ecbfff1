// Swapping two fitted parts. Both move in one change, so neither mooring has a gap.
part of fitting

// Puts each of two fitted parts in the other's position.
export mutation swap(
  edit db: State,
  edit tx: Tx,
  zone: ServerZone,
  part: Seen<Whereabouts>,
  other: Seen<Whereabouts>,
) {
  spec day = zone.to_local(old tx.now).date

  // Anyone's good swap is accepted, and no other.
  claim if (old db).is_valid() { succeeds == may_swap(old db, part.value, other.value) }

  // Both parts move or neither does, and whoever else was about to move one is now too late.
  claim if succeeds {
    only_trade_places(old db, db, part.value.part_id, other.value.part_id)
      and not is_unmoved(db, part.value)
      and not is_unmoved(db, other.value)
  } else {
    identical(db.parts, old db.parts)
  }

  claim identical(db.readings, old db.readings) and identical(db.positions, old db.positions)

  // No position is emptied, and no part has a day ashore that it didn't have before.
  claim if succeeds {
    every id: Text {
      if old db.parts.row(id) is some(was) and was.place is :fitted(_) {
        any holder: Text { db.parts.row(holder)?.place == was.place }
      }
    }
  }

  claim if succeeds {
    every id: Text {
      if old db.parts.row(id) is some(was) and was.ashore.since is none {
        db.parts.row(id)?.ashore == was.ashore
      }
    }
  }

  claim if succeeds { truth.dates_moves(old db, db, day) }

  // One new entry, in the caller's name, is about both parts and both moorings.
  claim if succeeds {
    db.parts.row(part.value.part_id)?.last_move is some(entry_id)
      and old db.log.row(entry_id) is none
      and db.log.row(entry_id) is some(entry)
      and entry.author_id == old tx.user_id
      and is_about(old db, entry, part.value.part_id)
      and is_about(old db, entry, other.value.part_id)
  }

  (id, other_id) = (part.value.part_id, other.value.part_id)
  (here, there) = check_swap(db, part, other)
  (from, to) = (Place.fitted(here), Place.fitted(there))
  text = "swapped {db.part(id).tag} from {db.place_name(from)} with {db.part(other_id).tag} from {db.place_name(to)}"
  entry_id =
    logbook.write(edit db, edit tx, :move, [id, other_id] + db.moorings_at([from, to]), text)

  // The store lets two parts share a position until the change ends, so neither goes ashore.
  today = zone.to_local(tx.now).date
  db.parts.put(id, moves.moved(db.part(id), to, entry_id, today))
  db.parts.put(other_id, moves.moved(db.part(other_id), from, entry_id, today))
}

// Fails unless each part may go where the other is. Returns the positions that they're in.
pub fn check_swap(db: State, part: Seen<Whereabouts>, other: Seen<Whereabouts>) -> (Text, Text) {
  claim if db.is_valid() { succeeds == may_swap(db, part.value, other.value) }
  claim if succeeds {
    db.parts.row(part.value.part_id)?.place == Place.fitted(result.0)
      and db.parts.row(other.value.part_id)?.place == Place.fitted(result.1)
  }

  (one, two) = (part_to_fit(db, part), part_to_fit(db, other))
  (:fitted(here), :fitted(there)) = (one.place, two.place)
    else fail calls.invalid("Only parts that are on moorings can be swapped.")
  if here == there { fail calls.invalid("{one.tag} is already there.") }
  check_swaps_into(db, one, there)
  check_swaps_into(db, two, here)
  (here, there)
}

fn check_swaps_into(db: State, part: Part, position_id: Str) {
  need = unmet_need(db, part, position_id) else return
  place = db.place_name(:fitted(position_id))
  fail calls.invalid("{part.tag} can't go in {place}, which needs {need}.")
}
