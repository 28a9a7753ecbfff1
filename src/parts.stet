// The harbor's parts, wherever they are.
import calls { Edit, Seen }
import time { Date }
import server/backend { ServerZone, Tx }
import ../share/afloat { TimeAshore }
import ../share/gear { Spec }
import ../share/part_survey { PartDetails }
import ../share/sightings { Whereabouts }
import ../share/spelling
import ./access
import ./conflicts
import ./logbook
import ./state { Part, Place, Position, State }
import ./truth

// Returns the spare's id.
export mutation add_spare(
  edit db: State,
  edit tx: Tx,
  zone: ServerZone,
  details: PartDetails,
) -> Text {
  claim if succeeds {
    db.parts.row(result) is some(part) and (part.spec, part.place) == (details.spec, Place.in_store)
  }

  claim if succeeds {
    truth.dates_moves(old db, db, zone.to_local(old tx.now).date)
  }

  access.check_harbormaster(tx, "add a spare")
  add(edit db, edit tx, details, :in_store, zone.to_local(tx.now).date)
}

// Saves a part that's new to the harbor, and returns its id.
pub fn add(edit db: State, edit tx: Tx, details: PartDetails, place: Place, today: Date) -> Text {
  id = tx.new_id()
  PartDetails { tag, spec } = details
  check_tag_is_free(db, tag)
  text = "put {tag}, {in_full(spec)}, in {db.place_name(place)}"
  last_move = logbook.write(edit db, edit tx, :plan, [id] + db.moorings_at([place]), text)
  ashore = TimeAshore {}.after_move(place is :fitted(_), today)
  db.parts.insert(id, Part { tag, spec, place, last_move, ashore })
  id
}

// This changes the position that the part is in too, so it's refused if the part has moved.
export mutation update(
  edit db: State,
  edit tx: Tx,
  part: Seen<Whereabouts>,
  change: Edit<PartDetails>,
) -> PartDetails {
  spec was = old db.parts.row(part.value.part_id)
  claim if succeeds { was?.last_move == part.value.last_move }

  // The part is saved as it's returned, and no position changes but its own.
  claim if succeeds {
    was is some(it)
      and db.parts.row(part.value.part_id) == Part { ..it, tag: result.tag, spec: result.spec }
      and every id: Text {
        db.positions.row(id) == old db.positions.row(id) or it.place == :fitted(id)
      }
  }

  access.check_harbormaster(tx, "change a part's tag or thicknesses")
  (id, saved) = (part.value.part_id, conflicts.unmoved_part(db, part))
  PartDetails { tag, spec } = change.over(PartDetails { tag: saved.tag, spec: saved.spec })
  if tag != saved.tag { check_tag_is_free(db, tag, id: id) }
  db.parts.put(id, Part { ..saved, tag, spec })

  subjects = [id] + db.moorings_at([saved.place])
  if tag != saved.tag {
    logbook.write(edit db, edit tx, :plan, subjects, "changed the tag {saved.tag} to {tag}")
  }

  if spec != saved.spec {
    // Whatever replaces this part is then held to the new thicknesses too.
    if saved.place is :fitted(position_id) {
      db.positions.put(position_id, Position { ..db.position(position_id), spec })
    }

    text = "changed {tag} from {in_full(saved.spec)} to {in_full(spec)}"
    logbook.write(edit db, edit tx, :plan, subjects, text)
  }

  PartDetails { tag, spec }
}

fn in_full(spec: Spec) -> Text { "{spec.text()} (discard at {spec.discard} mm)" }

// `id` is the part that wants the tag, or none for one that hasn't been saved yet.
pub fn check_tag_is_free(db: State, tag: Str, id: Str? = none) {
  alike = db.parts.all_with_key(it => it.look, spelling.look(tag)).to_list()
  (_, other) = alike.first_where(it => it.0 != id) else return
  place = db.place_name(other.place)
  fail calls.invalid("There's already a part tagged {other.tag}, in {place}.", field: "tag")
}
