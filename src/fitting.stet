// Replacing parts and moving them. Each call says what the deckhand saw, and conflicts.stet refuses
// it if that's out of date.
part fitting_claims, swapping

import calls { Seen }
import time { Date }
import server/backend { ServerZone, Tx }
import ../share/gear { Kind, Thickness }
import ../share/part_survey { PartDetails }
import ../share/sightings { Opening, Whereabouts }
import ../share/spelling
import ../share/wear
import ../share/wording { PositionName, Tag }
import ./access
import ./conflicts { is_unchanged, is_unmoved }
import ./logbook
import ./moves
import ./parts
import ./positions
import ./readings
import ./state { Entry, Part, Place, State }
import ./truth

// What becomes of a part that's taken off.
pub type Fate = scrap | keep

fn Fate.place(self) -> Place {
  if self is :scrap { :scrapped } else { :in_store }
}

// Fits a part from the store or from another position, in place of any that's there.
export mutation fit(
  edit db: State,
  edit tx: Tx,
  zone: ServerZone,
  part: Seen<Whereabouts>,
  into: Seen<Opening>,
  fate: Fate = :scrap,
) {
  spec before = old db.parts.row(part.value.part_id)
  claim if succeeds {
    before?.last_move == part.value.last_move
      and db.parts.row(part.value.part_id)?.place == Place.fitted(into.value.position_id)
  }

  // Anyone's good fitting is accepted, and no other.
  claim if (old db).is_valid() {
    succeeds
      == (is_unmoved(old db, part.value)
        and is_unchanged(old db, into.value)
        and truth.may_go_in(old db, part.value.part_id, into.value.position_id)
        and before?.place != Place.fitted(into.value.position_id))
  }

  // The part keeps its readings, and whoever else was about to move it is now too late.
  claim identical(db.readings, old db.readings)
  claim if succeeds { not is_unmoved(db, part.value) }
  claim if succeeds {
    only_replaces(old db, db, part.value.part_id, into.value, fate)
  }

  claim if succeeds {
    truth.dates_moves(old db, db, zone.to_local(old tx.now).date)
  }

  (part_id, position_id) = (part.value.part_id, into.value.position_id)
  saved = part_to_fit(db, part)
  if saved.place == :fitted(position_id) { fail calls.invalid("{saved.tag} is already there.") }
  if unmet_need(db, saved, position_id) is some(need) {
    fail calls.invalid("That position needs {need}.")
  }

  today = zone.to_local(tx.now).date
  make_room(edit db, edit tx, into, fate, today)
  moves.move(edit db, edit tx, part_id, :fitted(position_id), today)
}

// Fits a part that's new to the harbor, like for like, and records its first reading.
export mutation fit_new(
  edit db: State,
  edit tx: Tx,
  zone: ServerZone,
  into: Seen<Opening>,
  tag: Tag,
  thickness: Thickness,
  fate: Fate = :scrap,
) {
  spec listed = into.value.spec
  claim if (old db).is_valid() {
    succeeds
      == (is_unchanged(old db, into.value)
        and is_unused(old db, tag)
        and listed.discard <= thickness
        and thickness.units <= listed.size.units + listed.size.units / 5)
  }

  // The part that's now there is new, has the position's thicknesses, and has just this reading.
  claim if succeeds {
    any id: Text {
      old db.parts.row(id) is none
        and db.parts.row(id) is some(part)
        and (part.tag, part.spec, part.place) == (tag, listed, Place.fitted(into.value.position_id))
        and only_measured(old db, db, id, zone.to_local(tx.now).date, thickness)
    }
  }

  // The old part is where the deckhand sent it, and no other has moved.
  claim if succeeds {
    every id: Text {
      if old db.parts.row(id) is some(was) {
        is_replaced = was.place == :fitted(into.value.position_id)
        ashore = if fate is :keep { Place.in_store } else { Place.scrapped }
        db.parts.row(id)?.place == if is_replaced { ashore } else { was.place }
      }
    }
  }

  claim if succeeds {
    truth.dates_moves(old db, db, zone.to_local(old tx.now).date)
  }

  (position_id, today) = (into.value.position_id, zone.to_local(tx.now).date)

  // This comes first, so that a refusal says where the old part is, and not where it was going.
  parts.check_tag_is_free(db, tag)
  prove is_unused(old db, tag)
  make_room(edit db, edit tx, into, fate, today)
  spec = db.position(position_id).spec
  if thickness < spec.discard {
    fail calls.invalid(
      "That's already below the discard thickness of {spec.discard} mm.",
      field: "thickness",
    )
  }

  part_id = parts.add(edit db, edit tx, PartDetails { tag, spec }, :fitted(position_id), today)
  readings.add(edit db, edit tx, part_id, today, thickness, field: "thickness")
  prove only_measured(old db, db, part_id, today, thickness)
  prove if (old db).is_valid() {
    every key, reading in db.readings.contents() {
      if key.0 == part_id { reading.thickness == thickness }
    }
  }

  prove if (old db).is_valid() {
    every it in db.measurements(part_id) { it.thickness == thickness }
  }

  prove if (old db).is_valid() { not wear.is_worn_out(db.measurements(part_id), spec.discard) }
}

// Fits a part at the bottom of a mooring, without replacing any.
export mutation fit_as_extra(
  edit db: State,
  edit tx: Tx,
  zone: ServerZone,
  part: Seen<Whereabouts>,
  mooring_id: Text,
) {
  spec is_listed = any id: Text { old db.positions.row(id)?.mooring_id == mooring_id }
  claim if (old db).is_valid() {
    succeeds
      == (is_unmoved(old db, part.value)
        and old db.moorings.row(mooring_id) is not none
        and (is_listed or access.is_harbormaster(old tx.role))
        and old db.parts.row(part.value.part_id)?.place != Place.scrapped
        and not truth.is_worn_out(old db, part.value.part_id))
  }

  claim identical(db.readings, old db.readings)
  claim if succeeds { db.parts.differs_only_at(old db.parts, part.value.part_id) }
  claim if succeeds {
    not is_unmoved(db, part.value)
      and db.parts.row(part.value.part_id)?.place is some(:fitted(id))
      and db.positions.row(id)?.mooring_id == mooring_id
  }

  claim if succeeds {
    truth.dates_moves(old db, db, zone.to_local(old tx.now).date)
  }

  spec = part_to_fit(db, part).spec
  if db.moorings.has(mooring_id) and not access.may_fit_extra(db, tx.role, mooring_id) {
    fail calls.forbidden("The harbormaster has to list this mooring's parts first.")
  }

  position_id = positions.add(edit db, edit tx, mooring_id, extra_name(spec.kind), spec)
  moves.move(edit db, edit tx, part.value.part_id, :fitted(position_id), zone.to_local(tx.now).date)
}

table extra_name(kind: Kind) -> PositionName {
  :chain   => "Extra chain"
  :shackle => "Extra shackle"
  :swivel  => "Extra swivel"
  :ring    => "Extra ring"
}

// Sends a part to the store or the scrap heap, from wherever it is.
export mutation put_ashore(
  edit db: State,
  edit tx: Tx,
  zone: ServerZone,
  part: Seen<Whereabouts>,
  fate: Fate,
) {
  spec is_brought_back =
    old db.parts.row(part.value.part_id)?.place == Place.scrapped and fate is :keep
  claim if (old db).is_valid() {
    succeeds
      == (is_unmoved(old db, part.value)
        and (not is_brought_back or access.is_harbormaster(old tx.role)))
  }

  claim if succeeds {
    db.parts.differs_only_at(old db.parts, part.value.part_id)
      and db.parts.row(part.value.part_id)?.place
        == if fate is :keep { Place.in_store } else { Place.scrapped }
  }

  claim if succeeds {
    truth.dates_moves(old db, db, zone.to_local(old tx.now).date)
  }

  saved = conflicts.unmoved_part(db, part)
  if saved.place == fate.place() { return }
  if saved.place is :scrapped { access.check_harbormaster(tx, "bring back a scrapped part") }
  moves.move(edit db, edit tx, part.value.part_id, fate.place(), zone.to_local(tx.now).date)
}

fn make_room(edit db: State, edit tx: Tx, seen: Seen<Opening>, fate: Fate, today: Date) {
  claim if (old db).is_valid() { succeeds == is_unchanged(old db, seen.value) }

  conflicts.check_opening(db, seen)
  if db.part_at(seen.value.position_id) is some((occupant_id, _)) {
    moves.move(edit db, edit tx, occupant_id, fate.place(), today)
  }
}

fn part_to_fit(db: State, seen: Seen<Whereabouts>) -> Part {
  part = conflicts.unmoved_part(db, seen)
  if part.place is :scrapped { fail calls.invalid("{part.tag} has been scrapped.") }
  if wear.is_worn_out(db.measurements(seen.value.part_id), part.spec.discard) {
    fail calls.invalid("{part.tag} is below its discard thickness, so it can't be fitted.")
  }

  part
}

// What the position needs, in words, or none if the part suits it.
fn unmet_need(db: State, part: Part, position_id: Str) -> Text? {
  listed = db.position(position_id).spec
  if part.spec.suits(listed) { return none }
  "a {listed.kind.name} with a discard thickness of {listed.discard} mm or more"
}
