// Finding rows. Those that fail do so in words that suit someone whose screen is out of date.
part of state

pub fn State.mooring(self, id: Str) -> Mooring {
  @moorings.get(id) else fail calls.not_found("That mooring isn't in the harbor's list.")
}

pub fn State.position(self, id: Str) -> Position {
  @positions.get(id) else fail calls.not_found("That position has been removed from its mooring.")
}

pub fn State.part(self, id: Str) -> Part {
  @parts.get(id) else fail calls.not_found("That part isn't in the harbor's list.")
}

// A mooring's positions and their ids, from the buoy down.
pub fn State.positions_on(self, mooring_id: Str) -> List<(Text, Position)> {
  claim every found in result {
    @positions.row(found.0) == found.1 and found.1.mooring_id == mooring_id
  }

  claim every id: Text {
    if @positions.row(id)?.mooring_id == mooring_id {
      any found in result { found.0 == id }
    }
  }

  unsorted = @positions.all_with_key(it => it.mooring, mooring_id).to_list()
  unsorted.sorted_by(((_, position)) => position.rank)
}

// The part in a position and its id, or none for a gap.
pub fn State.part_at(self, position_id: Str) -> (Text, Part)? {
  claim if result is some((id, part)) {
    @parts.row(id) == part and part.place == :fitted(position_id)
  }

  // No part in the position is overlooked.
  claim every id: Text {
    if @parts.row(id)?.place == Place.fitted(position_id) { result?.0 == id }
  }

  @parts.find(it => it.position, position_id)
}

// Whatever rows are saved, no part is found on two moorings, or twice on one.
pub proof fn never_on_two_moorings(db: State, one: Text, other: Text) {
  claim every here in db.positions_on(one) {
    every there in db.positions_on(other) {
      if db.part_at(here.0) is some((id, _)) and db.part_at(there.0) is some((other_id, _)) {
        id != other_id or (one == other and here.0 == there.0)
      }
    }
  }
}

// A position, as it is now.
pub fn State.opening(self, position_id: Str) -> Opening {
  occupant_id = @part_at(position_id).map(((id, _)) => id)
  Opening { position_id, spec: @position(position_id).spec, occupant_id }
}

pub fn State.parts_in_store(self) -> List<(Text, Part)> {
  claim every found in result {
    @parts.row(found.0) == found.1 and found.1.place is :in_store
  }

  claim every id: Text {
    if @parts.row(id)?.place == Place.in_store {
      any found in result { found.0 == id }
    }
  }

  claim every i in 0..result.size {
    every j in 0..i { result[i].0 != result[j].0 }
  }

  @parts.all().to_list().filter(((_, part)) => part.place is :in_store)
}

// The ids of the moorings that any of these places are on.
pub fn State.moorings_at(self, places: [Place]) -> List<Text> {
  places.filter_map(place => if place is :fitted(id) {
    @positions.get(id)?.mooring_id
  } else {
    none
  })
}

// As in "the store", or "A1 (Top chain)".
pub fn State.place_name(self, place: Place) -> Text {
  match place {
    :in_store => "the store"
    :scrapped => "the scrap heap"
    :fitted(id) => {
      position = @position(id)
      "{@mooring(position.mooring_id).name} ({position.name})"
    }
  }
}

// A part's readings that count, wherever they were taken.
pub fn State.measurements(self, part_id: Str) -> List<Measurement> {
  // It has each of this part's readings that isn't struck out, and nothing else.
  claim every id: Text {
    if @readings.row((part_id, id)) is some(reading) and reading.struck_by is none {
      result.has(Measurement { day: reading.day, thickness: reading.thickness })
    }
  }

  claim every found in result {
    any key, reading in @readings.contents() {
      key.0 == part_id
        and reading.struck_by is none
        and found == Measurement { day: reading.day, thickness: reading.thickness }
    }
  }

  readings = @readings.all().under(part_id).values().filter(it => it.struck_by is none)
  readings.map(it => Measurement { day: it.day, thickness: it.thickness })
}
