// The positions that the move dialog offers for a part.
import ./gear { Spec }
import ./sightings { Opening, Whereabouts }

// `occupant` is none for a gap.
pub data Slot { key id: Text, name: Text, spec: Spec, occupant: Occupant? }

// The part that's in the way. Only a swap needs its `last_move`, so that's none unless the part
// that's being moved has a position to give it.
pub data Occupant { part_id: Text, tag: Text, last_move: Text? }

// What a fitting says that it saw.
pub fn Slot.opening(self) -> Opening {
  Opening { position_id: @id, spec: @spec, occupant_id: @occupant?.part_id }
}

// What a swap says that it saw, or none if there's no swap to offer.
pub fn Occupant.for_swap(self) -> Whereabouts? {
  Whereabouts { part_id: @part_id, last_move: try @last_move }
}
