// What someone saw when they chose a change. They send it back with that change, which is refused
// if it's out of date.
import ./gear { Spec }

// A part, as it was when someone chose to move it. `last_move` differs once it has been moved, even
// if it has come back.
pub data Whereabouts { part_id: Text, last_move: Text }

// A position, as it was when someone chose to fill it.
pub data Opening { position_id: Text, spec: Spec, occupant_id: Text? }
