// When a mooring is lifted.

// The months from one lift to the next.
pub type LiftInterval = Int where 1 <= it <= 60, "Enter a whole number of months, from 1 to 60."
