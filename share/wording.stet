// The texts that people type. A form shows the message that follows each `where`.

pub type MooringName = Text
  where not it.is_blank() and it.char_count() <= 40, "Enter a name of up to 40 characters."

pub type PositionName = Text
  where not it.is_blank() and it.char_count() <= 40, "Name the position, in up to 40 characters."

// What's stamped on a part, or on the label that's wired to it.
pub type Tag = Text
  where not it.is_blank() and it.char_count() <= 24, "Enter a tag of up to 24 characters."

pub type BoatName = Text where it.char_count() <= 80, "Keep the boat's name to 80 characters."
pub type Note = Text where it.char_count() <= 500, "Keep the note to 500 characters."

// Why a lift was signed off with something outstanding. A lift's record saves it as plain text,
// since some are from before this limit.
pub type Reason = Text where it.char_count() <= 500, "Keep the reason to 500 characters."
