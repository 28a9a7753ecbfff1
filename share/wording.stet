// The texts that people type. A form shows the message that follows each `where`.

pub type MooringName = Text
  where not it.is_blank() and it.char_count() <= 40, "Enter a name of up to 40 characters."

pub type BoatName = Text where it.char_count() <= 80, "Keep the boat's name to 80 characters."
pub type Note = Text where it.char_count() <= 500, "Keep the note to 500 characters."
