// Comparing names and tags as a reader would.
import unicode

// Two names have the same look if they differ only in case, in the amount of space between their
// words, or in characters that aren't drawn. Letters from other alphabets still count as different.
pub fn look(name: Str) -> Text {
  var drawn = ""
  for c in name.chars {
    if not unicode.is_default_ignorable(c) { drawn.push_char(c) }
  }

  unicode.name_key(unicode.words(drawn).join(" "))
}
