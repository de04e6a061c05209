// What a return may be named, and when two names are the same. `--follow` and the check for a
// return that's listed twice have to agree on that, so both are here.
import unicode

pub type Name = Text where is_name(it), "has to be printable, and can't be blank"

// The position of the listed name that a row with this one would repeat.
pub fn find(listed: [Str], name: Str) -> Size? {
  if not is_name(name) { return none }
  seen = as_seen(name)
  listed.find_where(other => as_seen(other) == seen)
}

// The first name that's the same as an earlier one, as a reader sees it.
pub fn first_repeated(listed: [Str]) -> Text? {
  var earlier = Set<Text>()
  for name in listed {
    seen = as_seen(name)
    if not earlier.add(seen) { return seen }
  }

  none
}

fn is_name(text: Str) -> Bool {
  not as_seen(text).is_empty() and text.chars.all(is_printable)
}

// These three marks come with pasted Hebrew or Arabic. Each acts like an invisible letter, and
// can't turn the rest of a line around as an override would.
fn is_printable(char: Char) -> Bool {
  not char.is_unsafe_to_print() or char is '\u{200e}' | '\u{200f}' | '\u{61c}'
}

// It looks like a space, though Unicode counts it as a symbol.
const blank_braille_cell = "\u{2800}"

// A name as a reader sees it, however it's spaced, its accents were typed, or it hides characters.
fn as_seen(name: Str) -> Text {
  var visible = ""
  for char in name.chars {
    if not unicode.is_default_ignorable(char) { visible.push_char(char) }
  }

  unicode.nfc(unicode.words(visible.replace(blank_braille_cell, " ")).join(" "))
}
