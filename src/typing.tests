// The ways in which a name may be typed, for other tests to draw from.

// Names that a reader can tell apart, as their words. The first is blank.
const names: [[Str]; 7] = [[], ["lamp"], ["Lamp"], ["la", "mp"], ["café"], ["cafe"], ["椅子"]]

pub table Space | typed: Str {
  plain         | " "
  double        | "  "
  no_break      | "\u{a0}"
  ideographic   | "\u{3000}"
  braille       | "\u{2800}"
  mixed         | "\u{2800} \u{2800}"
}

pub table Invisible | typed: Str {
  zero_width        | "\u{200b}"
  byte_order_mark   | "\u{feff}"
  soft_hyphen       | "\u{ad}"
  selector          | "\u{fe0f}"
  filler            | "\u{3164}"
  left_to_right     | "\u{200e}"
  right_to_left     | "\u{200f}"
  arabic_letter     | "\u{61c}"
}

pub type NameIndex = Int where 0 <= it < 7

// One of `names`, as it might be typed or pasted.
pub data Typing {
  name: NameIndex,
  before: Space?,
  between: Space,
  after: Space?,
  after_each_char: Invisible?,
  splits_accents: Bool,
}

pub fn Typing.typed(self) -> Text {
  var spelled = "{@before?.typed else ""}{names[@name].join(@between.typed)}{@after?.typed else ""}"
  if @splits_accents { spelled = spelled.replace("é", "e\u{301}") }
  spelled.char_list().map(char => "{char}{@after_each_char?.typed else ""}").join("")
}

pub fn Typing.is_blank(self) -> Bool { names[@name].is_empty() }
