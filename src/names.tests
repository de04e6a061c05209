// These tests give the names in a file, as a user does.
import ./returns { Return }
import ./returns_file { parse, refusal_of }
import ./samples { plain_header }
import ./typing { Typing }

test "a return that's listed again with a space after its name is refused" {
  expect parse("{plain_header}\nlamp,1,fit,false,0\nlamp ,1,fit,false,0") fails _
}

test "a file is read just if a reader can see each name and tell it from the others" (
  first: Typing,
  second: Typing,
) {
  typed = [first.typed(), "rug", second.typed()]
  rows = typed.map(name => "{name},1,fit,false,0\n").join("")
  file = "{plain_header}\n{rows}"
  if first.name == second.name or first.is_blank() or second.is_blank() {
    expect parse(file) fails _
  } else {
    expect parse(file).map(item => "{item.name}") == typed
  }
}

test "a name may hide any invisible character but an embedding, an override or an isolate" {
  for code in u32(0)..=0x10ffff {
    char = Char.of(code) else continue
    if not unicode.is_default_ignorable(char) { continue }
    file = "{plain_header}\nla{char}mp,1,fit,false,0\n"
    if char is '\u{202a}'..='\u{202e}' | '\u{2066}'..='\u{2069}' {
      expect refusal_of(file).contains("has to be printable")
    } else {
      expect parse(file) == [Return { name: "la{char}mp", amount: 1.00 }]
      expect refusal_of("{file}lamp,1,fit,false,0\n") == "two returns are named lamp"
      expect refusal_of("{file}{char},1,fit,false,0\n").contains("can't be blank, on line 3")
    }
  }
}

test "a Braille cell is a space just if it has no dots" {
  for dots in u32(0)..=255 {
    cell = Char.of(0x2800 + dots) else panic("every cell is a character")
    alone = "{plain_header}\n{cell}{cell},1,fit,false,0\n"
    inside = "{plain_header}\nla{cell}mp,1,fit,false,0\nlamp,1,fit,false,0\n"
    beside_space = "{inside}la mp,1,fit,false,0\n"
    expect parse(inside).size == 2
    if dots == 0 {
      expect refusal_of(alone).contains("can't be blank")
      expect refusal_of(beside_space) == `two returns are named "la mp"`
    } else {
      expect parse(alone).size == 1 and parse(beside_space).size == 3
    }
  }
}
