import ./returns { Credit, Wait }
import ./samples { cancel_header, plain_header }

pub fn refusal_of(file: Str) -> Text {
  _ = parse(file) catch e { return "{e}" }
  "it was accepted"
}

test "a file's rows are returns" {
  expect parse("{plain_header}\nlamp,25.5,damaged,true,2\n")
    == [Return { name: "lamp", amount: 25.50, condition: :damaged, shelf_full: true, declines: 2 }]
}

test "a row that makes no sense is refused" {
  row = each(
    "lamp,0,fit,false,0",
    "lamp,-1,fit,false,0",
    "lamp,1.005,fit,false,0",
    "lamp,1,shiny,false,0",
    "lamp,1,fit,false,-1",
    " ,1,fit,false,0",
    "a\u{1b}b,1,fit,false,0",
    "lamp,1,fit,false,0\nlamp,2,fit,false,0",
  )
  expect parse("{plain_header}\n{row}\n") fails _
}

test "the columns about credit are read in any order, up to the ends of their ranges" {
  (cells, gift, takes_credit, credit_limit): (Str, Credit, Bool, Credit) =
    each(("0,true,25", 25.00, true, 0.00), ("0.01,false,0", 0.00, false, 0.01))
  header = "credit_limit,takes_credit,gift,{plain_header}"
  expect parse("{header}\n{cells},lamp,25,fit,false,0\n")
    == [Return { name: "lamp", amount: 25.00, gift, takes_credit, credit_limit }]
}

test "cancel_after is read with or without the columns about credit, up to the ends of its range" {
  (cell, cancel_after): (Str, Wait?) = each(("", none), ("1", 1), ("4294967295", 4_294_967_295))
  (columns, cells) = each(("", ""), (",gift,takes_credit,credit_limit", ",0,false,0"))
  expect parse("{cancel_header}{columns}\nlamp,25,fit,false,0,{cell}{cells}\n")
    == [Return { name: "lamp", amount: 25.00, cancel_after }]
}

test "cancel_after takes a whole number as declines does" {
  cell = each(" 5", "+5", "05", "5.0")
  expect parse("{cancel_header}\nlamp,25,fit,false,{cell},{cell}\n")
    == [Return { name: "lamp", amount: 25.00, declines: 5, cancel_after: 5 }]
}

// The known columns, each with a cell that isn't its default.
table Column   | cell: Str {
  name         | "lamp"
  amount       | "25"
  condition    | "damaged"
  shelf_full   | "true"
  declines     | "2"
  gift         | "20"
  takes_credit | "true"
  credit_limit | "100"
  cancel_after | "1"
}

table Filler | typed: Char {
  space      | ' '
  tab        | '\t'
  no_break   | '\u{a0}'
  zero_width | '\u{200b}'
  underscore | '_'
  hyphen     | '-'
  dash       | '–'
  question   | '?'
  euro       | '€'
}

// A column's heading, as someone might type it. Its letters are right, but for their case.
data Heading {
  column: Column,
  capitals: List<u8>,  // These positions, and the fillers', wrap around.
  drops_underscore: Bool,
  fillers: List<(u8, Filler)>,
}

fn Heading.typed(self) -> Text {
  var chars = @column.name.char_list().filter(char => char != '_' or not @drops_underscore)
  for position in @capitals {
    at = Int(position) % chars.size
    chars[at] = unicode.upper_char(chars[at])
  }

  for (position, filler) in @fillers {
    chars.insert(Int(position) % (chars.size + 1), filler.typed)
  }

  chars.map(char => "{char}").join("")
}

// A file of one return, with these columns and then a cell under one more heading.
fn file_with(columns: [Column], heading: Str, cell: Str) -> Text {
  headings = columns.map(column => column.name).join(",")
  "{headings},{heading}\n{columns.map(column => column.cell).join(",")},{cell}\n"
}

const full_return = Return {
  name: "lamp",
  amount: 25.00,
  condition: :damaged,
  shelf_full: true,
  declines: 2,
  gift: 20.00,
  takes_credit: true,
  credit_limit: 100.00,
  cancel_after: 1,
}

test "however a known heading is typed, its column is read or the error spells it" (
  heading: Heading,
) {
  (column, typed) = (heading.column, heading.typed())
  alone = file_with(Column.all.filter(other => other != column), typed, column.cell)
  if typed == column.name {
    expect parse(alone) == [full_return]
  } else {
    expect refusal_of(alone).starts_with("{column.name}: ")
    expect refusal_of(file_with(Column.all, typed, column.cell)).starts_with("{column.name}: ")
  }
}

test "a heading with a letter or a digit too many is ignored" (heading: Heading) {
  for extra in ["s", "2", "_note", "é", "備考", "٣"] {
    expect parse(file_with(Column.all, heading.typed() + extra, "x")) == [full_return]
    expect parse(file_with(Column.all, extra + heading.typed(), "x")) == [full_return]
  }
}

test "a heading that lacks letters is ignored" {
  expect parse(file_with(Column.all, each("cancel_afer", "Credit", "#", ""), "x")) == [full_return]
}

// What an ignored column may hold. It's whole if it's one cell, with no line break.
table Note     | typed: Str          | is_whole: Bool {
  empty        | ""                  | true
  plain        | "wrong size"        | true
  quoted_comma | `"torn, stained"`   | true
  quoted_quote | `"12"" shade"`      | true
  ditto        | `"`                 | false
  opens_quote  | `"torn`             | false
  inches       | `12"`               | false
  two_lines    | "\"torn\nstained\"" | false
}

type Line = empty | blank_row | listed(Note)
type Lines = List<Line> where it.size <= 6

test "a file is read just if its cells are whole, with a return for each line that isn't blank" (
  heading: Note,
  lines: Lines,
  has_crlf: Bool,
  ends_last_row: Bool,
) {
  var rows: List<Text> = ["{plain_header},{heading.typed}"]
  var expected = List<Return>()
  for index, line in lines {
    match line {
      :empty => rows.push("")
      :blank_row => rows.push(",,,,,")
      :listed(note) => {
        rows.push("r{index},25,fit,false,0,{note.typed}")
        expected.push(Return { name: "r{index}", amount: 25.00 })
      }
    }
  }

  if ends_last_row { rows.push("") }
  file = rows.join(if has_crlf { "\r\n" } else { "\n" })
  if heading.is_whole and not lines.any(line => line is :listed(note) and not note.is_whole) {
    expect parse(file) == expected
  } else {
    expect parse(file) fails _
  }
}

test "a line break in any cell or heading is refused, by the line on which its row begins" {
  var rows: List<List<Text>> = [
    ["id", "name", "amount", "condition", "shelf_full", "declines", ""],
    ["A1", "lamp", "25", "fit", "false", "0", "torn"],
    ["", "", "", "", "", "", ""],
    ["A2", "rug", "30", "fit", "false", "0", ""],
  ]
  (row, column) = (each(0..4), each(0..7))
  rows[row][column] = "\"{rows[row][column]}{each("\n", "\r", "\r\n")}\""

  // Each row comes after an empty line.
  file = rows.map(cells => "\n{cells.join(",")}\n").join("")
  expect "{refusal_of(file)} ".contains(", on line {2 * row + 2} ")
}

test "of a file's several mistakes, the kind that's checked first is reported" {
  rows = "lamp,1,fit,false,0,\nlamp,1,fit,false,0,\n"
  bad_row = "rug,0,fit,false,0,\n"
  two_lines = "vase,1,fit,false,0,\"torn\nstained\"\n"
  (heading, last_rows, error_start): (Str, Text, Str) = each(
    ("Gift", bad_row + two_lines, "gift: the heading has to be spelled exactly"),
    ("gift", bad_row + two_lines, "a cell can't hold a line break"),
    ("gift", bad_row, "takes_credit"),
    ("note", bad_row, "amount"),
    ("note", "{bad_row}12\" shade\n{two_lines}", "amount"),
    ("note", "", "two returns are named lamp"),
  )
  expect refusal_of("{plain_header},{heading}\n{rows}{last_rows}").starts_with(error_start)
}
