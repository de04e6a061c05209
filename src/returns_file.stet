// Reads a file of returns, which is CSV with a column for each field of Return.
import csv
import error
import unicode
import ./names
import ./returns { Return }

// A file has all of these or none.
const credit_columns: [Str] = ["gift", "takes_credit", "credit_limit"]

// Reads CSV with a column for each field of Return. Names have to look different, since two rows
// with one name would be refunded as two returns.
pub fn parse(text: Str) -> List<Return> {
  check_headings(text)
  check_line_breaks(text)
  has_credit = csv.named_reader(text, ',').names.any(name => credit_columns.has(name))
  var allow_missing: List<Str> = ["cancel_after"]
  if not has_credit { allow_missing.extend(credit_columns) }
  items = csv.decode<Return>(text, ',', csv.RecordOptions { allow_missing })
  if names.first_repeated(items.map(item => item.name[..])) is some(name) {
    fail error.other("two returns are named {name}")
  }

  items
}

// Refuses a heading that's nearly right, since its column would be ignored.
fn check_headings(text: Str) {
  columns = Map.of(csv.column_names<Return>(), column => (heading_key(column), column))
  var reader = csv.reader(text, ',')
  if not reader.next() { return }
  for heading in reader.row {
    if columns.get(heading_key(heading)) is some(column) and heading != column {
      fail csv.RecordError {
        column,
        line: reader.line,
        message: "the heading has to be spelled exactly",
        hint: "the file has '{heading}'",
      }
    }
  }
}

// A heading's letters and digits, without their case.
fn heading_key(heading: Str) -> List<Char> {
  unicode.fold_full(heading).chars.filter(char => unicode.is_letter(char) or unicode.is_digit(char))
}

// Refuses a line break in any cell or heading, since two stray quotes would hide the rows between.
fn check_line_breaks(text: Str) {
  var reader = csv.reader(text, ',')

  // Invalid CSV is left for csv.decode, so that a bad row above it is still reported first.
  while (reader.next() catch csv.ParseError(_) { false }) {
    if reader.row.any(cell => cell.has('\n') or cell.has('\r')) {
      fail error.other(
        "a cell can't hold a line break, on line {reader.line} (is there a stray quote?)"
      )
    }
  }
}
