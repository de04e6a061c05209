// Reads a file of returns, which is CSV with a column for each field of Return.
import csv
import error
import unicode
import ./names
import ./returns { Return }

// A file has all of these or none.
const credit_columns: [Str] = ["gift", "takes_credit", "credit_limit"]

// A user sees only the first mistake that's found, so the order here matters: a heading that's
// nearly right, a line break, a missing column, a bad row, and last a name that's listed twice.
pub fn parse(text: Str) -> List<Return> {
  var reader = csv.reader(text, ',')
  headings: List<Text> = if reader.next() { reader.row } else { [] }
  check_spelling(headings, reader.line)
  check_line_breaks(edit reader)
  allow_missing = optional_columns(headings)
  items = csv.decode<Return>(text, ',', csv.RecordOptions { allow_missing })
  check_names(items)
  items
}

// Refuses a heading that's nearly right, since its column would be ignored.
fn check_spelling(headings: [Text], line: Int) {
  columns = Map.of(csv.column_names<Return>(), column => (heading_key(column), column))
  for heading in headings {
    if columns.get(heading_key(heading)) is some(column) and heading != column {
      fail csv.RecordError {
        column,
        line,
        message: "the heading has to be spelled exactly",
        hint: "the file has '{heading}'",
      }
    }
  }
}

// A heading's letters and digits, without their case.
fn heading_key(heading: Str) -> List<Char> {
  unicode.fold_full(heading).chars.filter(char => unicode.is_letter(char) or unicode.is_digit(char))
}

// Refuses a line break in the reader's current row or a later one, since two stray quotes would
// hide the rows between.
fn check_line_breaks(edit reader: csv.Reader) {
  loop {
    if reader.row.any(cell => cell.has('\n') or cell.has('\r')) {
      fail error.other(
        "a cell can't hold a line break, on line {reader.line} (is there a stray quote?)"
      )
    }

    // Invalid CSV is left for csv.decode, so that a bad row above it is still reported first.
    has_row = reader.next() catch csv.ParseError(_) { false }
    if not has_row { return }
  }
}

// The columns that a file with these headings may leave out.
fn optional_columns(headings: [Text]) -> List<Str> {
  var columns: List<Str> = ["cancel_after"]
  if not headings.any(heading => credit_columns.has(heading)) { columns.extend(credit_columns) }
  columns
}

// Refuses two rows with one name, since they would be refunded as two returns.
fn check_names(items: [Return]) {
  if names.first_repeated(items.map(item => item.name[..])) is some(name) {
    fail error.other("two returns are named {name}")
  }
}
