// The returns to simulate, and the facts about each that the nodes have to find out.
import csv
import error
import unicode
import ./cluster { Action, Outside }
import ./inspection { Condition }
import ./names { Name }
import ./payment { Money }

pub type Price = Money where it > 0, "has to be more than 0"
pub type Credit = Money where it >= 0, "can't be less than 0"
pub type Wait = Int where 1 <= it <= 4_294_967_295, "has to be from 1 to 4294967295, or empty"

pub data Return {
  name: Name,
  amount: Price,
  condition: Condition = :fit,
  shelf_full: Bool = false,    // The shelf is full when the stock node first looks.
  declines: Size = 0,          // The card declines this many refunds, and then works.
  gift: Credit = 0,            // The part of the amount that was paid by gift card.
  takes_credit: Bool = false,  // The shopper accepts credit for a dead card.
  credit_limit: Credit = 0,    // The most credit that the shopper's account can take.
  cancel_after: Wait? = none,  // The shopper cancels this many ticks after the return is opened.
} where gift <= amount, "gift can't be more than amount"

Return is csv.Csv

// A file has all of these or none.
const credit_columns: [Str] = ["gift", "takes_credit", "credit_limit"]

// A heading's letters and digits, without their case.
fn heading_key(heading: Str) -> List<Char> {
  unicode.fold_full(heading).chars.filter(char => unicode.is_letter(char) or unicode.is_digit(char))
}

// Refuses a heading that's nearly right, since its column would be ignored.
fn check_headings(text: Str) {
  columns = Map.of(csv.column_names<Return>(), column => (heading_key(column), column))
  var reader = csv.reader(text, ',')
  if not reader.next() { return }
  for heading in reader.row {
    if columns.get(heading_key(heading)) is some(column) and heading != column {
      fail csv.RecordError {
        column,
        line: reader.line,
        message: "the heading has to be spelled exactly",
        hint: "the file has '{heading}'",
      }
    }
  }
}

// Refuses a line break in any cell or heading, since two stray quotes would hide the rows between.
fn check_line_breaks(text: Str) {
  var reader = csv.reader(text, ',')

  // Invalid CSV is left for csv.decode, so that a bad row above it is still reported first.
  while (reader.next() catch csv.ParseError(_) { false }) {
    if reader.row.any(cell => cell.has('\n') or cell.has('\r')) {
      fail error.other(
        "a cell can't hold a line break, on line {reader.line} (is there a stray quote?)"
      )
    }
  }
}

// Reads CSV with a column for each field of Return. Names have to look different, since two rows
// with one name would be refunded as two returns.
pub fn parse(text: Str) -> List<Return> {
  check_headings(text)
  check_line_breaks(text)
  has_credit = csv.named_reader(text, ',').names.any(name => credit_columns.has(name))
  var allow_missing: List<Str> = ["cancel_after"]
  if not has_credit { allow_missing.extend(credit_columns) }
  items = csv.decode<Return>(text, ',', csv.RecordOptions { allow_missing })
  if names.first_repeated(items.map(item => item.name[..])) is some(name) {
    fail error.other("two returns are named {name}")
  }

  items
}

pub fn Return.may_use_credit(self) -> Bool { @gift > 0 or @takes_credit }

// A full shelf and a declining card both recover. That's the worst case for a late request, which
// would then succeed if a node let it through.
pub fn Return.outside(self, so_far: [Action]) -> Outside {
  Outside {
    condition: @condition,
    has_room: not @shelf_full or so_far.has(:by_stock(:held_item)),
    card_accepts: so_far.count(action => action == :by_payment(:card_declined)) >= @declines,
    credit_limit: @credit_limit,
  }
}
