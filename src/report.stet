// What the command prints about a finished run.
import unicode
import ./audit { Conduct }
import ./cluster { Ending }
import ./returns { Return }
import ./simulation { Plan, Record }

pub fn describe_ending(ending: Ending) -> Text {
  match ending.stage {
    :refunded => match (ending.credit, ending.stock) {
      (:as_credit(amount), :held) => "refunded: {amount} as credit, item held"
      (:as_credit(amount), _) => "refunded: {amount} as credit"
      (_, :held) => "refunded: item held"
      else => "refunded"
    }
    :undone if ending.is_cancelled => "undone: cancelled"
    :undone if ending.credit == :credit_refused => "undone: credit refused"
    :undone => "undone: card declined"
    :inspecting | :restocking | :reserving | :refunding | :issuing | :undoing => ending.stage.name
  }
}

pub fn endings(items: [Return], records: [Record]) -> Text {
  var names: List<Str> = ["return"]
  var rows: List<List<Text>> = [["amount", "item", "attempts", "settled", "ending"]]
  for index, item in items {
    record = records[index]
    names.push(item.name)
    rows.push([
      "{item.amount}",
      item.condition.name,
      "{record.actions.count(action => action is :by_payment(_))}",
      if record.settled_at is some(tick) { "{tick}" } else { "never" },
      if record.ending is some(ending) { describe_ending(ending) } else { "not opened" },
    ])
  }

  with_names(names, unicode.format_table(rows, [:right, :left, :right, :right]))
}

// Puts a column of names before the others. format_table would drop their direction marks.
fn with_names(names: [Str], columns: Str) -> Text {
  var width = 0, text = ""
  for name in names { width = max(width, unicode.display_width(name)) }
  for index, line in columns.lines() {
    text.add("{unicode.pad_end(names[index], width)}  {line}\n")
  }

  text
}

// A line for each rule that the run broke.
pub fn violations(
  plan: Plan,
  items: [Return],
  records: [Record],
  conducts: [Conduct],
) -> List<Text> {
  var lines = List<Text>()
  for index, item in items {
    for violation in audit.violations(item, records[index], conducts[index], plan.faults_stop) {
      lines.push("seed {plan.seed}: {item.name} {violation.description}")
    }
  }

  lines
}

pub fn verdict(violations: [Text]) -> Text {
  if violations.is_empty() { return "Every return settled, and no rule was broken.\n" }
  "RULES WERE BROKEN:\n{violations.join("\n")}\n"
}
