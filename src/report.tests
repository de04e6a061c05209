import ./coordinator { Stage }
import ./typing { Typing }

test "a broken rule is reported with its seed and its return" {
  items = [Return { name: "lamp", amount: 25.00 }]
  records = [Record { ending: Ending { stage: :refunding } }]
  expect verdict(violations(Plan { seed: 7, faults_stop: 0 }, items, records, [Conduct()]))
    == "RULES WERE BROKEN:\nseed 7: lamp didn't settle in time\n"
  expect endings(items, records).lines()[1] == "lamp     25.00  fit          0    never  refunding"
}

test "the time to settle is counted from the plan's end of the faults" {
  items = [Return { name: "lamp", amount: 25.00, condition: :damaged }]
  records = [
    Record {
      ending: Ending { stage: :refunded },
      settled_at: 600,
      actions: [:by_payment(:paid_out(25.00))],
    },
  ]
  expect violations(Plan { seed: 7, faults_stop: 100 }, items, records, [Conduct()]) == []
  expect violations(Plan { seed: 7, faults_stop: 99 }, items, records, [Conduct()])
    == ["seed 7: lamp didn't settle in time"]
}

test "an ending counts voided and declined attempts too" {
  record = Record {
    ending: Ending { stage: :refunded },
    settled_at: 600,
    actions: [
      :by_stock(:restocked),
      :by_payment(:voided_attempt),
      :by_payment(:card_declined),
      :by_payment(:paid_out(25.00)),
    ],
  }

  expect endings([Return { name: "lamp", amount: 25.00 }], [record]).lines()[1]
    == "lamp     25.00  fit          3      600  refunded"
}

test "a cancelled return is called that only if it was undone" {
  (stage, words): (Stage, Str) = each((:undone, "undone: cancelled"), (:refunded, "refunded"))
  record = Record { ending: Ending { stage, is_cancelled: true }, settled_at: 600 }
  expect endings([Return { name: "lamp", amount: 25.00 }], [record]).lines()[1]
    == "lamp     25.00  fit          0      600  {words}"
}

test "the table has each name as it was typed, and its columns line up" (typings: List<Typing>) {
  items = typings
    .filter(name => not name.is_blank())
    .map(name => Return { name: name.typed(), amount: 25.00 })
  lines = endings(items, List.filled(items.size, Record {})).lines().map(line => "{line}")
  width = max(items.map(item => unicode.display_width(item.name)).max() else 0, "return".size)
  expect lines.size == items.size + 1 and lines[0].starts_with("{"return".pad_end(width)}  amount")
  for index, item in items {
    padding = " ".repeat(width - unicode.display_width(item.name))
    expect lines[index + 1] == "{item.name}{padding}   25.00  fit          0    never  not opened"
  }
}
