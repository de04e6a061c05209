test "a broken rule is reported with its seed and its return" {
  items = [Return { name: "lamp", amount: 25.00 }]
  records = [Record { stage: :refunding }]
  expect verdict(violations(Plan { seed: 7, faults_stop: 0 }, items, records, [:sure]))
    == "RULES WERE BROKEN:\nseed 7: lamp didn't settle in time\n"
  expect endings(items, records).lines()[1] == "lamp     25.00  fit          0    never  refunding"
}
