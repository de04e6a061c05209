// The nodes never break a rule, so these records are forged.
import ./coordinator { Stage }

const lamp = Return { name: "lamp", amount: 25.00 }
const paid = Action.by_payment(:paid_out(25.00))
const restocked = Action.by_stock(:restocked)
const unstocked = Action.by_stock(:unstocked)
const sent_back = Action.by_inspection(:sent_item_back)
const undone = Stage.undone(:card_declined)

fn audit(item: Return, stage: Stage, actions: [Action]) -> List<Violation> {
  violations(item, Record { stage, settled_at: 100, actions }, 1_000)
}

test "sound endings pass" {
  expect audit(lamp, :refunded, [restocked, paid]) == []
  expect audit(Return { ..lamp, condition: :damaged }, :refunded, [paid]) == []
  expect audit(lamp, undone, [restocked, unstocked, sent_back]) == []
}

test "each harm is caught" {
  expect audit(lamp, :refunded, [restocked, paid, paid]) == [:refunded_twice]
  expect audit(Return { ..lamp, amount: 24.99 }, :refunded, [restocked, paid]) == [:wrong_amount]
  expect audit(lamp, :refunded, [restocked, restocked, paid]) == [:restocked_twice]
  expect audit(Return { ..lamp, condition: :damaged }, :refunded, [restocked, paid])
    == [:restocked_damaged]
  expect audit(lamp, undone, [restocked, unstocked, sent_back, paid]) == [:paid_and_undone]
  expect audit(lamp, :refunded, [each(restocked, paid)]) == [:half_done]
  expect audit(lamp, undone, [restocked, each(unstocked, sent_back)]) == [:half_done]
}

test "a return has 500 ticks to settle after the faults stop" {
  record = Record { stage: :refunded, settled_at: 1_500, actions: [restocked, paid] }
  expect violations(lamp, record, 1_000) == []
  expect violations(lamp, record, 999) == [:unsettled]
  expect violations(lamp, Record {}, 1_000) == [:unsettled]
}
