fn answer(attempt: Int, outcome: payment.Outcome) -> Reply {
  :from_payment(payment.Status { attempt, outcome })
}

// A saga whose item is on the shelf, and whose first attempt at the refund has just been sent.
fn refunding() -> Saga {
  var saga = Saga(25.00)
  expect saga.reminder() == :to_inspection(:inspect)
  expect saga.handle(:from_inspection(:inspected(:fit))) == :to_stock(:restock)
  expect saga.handle(:from_stock(:shelved)) == :to_payment(:refund(1, 25.00))
  saga
}

test "a fit item is inspected, restocked and refunded" {
  var saga = refunding()
  expect saga.compensations == [:send_back, :unstock]
  expect saga.handle(answer(1, :paid)) is none
  expect saga.stage == :refunded and saga.is_settled() and saga.reminder() is none
}

test "a damaged item skips the shelf" {
  var saga = Saga(25.00)
  expect saga.handle(:from_inspection(:inspected(:damaged))) == :to_payment(:refund(1, 25.00))
  expect saga.compensations == [:send_back]
}

test "an item that's held is refunded just as a shelved one is" {
  var saga = Saga(25.00)
  _ = saga.handle(:from_inspection(:inspected(:fit)))
  expect saga.handle(:from_stock(:held)) == :to_payment(:refund(1, 25.00))
  expect saga == refunding()
}

test "voided attempts are retried without limit" {
  var saga = refunding()
  for attempt in 1..=20 {
    expect saga.reminder() == :to_payment(:resolve(attempt))
    expect saga.handle(answer(attempt, :voided)) == :to_payment(:refund(attempt + 1, 25.00))
  }
}

test "the third decline undoes the steps, latest first" {
  var saga = refunding()
  expect saga.handle(answer(1, :declined)) == :to_payment(:refund(2, 25.00))
  expect saga.handle(answer(2, :declined)) == :to_payment(:refund(3, 25.00))
  expect saga.handle(answer(3, :declined)) == :to_stock(:unstock)
  expect saga.handle(:from_stock(each(:shelved, :held))) is none
  expect saga.reminder() == :to_stock(:unstock)
  expect saga.handle(:from_stock(:withdrawn)) == :to_inspection(:send_back)
  expect saga.handle(:from_stock(:withdrawn)) is none and not saga.is_settled()
  expect saga.handle(:from_inspection(:sent_back)) is none
  expect saga.stage == :undone
}

test "an old answer says nothing about the current attempt" {
  var saga = refunding()
  _ = saga.handle(answer(1, :declined))
  before = copy saga
  expect saga.handle(each(answer(1, :declined), :from_stock(:shelved), :from_stock(:held))) is none
  expect saga == before
}

// A saga for a damaged item of 45.00, which has just asked for its gift part to be reserved.
fn reserving(gift: Money) -> Saga {
  var saga = Saga(45.00, gift)
  expect saga.handle(:from_inspection(:inspected(:damaged))) == :to_credit(:reserve(gift))
  expect saga.reminder() == :to_credit(:reserve(gift))
  saga
}

test "a gift part is reserved, and issued once the card has paid the rest" {
  var saga = reserving(20.00)
  expect saga.handle(:from_credit(:reserved(20.00))) == :to_payment(:refund(1, 25.00))
  expect saga.handle(answer(1, :paid)) == :to_credit(:issue(20.00))
  expect saga.handle(:from_credit(:reserved(20.00))) is none
  expect saga.reminder() == :to_credit(:issue(20.00)) and not saga.is_settled()
  expect saga.handle(:from_credit(:issued(20.00))) is none and saga.stage == :refunded
}

test "the card isn't tried if it has nothing to pay" {
  var saga = reserving(45.00)
  expect saga.handle(:from_credit(:reserved(45.00))) == :to_credit(:issue(45.00))
}

test "a refused gift part undoes the return, with nothing to free" {
  var saga = reserving(20.00)
  expect saga.handle(:from_credit(:refused(none))) == :to_inspection(:send_back)
  expect saga.was_credit_refused and saga.attempt == 0
}

test "undoing begins by freeing the gift part" {
  var saga = reserving(20.00)
  _ = saga.handle(:from_credit(:reserved(20.00)))
  for attempt in 1..=2 { _ = saga.handle(answer(attempt, :declined)) }
  expect saga.handle(answer(3, :declined)) == :to_credit(:unreserve)
  expect saga.handle(:from_credit(:reserved(20.00))) is none
  expect saga.reminder() == :to_credit(:unreserve)
  expect saga.handle(:from_credit(:freed)) == :to_inspection(:send_back)
  expect not saga.was_credit_refused
}

// A saga whose shopper takes credit, and whose card has just declined for the third time.
fn with_dead_card(gift: Money) -> Saga {
  var saga = Saga(45.00, gift, takes_credit: true)
  _ = saga.handle(:from_inspection(:inspected(:damaged)))
  _ = saga.handle(:from_credit(:reserved(gift)))
  for attempt in 1..=2 {
    expect saga.handle(answer(attempt, :declined))
      == :to_payment(:refund(attempt + 1, 45.00 - gift))
  }

  expect saga.handle(answer(3, :declined)) == :to_credit(:reserve(45.00))
  saga
}

test "after three declines, a shopper who takes credit gets the whole amount that way" {
  var saga = with_dead_card(each(0.00, 20.00))
  expect saga.handle(:from_credit(:reserved(45.00))) == :to_credit(:issue(45.00))
  expect saga.handle(:from_credit(:issued(45.00))) is none and saga.stage == :refunded
}

test "an answer about the gift part doesn't confirm the whole amount" {
  var saga = with_dead_card(20.00)
  expect saga.handle(:from_credit(:reserved(20.00))) is none
  expect saga == with_dead_card(20.00) and saga.reminder() == :to_credit(:reserve(45.00))
}

test "if the whole amount is refused, a gift part is freed first" {
  var with_gift = with_dead_card(20.00), without = with_dead_card(0.00)
  expect with_gift.handle(:from_credit(:refused(20.00))) == :to_credit(:unreserve)
  expect with_gift.handle(:from_credit(:freed)) == :to_inspection(:send_back)
  expect without.handle(:from_credit(:refused(none))) == :to_inspection(:send_back)
  expect with_gift.was_credit_refused and without.was_credit_refused
}

test "a cancellation during inspection sends the item back straight away" {
  var saga = Saga(25.00)
  expect saga.cancel() == :to_inspection(:send_back)
  expect saga.handle(:from_inspection(:inspected(each(:fit, :damaged)))) is none
  expect saga.reminder() == :to_inspection(:send_back)
  expect saga.handle(:from_inspection(:sent_back)) is none
  expect saga.stage == :undone and saga.is_cancelled
}

test "a cancellation during restocking starts with \"unstock\"" {
  var saga = Saga(25.00)
  _ = saga.handle(:from_inspection(:inspected(:fit)))
  expect saga.cancel() == :to_stock(:unstock)
  expect saga.handle(:from_stock(each(:shelved, :held))) is none
  expect saga.handle(:from_stock(:withdrawn)) == :to_inspection(:send_back)
}

test "a cancellation during reserving frees the credit once, whatever the answer was" {
  var saga = each(reserving(20.00), reserving(45.00), with_dead_card(0.00), with_dead_card(20.00))
  expect saga.cancel() == :to_credit(:unreserve)
  expect saga.handle(:from_credit(each(:reserved(20.00), :reserved(45.00), :refused(none)))) is none
  expect saga.handle(:from_credit(:freed)) == :to_inspection(:send_back)
  expect saga.is_cancelled and not saga.was_credit_refused
}

test "a cancellation changes nothing once credit is being issued, or the return undone" {
  var saga = reserving(45.00)
  _ = saga.handle(:from_credit(each(:reserved(45.00), :refused(none))))
  before = copy saga
  expect saga.cancel() is none and saga == before
}

test "a cancellation waits for an uncertain refund, and undoes the return if that didn't pay" {
  var saga = refunding()
  expect saga.cancel() is none and saga.reminder() == :to_payment(:resolve(1))
  expect saga.handle(answer(1, each(:voided, :declined))) == :to_stock(:unstock)
  expect saga.is_cancelled and saga.attempt == 1
}

test "a shopper whose card was paid as they cancelled still gets the gift part" {
  var saga = reserving(20.00)
  _ = saga.handle(:from_credit(:reserved(20.00)))
  expect saga.cancel() is none
  expect saga.handle(answer(1, :paid)) == :to_credit(:issue(20.00))
  expect saga.handle(:from_credit(:issued(20.00))) is none and saga.stage == :refunded
}

test "a shopper who has cancelled isn't given credit after the third decline" {
  var saga = Saga(45.00, takes_credit: true)
  _ = saga.handle(:from_inspection(:inspected(:damaged)))
  for attempt in 1..=2 { _ = saga.handle(answer(attempt, :declined)) }
  expect saga.cancel() is none
  expect saga.handle(answer(3, :declined)) == :to_inspection(:send_back) and saga.is_cancelled
}
