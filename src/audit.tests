// The nodes never break a rule, so these records are forged.
import ./cluster { Ending }
import ./coordinator { Stage }
import ./messages { Message }
import ./payment { Money }

const lamp = Return { name: "lamp", amount: 25.00 }
const paid = Action.by_payment(:paid_out(25.00))
const restocked = Action.by_stock(:restocked)
const unstocked = Action.by_stock(:unstocked)
const held = Action.by_stock(:held_item)
const released = Action.by_stock(:released_item)
const sent_back = Action.by_inspection(:sent_item_back)
const undone = Stage.undone

fn audit(item: Return, stage: Stage, actions: [Action]) -> List<Violation> {
  violations(item, Record { ending: Ending { stage }, settled_at: 100, actions }, Conduct(), 1_000)
}

test "sound endings pass" {
  expect audit(lamp, :refunded, [restocked, paid]) == []
  expect audit(Return { ..lamp, condition: :damaged }, :refunded, [paid]) == []
  expect audit(lamp, undone, [restocked, unstocked, sent_back]) == []
  expect audit(lamp, :refunded, [held, paid]) == []
  expect audit(lamp, undone, [held, released, sent_back]) == []
}

test "each harm is caught" {
  expect audit(lamp, :refunded, [restocked, paid, paid]) == [:refunded_twice]
  expect audit(Return { ..lamp, amount: 24.99 }, :refunded, [restocked, paid]) == [:wrong_amount]
  expect audit(lamp, :refunded, [restocked, restocked, paid]) == [:restocked_twice]
  expect audit(Return { ..lamp, condition: :damaged }, :refunded, [restocked, paid])
    == [:restocked_damaged]
  expect audit(lamp, undone, [restocked, unstocked, sent_back, paid]) == [:paid_and_undone]
  expect audit(lamp, :refunded, [each(restocked, paid)]) == [:half_done]
  expect audit(lamp, undone, [restocked, each(unstocked, sent_back)]) == [:half_done]
}

test "holding an item is audited as shelving it is" {
  expect audit(lamp, :refunded, [held, each(held, restocked), paid]) == [:restocked_twice]
  expect audit(Return { ..lamp, condition: :damaged }, :refunded, [held, paid])
    == [:restocked_damaged]
  expect audit(lamp, :refunded, [held, paid, released]) == [:paid_and_undone]
  expect audit(lamp, :refunded, [held]) == [:half_done]
  expect audit(lamp, undone, [held, each(released, sent_back)]) == [:half_done]
}

test "an undone item has to be taken from the place that it was put in" {
  expect audit(lamp, undone, [held, unstocked, sent_back]) == [:half_done]
  expect audit(lamp, undone, [restocked, released, sent_back]) == [:half_done]
}

test "a payment beside either compensation is caught, and so is sending an item back twice" {
  expect audit(lamp, :refunded, [restocked, paid, each(unstocked, sent_back)]) == [:paid_and_undone]
  expect audit(lamp, undone, [sent_back, sent_back]) == [:half_done]
}

test "a return has 500 ticks to settle after the faults stop" {
  record = Record {
    ending: Ending { stage: :refunded },
    settled_at: 1_500,
    actions: [restocked, paid],
  }

  expect violations(lamp, record, Conduct(), 1_000) == []
  expect violations(lamp, record, Conduct(), 999) == [:unsettled]
  expect violations(lamp, Record {}, Conduct(), 1_000) == [:unsettled]
}

test "a return that settled and was then opened again hasn't settled" {
  expect audit(lamp, each(Stage.refunding, :undoing), [restocked]) == [:unsettled]
}

fn refund(attempt: Int) -> Message { :request(:to_payment(:refund(attempt, 25.00))) }
fn question(attempt: Int) -> Message { :request(:to_payment(:resolve(attempt))) }

fn declined(attempt: Int) -> Message {
  :reply(:from_payment(payment.Status { attempt, outcome: :declined }))
}

// Audits a return that ended well, after these steps.
fn audit_steps(steps: [Step]) -> List<Violation> {
  var conduct = Conduct()
  for step in steps { conduct.observe(step) }
  record = Record {
    ending: Ending { stage: :refunded },
    settled_at: 100,
    actions: [restocked, paid],
  }

  violations(lamp, record, conduct, 1_000)
}

// The ways of going on from a second attempt at the refund.
fn moves() -> List<Step> {
  [
    :sent(refund(2), [5]),
    :sent(refund(3), []),
    :unsent(refund(3)),
    :sent(:request(:to_stock(:unstock)), [5]),
    :sent(:request(:to_inspection(:send_back)), [5]),
    :sent(:request(:to_credit(:reserve(25.00))), [5]),
    :unsent(:request(:to_credit(:issue(25.00)))),
    :sent(:request(:to_credit(:unreserve)), []),
    :settled(Ending { stage: :refunded, stock: :shelved }),
    :settled(Ending { stage: undone, stock: :withdrawn }),
  ]
}

test "the coordinator may ask about a refund, and go on once it's answered" {
  expect audit_steps([
    :sent(refund(2), []),
    :timed_out,
    :unsent(question(2)),
    :resumed,
    :sent(question(2), [5]),
    :sent(declined(2), [5]),
    :delivered(declined(2), none),
    each(moves()),
  ]) == []
}

test "going on without the payment node's answer is caught, though the return ends well" {
  submitted = each(Step.sent(refund(2), [5]), :sent(refund(2), []), :unsent(refund(2)))
  no_answer = each(
    Step.timed_out,
    :resumed,
    :delivered(refund(2), :by_payment(:card_declined)),
    :sent(declined(2), []),
    :missed(declined(2)),
    :delivered(declined(1), none),
    :delivered(:reply(:from_stock(:shelved)), none),
  )
  too_late = Step.delivered(declined(2), none)
  expect audit_steps([submitted, no_answer, each(moves()), too_late]) == [:acted_in_doubt]
}

// The card's share of this is 25.00, as the lamp's is.
const radio = Return {
  name: "radio",
  amount: 45.00,
  condition: :damaged,
  gift: 20.00,
  takes_credit: true,
  credit_limit: 45.00,
}

const decline = Action.by_payment(:card_declined)
const freed = Action.by_credit(:freed_credit(20.00))

fn issued(amount: Money) -> Action { :by_credit(:issued_credit(amount)) }

test "sound endings with credit pass" {
  expect audit(radio, :refunded, [paid, issued(20.00)]) == []
  expect audit(radio, :refunded, [decline, decline, decline, issued(45.00)]) == []
  expect audit(Return { ..radio, gift: 45.00, takes_credit: false }, :refunded, [issued(45.00)])
    == []
  expect audit(radio, undone, [decline, decline, decline, freed, sent_back]) == []
}

test "credit is audited as the card is" {
  expect audit(radio, :refunded, [paid, issued(20.00), issued(20.00)]) == [:refunded_twice]
  expect audit(radio, :refunded, [decline, decline, decline, issued(45.00), paid])
    == [:refunded_twice]
  expect audit(radio, :refunded, [paid, issued(each(19.99, 20.01))]) == [:wrong_amount]
  expect audit(radio, :refunded, [each(paid, issued(20.00))]) == [:half_done]
  expect audit(radio, undone, [sent_back, issued(20.00)]) == [:paid_and_undone]
  expect audit(radio, :refunded, [paid, issued(20.00), freed]) == [:paid_and_undone]
}

test "the gift part can't go to the card, or the rest to credit without consent and three declines" {
  expect audit(radio, :refunded, [:by_payment(:paid_out(45.00))]) == [:wrong_amount, :half_done]
  expect audit(radio, :refunded, [decline, decline, issued(45.00)]) == [:wrong_amount]
  unwilling = Return { ..radio, takes_credit: false }
  expect audit(unwilling, :refunded, [decline, decline, decline, issued(45.00)]) == [:wrong_amount]
}

test "credit over the limit is caught" {
  expect audit(Return { ..radio, credit_limit: 20.00 }, :refunded, [paid, issued(20.00)]) == []
  expect audit(Return { ..radio, credit_limit: 19.99 }, :refunded, [paid, issued(20.00)])
    == [:over_limit]
}

test "a return that may use credit has 560 ticks to settle" {
  item = each(Return { ..radio, gift: 0.00 }, Return { ..radio, takes_credit: false })
  record = Record { ending: Ending { stage: undone }, settled_at: 1_560, actions: [sent_back] }
  expect violations(item, record, Conduct(), 1_000) == []
  expect violations(item, record, Conduct(), 999) == [:unsettled]
}

fn to_credit(request: credit.Request) -> Message { :request(:to_credit(request)) }

fn heard(status: credit.Status) -> Step { :delivered(:reply(:from_credit(status)), none) }

test "credit that's reserved as a return settles is caught, and so is any that's reserved later" {
  reserves = Step.delivered(to_credit(:reserve(20.00)), :by_credit(:reserved_credit(20.00)))
  refuses = Step.delivered(to_credit(:reserve(45.00)), :by_credit(:over_limit(45.00)))
  ends = each(
    Step.delivered(to_credit(:unreserve), freed),
    :delivered(to_credit(:issue(20.00)), issued(20.00)),
  )
  settles = Step.settled(Ending { stage: :refunded, stock: :shelved })
  expect audit_steps([reserves, ends, settles]) == []
  expect audit_steps([refuses, settles]) == []
  expect audit_steps([reserves, refuses, settles]) == [:left_reserved]
  expect audit_steps([reserves, settles, ends]) == [:left_reserved]
  expect audit_steps([reserves, ends, settles, reserves]) == [:left_reserved]
}

test "the coordinator may only repeat a credit request until it's answered" {
  (request, answer, old_answer): (credit.Request, credit.Status, credit.Status) = each(
    (:reserve(45.00), :reserved(45.00), :reserved(20.00)),
    (:reserve(45.00), :refused(20.00), :reserved(20.00)),
    (:issue(45.00), :issued(45.00), :reserved(45.00)),
    (:unreserve, :freed, :refused(20.00)),
  )
  asks = each(Step.sent(to_credit(request), []), :unsent(to_credit(request)))
  move = each(moves().filter(step => step != :sent(to_credit(request), [])))
  expect audit_steps([asks, :timed_out, asks, heard(answer), move]) == []
  expect audit_steps([asks, heard(old_answer), move, heard(answer)]) == [:acted_in_doubt]
}

test "a return may end cancelled only if its shopper cancelled, and has the item back" {
  record = Record {
    ending: Ending { stage: undone, is_cancelled: true },
    settled_at: 100,
    actions: [sent_back],
  }

  var conduct = Conduct()
  expect violations(lamp, record, conduct, 1_000) == [:cancelled_unasked]
  conduct.observe(:cancelled)
  expect violations(lamp, record, conduct, 1_000) == []
  expect violations(lamp, Record { ..record, actions: [] }, conduct, 1_000) == [:half_done]
}

test "starting a step after a cancellation is caught" {
  request = each(
    Message.request(:to_inspection(:inspect)),
    :request(:to_stock(:restock)),
    to_credit(:reserve(20.00)),
    refund(2),
  )
  starts = each(Step.sent(request, []), :unsent(request))
  expect audit_steps([starts, :cancelled]) == []
  expect audit_steps([:cancelled, :resumed, starts]) == [:forgot_cancellation]
}

test "a cancellation doesn't excuse going on while money may have moved" {
  uncertain = Step.sent(each(refund(2), to_credit(:issue(20.00))), [])
  expect audit_steps([uncertain, :cancelled, each(moves())]).has(:acted_in_doubt)
}

test "only a cancellation lets \"unreserve\" follow an unanswered \"reserve\", and nothing else may" {
  reserves = Step.sent(to_credit(:reserve(20.00)), [5])
  frees = Step.sent(to_credit(:unreserve), [5])
  unstocks = Step.sent(:request(:to_stock(:unstock)), [5])
  expect audit_steps([reserves, :cancelled, frees, heard(:freed), unstocks]) == []
  expect audit_steps([reserves, frees]) == [:acted_in_doubt]
  expect audit_steps([reserves, :cancelled, unstocks]) == [:acted_in_doubt]
  expect audit_steps([reserves, :cancelled, frees, heard(:reserved(20.00)), unstocks])
    == [:acted_in_doubt]
}
