// These tests play the network by hand, to reach the orders of events that matter most.

const all_well = Outside { condition: :fit, has_room: true, card_accepts: true }
const card_declines = Outside { ..all_well, card_accepts: false }

// Delivers a request and its reply, and returns the coordinator's next request.
fn Cluster.round_trip(edit self, request: MessageId?, outside: Outside) -> MessageId? {
  reply = @deliver(request else panic("there's a request"), outside).sent
  @deliver(reply else panic("every request is answered"), outside).sent
}

// Times the coordinator out, and delivers each new message until the return has settled.
fn Cluster.finish(edit self, outside: Outside) {
  var next = @remind()
  for _ in 0..most_trips(@saga.may_use_credit()) {
    if next is not none { next = @round_trip(next, outside) }
  }

  expect @saga.is_settled()
}

// Runs a new return as far as its first refund request, which is left undelivered.
fn Cluster.reach_refund(edit self) -> MessageId {
  inspect = @remind()
  restock = @round_trip(inspect, all_well)
  refund = @round_trip(restock, all_well) else panic("a refund follows")
  expect @sent[refund] == :request(:to_payment(:refund(1, 25.00)))
  refund
}

test "a refund whose answer is lost is found out, and not paid again" {
  var cluster = Cluster(25.00)
  refund = cluster.reach_refund()
  _ = cluster.deliver(refund, all_well)
  cluster.finish(all_well)
  expect cluster.saga.stage == :refunded and cluster.saga.attempt == 1
  expect cluster.actions
    == [:by_inspection(:found(:fit)), :by_stock(:restocked), :by_payment(:paid_out(25.00))]
}

test "a delayed refund doesn't pay after its retry has" {
  var cluster = Cluster(25.00)
  delayed = cluster.reach_refund()
  cluster.finish(all_well)
  expect cluster.actions[2..] == [:by_payment(:voided_attempt), :by_payment(:paid_out(25.00))]
  expect cluster.deliver(delayed, all_well).action is none
}

test "no late message pays or restocks after the return is undone" {
  var cluster = Cluster(25.00)
  _ = cluster.reach_refund()
  cluster.finish(card_declines)
  expect cluster.saga.stage == :undone
  expect cluster.actions.last_items(2) == [:by_stock(:unstocked), :by_inspection(:sent_item_back)]

  // The card works again, and everything that was ever sent arrives.
  for id in 0..cluster.sent.size { expect cluster.deliver(id, all_well).action is none }
  expect cluster.saga.stage == :undone
}

test "no late message shelves a held item, though there's room by then" {
  (outside, stage, place): (Outside, coordinator.Stage, stock.Status) =
    each((all_well, :refunded, :held), (card_declines, :undone, :withdrawn))
  var cluster = Cluster(25.00)
  cluster.finish(Outside { ..outside, has_room: false })
  for id in 0..cluster.sent.size { expect cluster.deliver(id, all_well).action is none }
  expect cluster.saga.stage == stage and cluster.stock == place
}

test "silence settles nothing" {
  var cluster = Cluster(25.00)
  _ = cluster.reach_refund()
  before = copy cluster.saga
  for _ in 0..100 {
    question = cluster.remind() else panic("the coordinator keeps asking")
    expect cluster.sent[question] == :request(:to_payment(:resolve(1)))
  }

  expect cluster.saga == before
}

test "a damaged item stays off the shelf, though a second look would pass it" {
  var cluster = Cluster(25.00)
  inspect = cluster.remind() else panic("a new return is inspected")
  _ = cluster.deliver(inspect, Outside { ..all_well, condition: :damaged })
  cluster.finish(all_well)
  expect cluster.actions == [:by_inspection(:found(:damaged)), :by_payment(:paid_out(25.00))]
}

test "the longest way takes all seven round trips" {
  var cluster = Cluster(25.00)
  cluster.finish(card_declines)
  expect cluster.saga.stage == :undone and cluster.sent.size == 14
}

// The timer runs its full time, and then 14 messages each take as long as a healthy network may.
fn slowest_recovery() -> List<(Tick, Happening)> {
  var schedule: List<(Tick, Happening)> = [(50, :timeout)]
  for id in 0..14 { schedule.push((60 + 10 * id, :arrival(id, card_declines))) }
  schedule
}

test "the slowest recovery takes all 190 ticks" {
  var cluster = Cluster(25.00)
  expect slowest_recovery().last()?.0 == 190
  expect cluster.recover(50, slowest_recovery())
  expect cluster.saga.stage == :undone
}

test "with credit, the slowest recovery takes ten round trips and all 250 ticks" {
  outside = Outside { ..card_declines, credit_limit: 44.99 }
  var cluster = Cluster(45.00, 20.00, takes_credit: true)
  var schedule: List<(Tick, Happening)> = [(50, :timeout)]
  for id in 0..20 { schedule.push((60 + 10 * id, :arrival(id, outside))) }
  expect schedule.last()?.0 == 250 and cluster.recover(50, schedule)
  expect cluster.saga.stage == :undone and cluster.sent.size == 20
}

test "a recovery has no lost message, no slow one and no early timeout" {
  var schedule = slowest_recovery(), cluster = Cluster(25.00)
  at = each(0..15)
  match each("lost", "slow", "early") {
    "lost" => _ = schedule.remove(at)
    "slow" => schedule[at].0 += 1
    else => schedule.insert(at, (schedule[at].0 - 1, :timeout))
  }

  expect not cluster.recover(50, schedule)
}

test "a late refund that overtakes the question about it settles the return" {
  var cluster = Cluster(25.00)
  refund = cluster.reach_refund()
  question = refund + 1
  expect cluster.recover(0, [
    (0, :timeout),
    (1, :arrival(refund, all_well)),
    (10, :arrival(question, all_well)),
    (11, :arrival(question + 1, all_well)),
    (20, :arrival(question + 2, all_well)),
  ])
  expect cluster.saga.stage == :refunded and cluster.saga.attempt == 1
}

test "a delayed \"reserve\" holds no credit after the return is undone" {
  generous = Outside { ..all_well, credit_limit: 500.00 }
  var cluster = Cluster(45.00, 20.00)
  var next = cluster.remind()
  while next is not none {
    next = cluster.round_trip(next, Outside { ..generous, card_accepts: false })
  }

  expect cluster.saga.stage == :undone and cluster.actions.has(:by_credit(:freed_credit(20.00)))
  for id in 0..cluster.sent.size { expect cluster.deliver(id, generous).action is none }
  expect cluster.credit == :freed
}

test "a step that its compensation overtakes does nothing when it arrives" {
  generous = Outside { ..all_well, credit_limit: 500.00 }
  (found, sent_back) = (Action.by_inspection(:found(:fit)), Action.by_inspection(:sent_item_back))
  (trips, actions): (Int, List<Action>) = each(
    (0, [sent_back]),
    (1, [found, sent_back]),
    (2, [found, :by_stock(:restocked), :by_stock(:unstocked), sent_back]),
  )
  var cluster = Cluster(45.00, 20.00)
  var next = cluster.remind()
  for _ in 0..trips { next = cluster.round_trip(next, generous) }
  _ = cluster.cancel()
  cluster.finish(generous)
  for id in 0..cluster.sent.size { _ = cluster.deliver(id, generous) }
  expect cluster.saga.stage == :undone and cluster.actions == actions
}

test "a shopper who cancels during the refund gets the money or the item, and never both" {
  has_arrived = each(true, false)
  var cluster = Cluster(25.00)
  refund = cluster.reach_refund()
  expect cluster.cancel() is none
  if has_arrived { _ = cluster.deliver(refund, all_well) }
  cluster.finish(all_well)
  expect cluster.deliver(refund, all_well).action is none
  expect cluster.actions.has(:by_payment(:paid_out(25.00))) == has_arrived
  expect cluster.actions.has(:by_inspection(:sent_item_back)) != has_arrived
}
