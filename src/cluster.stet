// One return's run through the five nodes: what each has saved, every message that has been sent,
// and all that has been done to the item and the money. Each node's rules see only its own record.
//
// The caller plays the network. It may deliver any sent message at any time, as often as it likes
// or never, and may time the coordinator out or cancel at any time. That covers crashes too: one
// before a node saves is a message that's never delivered, one after it saves is an answer that's
// never delivered, and a restart is a timeout.
import ./coordinator { Saga, Stage }
import ./credit
import ./inspection
import ./messages { Message, Reply, Request }
import ./network { Tick }
import ./payment { Money }
import ./stock

part proofs/safety, proofs/recovery

// A position in `Cluster.sent`.
pub type MessageId = Size

// What the world would answer if a node asked it now. It may differ from one moment to the next.
pub data Outside {
  condition: inspection.Condition,
  has_room: Bool,
  card_accepts: Bool,
  credit_limit: Money = 0,
}

pub type Action =
  | by_inspection(inspection.Action)
  | by_stock(stock.Action)
  | by_payment(payment.Action)
  | by_credit(credit.Action)

// What a node did about one message, and what it sent next.
pub data Turn { action: Action?, sent: MessageId? }

// How a return ended. If its run was cut off before it settled, this is how far it had got.
pub data Ending {
  stage: Stage,
  stock: stock.Status = :unseen,
  credit: credit.Outcome = :no_credit,
  is_cancelled: Bool = false,  // A refund that was under way may still have paid.
}

pub type Cluster {
  pub readonly saga: Saga,
  pub readonly inspection: inspection.Status = :unseen,
  pub readonly stock: stock.Status = :unseen,
  pub readonly payment: payment.Status = payment.Status {},
  pub readonly credit: credit.Status = :unseen,
  pub readonly sent: List<Message> = [],
  pub readonly actions: List<Action> = [],
}
  // Nobody is refunded twice, or for the wrong amount.
  claim payouts(@actions) <= 1 and issues(@actions) <= 1
  claim cents_to_card(@actions) + cents_as_credit(@actions) <= @saga.amount.units

  // The gift part never goes to the card.
  claim every action in @actions {
    if action is :by_payment(:paid_out(amount)) {
      amount > 0 and amount.units == @saga.amount.units - @saga.gift.units
    }
  }

  // The rest only becomes credit by consent, after three declines.
  claim every action in @actions {
    if action
        is :by_credit(:reserved_credit(amount) | :over_limit(amount) | :issued_credit(amount)) {
      (amount == @saga.gift and amount > 0)
        or (amount == @saga.amount and @saga.takes_credit and declines(@actions) == 3)
    }
  }

  // Credit is only issued as it was reserved, only to complete the refund, and is never freed then.
  claim if @credit is :issued(amount) { times(@actions, :by_credit(:reserved_credit(amount))) > 0 }
  claim if issues(@actions) > 0 {
    cents_to_card(@actions) + cents_as_credit(@actions) == @saga.amount.units
      and frees(@actions) == 0
  }

  // No credit is left reserved once a return has settled, or its item has begun to go back.
  claim if @saga.stage is :refunded | :undone or has_begun_to_go_back(@actions) {
    @credit is not :reserved(_) | :refused(some(_))
      and (reservations(@actions) == 0 or issues(@actions) + frees(@actions) == 1)
  }

  // An item is shelved or held at most once, never both, and never if it was ever found damaged.
  claim intakes(@actions) <= 1
  claim intakes(@actions) == 0 or findings(@actions, :damaged) == 0

  // It's only taken from where it was put, and only sent back once it's in neither place.
  claim on_shelf(@actions) >= 0 and in_back_room(@actions) >= 0
  claim if times(@actions, :by_inspection(:sent_item_back)) > 0 {
    on_shelf(@actions) == 0 and in_back_room(@actions) == 0
  }

  // The stock node's record, which an ending's words come from, says where the item really is.
  claim (@stock == :held) == (in_back_room(@actions) == 1)

  // Only the card, the credit limit and the shopper decide the ending, whatever the shelf answered.
  claim if @saga.stage is :undoing | :undone and not @saga.is_cancelled {
    refusals(@actions) == 1 or (declines(@actions) == 3 and not @saga.takes_credit)
  }

  claim if @saga.stage == :refunded {
    refusals(@actions) == 0
      and (declines(@actions) < 3 or (declines(@actions) == 3 and @saga.takes_credit))
  }

  // A cancelled return is being undone, unless its card has been paid or may have been.
  claim if @saga.is_cancelled {
    @saga.stage is :refunding | :undoing | :undone or payouts(@actions) == 1
  }

  // Once any undoing has begun, nothing has been paid or issued. This holds at every later moment
  // too.
  claim if @saga.stage is :undoing | :undone
      or frees(@actions) > 0
      or has_begun_to_go_back(@actions) {
        payouts(@actions) == 0 and issues(@actions) == 0
      }

  // A retry, a compensation or a request for more credit than the gift part is only sent once every
  // earlier attempt is closed and unpaid.
  claim every message in @sent {
    match message {
      :request(:to_payment(:refund(attempt, _))) => is_closed_unpaid(@payment, attempt - 1)
      :request(:to_stock(:unstock) | :to_inspection(:send_back) | :to_credit(:unreserve)) =>
        is_closed_unpaid(@payment, @saga.attempt)
      :request(:to_credit(:reserve(amount) | :issue(amount))) =>
        amount == @saga.gift or is_closed_unpaid(@payment, @saga.attempt)
      else => true
    }
  }

  // A refunded shopper has the money, and the store has the item, shelved or held if it's fit.
  claim if @saga.stage == :refunded {
    cents_to_card(@actions) + cents_as_credit(@actions) == @saga.amount.units
      and times(@actions, :by_inspection(:sent_item_back)) == 0
      and on_shelf(@actions) + in_back_room(@actions) == findings(@actions, :fit)
  }

  // An undone return's item is in neither place, but back with the shopper.
  claim if @saga.stage == :undone {
    times(@actions, :by_inspection(:sent_item_back)) == 1
      and on_shelf(@actions) == 0
      and in_back_room(@actions) == 0
  }

  // Why those stay true.
  claim records_match_actions(@inspection, @stock, @payment, @actions)
  claim saga_matches_records(@saga, @inspection, @stock, @payment, @actions)
  claim credit_matches_actions(@credit, @saga, @actions)
  claim saga_matches_credit(@saga, @credit)
  claim every message in @sent {
    is_harmless(message, @saga, @inspection, @stock, @payment, findings(@actions, :fit))
  }

  claim every message in @sent { is_harmless_to_credit(message, @saga, @credit) }

spec fn times(actions: [Action], wanted: Action) -> Int {
  actions.count(action => action == wanted)
}

spec fn findings(actions: [Action], condition: inspection.Condition) -> Int {
  times(actions, :by_inspection(:found(condition)))
}

spec fn payouts(actions: [Action]) -> Int {
  actions.count(action => action is :by_payment(:paid_out(_)))
}

spec fn declines(actions: [Action]) -> Int { times(actions, :by_payment(:card_declined)) }

spec fn reservations(actions: [Action]) -> Int {
  actions.count(action => action is :by_credit(:reserved_credit(_)))
}

spec fn refusals(actions: [Action]) -> Int {
  actions.count(action => action is :by_credit(:over_limit(_)))
}

spec fn issues(actions: [Action]) -> Int {
  actions.count(action => action is :by_credit(:issued_credit(_)))
}

spec fn frees(actions: [Action]) -> Int {
  actions.count(action => action is :by_credit(:freed_credit(_)))
}

spec fn cents_to_card(actions: [Action]) -> Int {
  actions.sum(action => if action is :by_payment(:paid_out(amount)) { amount.units } else { 0 })
}

spec fn cents_as_credit(actions: [Action]) -> Int {
  actions.sum(action => if action is :by_credit(:issued_credit(amount)) { amount.units } else { 0 })
}

spec fn has_begun_to_go_back(actions: [Action]) -> Bool {
  times(actions, :by_stock(:unstocked)) > 0
    or times(actions, :by_stock(:released_item)) > 0
    or times(actions, :by_inspection(:sent_item_back)) > 0
}

spec fn intakes(actions: [Action]) -> Int {
  times(actions, :by_stock(:restocked)) + times(actions, :by_stock(:held_item))
}

spec fn on_shelf(actions: [Action]) -> Int {
  times(actions, :by_stock(:restocked)) - times(actions, :by_stock(:unstocked))
}

spec fn in_back_room(actions: [Action]) -> Int {
  times(actions, :by_stock(:held_item)) - times(actions, :by_stock(:released_item))
}

// No attempt up to this one has paid, and the payment node will refuse them all from now on.
spec fn is_closed_unpaid(status: payment.Status, attempt: Int) -> Bool {
  attempt < status.attempt or (attempt == status.attempt and status.outcome != :paid)
}

spec fn answers(message: Message, attempt: Int) -> Bool {
  message is :reply(:from_payment(status)) and status.attempt == attempt
}

spec fn is_true_to(action: Action, outside: Outside) -> Bool {
  match action {
    :by_inspection(:found(condition)) => condition == outside.condition
    :by_stock(:restocked) => outside.has_room
    :by_stock(:held_item) => not outside.has_room
    :by_payment(:paid_out(_)) => outside.card_accepts
    :by_payment(:card_declined) => not outside.card_accepts
    :by_credit(:reserved_credit(amount)) => amount <= outside.credit_limit
    :by_credit(:over_limit(amount)) => amount > outside.credit_limit
    :by_stock(:unstocked | :released_item) => true
    :by_credit(:issued_credit(_) | :freed_credit(_)) => true
    :by_inspection(:sent_item_back) | :by_payment(:voided_attempt) => true
  }
}

// The coordinator has saved a new return, and hasn't sent anything yet.
pub fn Cluster.new(amount: Money, gift: Money = 0, takes_credit: Bool = false) -> Cluster {
  claim result.saga.amount == amount and result.actions.is_empty()
  claim result.saga.gift == gift and result.saga.takes_credit == takes_credit
  claim not result.saga.is_cancelled

  Cluster { saga: Saga(amount, gift, takes_credit) }
}

pub fn Cluster.ending(self) -> Ending {
  Ending {
    stage: @saga.stage,
    stock: @stock,
    credit: @credit_outcome(),
    is_cancelled: @saga.is_cancelled,
  }
}

// The credit node's record forgets a refusal once it has freed the gift part, but the saga doesn't.
fn Cluster.credit_outcome(self) -> credit.Outcome {
  claim (if result is :as_credit(amount) { amount.units } else { 0 }) == cents_as_credit(@actions)
  claim (result is :as_credit(_)) == (issues(@actions) == 1)
  claim if @saga.stage == :undone and not @saga.is_cancelled {
    (result == :credit_refused) == (refusals(@actions) == 1)
  }

  if @credit is :issued(amount) { return :as_credit(amount) }
  if @saga.was_credit_refused { :credit_refused } else { :no_credit }
}

// The coordinator has no answer to wait for: the saga is new, or its timer ran out or was lost.
pub fn Cluster.remind(edit self) -> MessageId? {
  // A timeout or a restart changes nothing that's saved, and does nothing but send.
  claim self == Cluster { ..old self, sent: @sent }
  claim @sent.size >= old @sent.size and @sent[..old @sent.size] == old @sent

  // While a refund is uncertain, all that it sends is the question about that attempt.
  claim if @saga.stage == :refunding {
    @sent == old @sent + [:request(:to_payment(:resolve(@saga.attempt)))]
      and result == old @sent.size
  }

  request = try @saga.reminder()
  @sent.push(:request(request))
  @sent.size - 1
}

// The shopper tells the coordinator directly, so this isn't a message.
pub fn Cluster.cancel(edit self) -> MessageId? {
  // It's saved, unless credit may have been issued or the return is already being undone or
  // settled.
  claim if old @saga.stage is :issuing | :undoing | :refunded | :undone {
    self == old self and result is none
  } else {
    @saga.is_cancelled
  }

  // The undoing begins at once, except that an uncertain refund has to be answered first.
  claim if old @saga.stage is :inspecting | :restocking | :reserving {
    @saga.stage == :undoing and result == old @sent.size and @sent.size == old @sent.size + 1
  }

  claim if old @saga.stage == :refunding {
    @saga.stage == :refunding and @sent == old @sent and result is none
  }

  // No other node does anything, and nothing that was sent or agreed is forgotten.
  claim self == Cluster { ..old self, saga: @saga, sent: @sent }
  claim @sent.size >= old @sent.size and @sent[..old @sent.size] == old @sent
  claim @saga.amount == old @saga.amount and @saga.attempt == old @saga.attempt
  claim @saga.gift == old @saga.gift and @saga.takes_credit == old @saga.takes_credit

  request = try @saga.cancel()
  @sent.push(:request(request))
  @sent.size - 1
}

pub fn Cluster.deliver(edit self, id: MessageId, outside: Outside) -> Turn {
  require id < @sent.size

  // What's been done or sent is never forgotten, so the claims above are about all of history.
  claim @actions == if result.action is some(done) { old @actions + [done] } else { old @actions }
  claim @sent.size >= old @sent.size and @sent[..old @sent.size] == old @sent
  claim @saga.amount == old @saga.amount
  claim @saga.gift == old @saga.gift and @saga.takes_credit == old @saga.takes_credit

  // No message makes or erases a cancellation, and the card gets no new attempt after one.
  claim @saga.is_cancelled == old @saga.is_cancelled
  claim if @saga.is_cancelled { @saga.attempt == old @saga.attempt }

  // A finding, a shelving, a hold, a decline, a reservation or a refusal is what the world really
  // answered.
  claim if result.action is some(done) { is_true_to(done, outside) }

  // While a refund is uncertain, the coordinator does nothing until the answer about it arrives.
  claim if old @saga.stage == :refunding and not answers((old @sent)[id], old @saga.attempt) {
    @saga == old @saga and every message in @sent[old @sent.size..] { message is :reply(_) }
  }

  // Nor does a late request reserve, issue or free any credit meanwhile.
  claim if old @saga.stage == :refunding { result.action is not some(:by_credit(_)) }

  // The card isn't tried once credit has been refused.
  claim if refusals(old @actions) > 0 { result.action is not some(:by_payment(_)) }

  // What the caller is given to send is always new.
  claim if result.sent is some(next) { old @sent.size <= next < @sent.size }

  // There's no way back from undoing, and once a return has ended, no node does anything more.
  claim if old @saga.stage == :undoing { @saga.stage is :undoing | :undone }

  claim if old @saga.stage is :refunded | :undone { @saga == old @saga and result.action is none }

  match @sent[id] {
    :request(request) => @serve(request, outside)
    :reply(reply) => Turn { action: none, sent: @hear(reply) }
  }
}

fn Cluster.serve(edit self, request: Request, outside: Outside) -> Turn {
  proved require @sent.has(:request(request))

  (action, reply): (Action?, Reply) = match request {
    :to_inspection(asked) => {
      done = @inspection.handle(asked, outside.condition)
      (done.map(what => Action.by_inspection(what)), :from_inspection(@inspection))
    }
    :to_stock(asked) => {
      done = @stock.handle(asked, outside.has_room)
      (done.map(what => Action.by_stock(what)), :from_stock(@stock))
    }
    :to_payment(asked) => {
      done = @payment.handle(asked, outside.card_accepts)
      (done.map(what => Action.by_payment(what)), :from_payment(@payment))
    }
    :to_credit(asked) => {
      done = @credit.handle(asked, outside.credit_limit)
      (done.map(what => Action.by_credit(what)), :from_credit(@credit))
    }
  }

  if action is some(done) { @actions.push(done) }
  @sent.push(:reply(reply))
  Turn { action, sent: @sent.size - 1 }
}

fn Cluster.hear(edit self, reply: Reply) -> MessageId? {
  proved require @sent.has(:reply(reply))

  request = try @saga.handle(reply)
  @sent.push(:request(request))
  @sent.size - 1
}
