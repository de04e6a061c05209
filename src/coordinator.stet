// The coordinator's rules for one return: inspect it, restock it if it's fit to sell, and refund
// it. If the refund definitely fails, the saved compensations undo the earlier steps, latest first.
// A gift part is reserved as store credit before the card is tried, and issued once that has paid.
// If the card is dead, a shopper who takes credit has the whole amount reserved and issued.
// A shopper who cancels has the return undone too, unless a refund that's on its way goes through.
//
// Each rule changes the saga and returns the request to send. The saga has to be saved before the
// request leaves, so a coordinator that restarts in `refunding` knows that the refund may have
// been submitted.
import ./messages { Reply, Request }
import ./payment { Money }

// The card is given up when it has declined this many attempts. Voided ones don't count, so a bad
// network can't cost a shopper the refund.
pub const max_declines = 3

// How many ticks the coordinator waits for an answer. It's longer than a healthy round trip.
pub const timeout = 50

pub type Stage =
  | inspecting
  | restocking
  | reserving
  | refunding
  | issuing
  | undoing
  | refunded
  | undone

pub type Compensation = send_back | unstock | unreserve

// All that the coordinator saves about a return.
pub type Saga {
  pub readonly amount: Money,
  pub readonly gift: Money,         // The part of the amount that goes back as credit.
  pub readonly takes_credit: Bool,  // The shopper accepts credit for a dead card.
  pub readonly stage: Stage = :inspecting,
  pub readonly compensations: List<Compensation> = [],  // One for each step that may be done.
  pub readonly attempt: Int = 0,                        // The latest attempt at the refund.
  pub readonly declines: Int = 0,
  pub readonly was_credit_refused: Bool = false,
  pub readonly is_cancelled: Bool = false,  // The shopper cancelled before the ending was decided.
}
  claim 0 <= @gift <= @amount and @amount > 0

pub fn Saga.new(amount: Money, gift: Money = 0, takes_credit: Bool = false) -> Saga {
  require 0 <= gift <= amount and amount > 0

  Saga { amount, gift, takes_credit }
}

pub fn Saga.is_settled(self) -> Bool { @stage is :refunded | :undone }

pub fn Saga.may_use_credit(self) -> Bool { @gift > 0 or @takes_credit }

// What to send for a new saga, after a timeout and after a restart. It can't change the saga, so
// silence settles nothing. Other requests are safe to repeat, but a refund is only asked about.
pub fn Saga.reminder(self) -> Request? {
  claim result is not some(:to_payment(:refund(_, _)))
  claim if @stage == :refunding { result == :to_payment(:resolve(@attempt)) }

  match @stage {
    :inspecting => :to_inspection(:inspect)
    :restocking => :to_stock(:restock)
    :reserving => :to_credit(:reserve(@credit_due()))
    :refunding => :to_payment(:resolve(@attempt))
    :issuing => :to_credit(:issue(@credit_due()))
    :undoing => @compensations.last().map(compensation => compensation.request())
    :refunded | :undone => none
  }
}

// A reply that isn't the one the saga is waiting for is old or repeated, and changes nothing.
pub fn Saga.handle(edit self, reply: Reply) -> Request? {
  // Only the payment node's word on the current attempt ends it.
  claim if old @stage == :refunding
      and not (reply is :from_payment(status) and status.attempt == old @attempt) {
    self == old self and result is none
  }

  match (@stage, reply) {
    (:inspecting, :from_inspection(:inspected(condition))) => {
      @compensations.push(:send_back)
      if condition == :damaged { return @begin_refund() }
      @stage = :restocking
      :to_stock(:restock)
    }
    (:restocking, :from_stock(:shelved | :held)) => {
      @compensations.push(:unstock)
      @begin_refund()
    }
    (:reserving, :from_credit(:reserved(amount))) if amount == @credit_due() => {
      @owe_unreserve()
      if amount == @amount { @enter(:issuing) } else { @submit_refund() }
    }
    (:reserving, :from_credit(:refused(_))) => {
      @was_credit_refused = true
      @undo_next()
    }
    (:refunding, :from_payment(status)) if status.attempt == @attempt => @learn(status.outcome)
    (:issuing, :from_credit(:issued(_))) => @enter(:refunded)
    (:undoing, _) if @compensations.last() is some(next) and next.is_confirmed_by(reply) => {
      _ = @compensations.pop()
      @undo_next()
    }
    else => none
  }
}

// The step that's under way is undone without waiting for its answer. That's safe because a node
// saves a compensation that overtakes its step, and then refuses the step.
pub fn Saga.cancel(edit self) -> Request? {
  match @stage {
    :inspecting => @compensations.push(:send_back)
    :restocking => @compensations.push(:unstock)
    :reserving => @owe_unreserve()
    :refunding => {}
    // Credit that may have been issued can't be taken back, and an undoing keeps its ending.
    :issuing | :undoing | :refunded | :undone => return none
  }

  @is_cancelled = true

  // The card may have been paid, so the undoing waits for the payment node's answer.
  if @stage == :refunding { none } else { @undo_next() }
}

// The coordinator does just the same for a held item as for a shelved one, at any stage.
claim every saga: Saga {
  on_hearing(saga, :from_stock(:held)) == on_hearing(saga, :from_stock(:shelved))
}

spec fn on_hearing(saga: Saga, reply: Reply) -> (Saga, Request?) {
  var after = copy saga
  request = after.handle(reply)
  (after, request)
}

// What the saga reserves or issues: the gift part, or the whole amount once the card is given up.
fn Saga.credit_due(self) -> Money {
  if @declines < max_declines { @gift } else { @amount }
}

// One "unreserve" frees a reservation, even if it has been raised.
fn Saga.owe_unreserve(edit self) {
  if @compensations.last() != :unreserve { @compensations.push(:unreserve) }
}

fn Saga.enter(edit self, stage: Stage) -> Request? {
  @stage = stage
  @reminder()
}

fn Saga.begin_refund(edit self) -> Request? {
  if @gift > 0 { @enter(:reserving) } else { @submit_refund() }
}

fn Saga.submit_refund(edit self) -> Request {
  @stage = :refunding
  @attempt += 1
  :to_payment(:refund(@attempt, @amount - @gift))
}

fn Saga.learn(edit self, outcome: payment.Outcome) -> Request? {
  match outcome {
    :paid => @enter(if @gift > 0 { :issuing } else { :refunded })
    :voided => if @is_cancelled { @undo_next() } else { @submit_refund() }
    :declined => {
      @declines += 1
      if @is_cancelled { return @undo_next() }
      if @declines < max_declines { return @submit_refund() }
      if @takes_credit { @enter(:reserving) } else { @undo_next() }
    }
  }
}

fn Saga.undo_next(edit self) -> Request? {
  @enter(if @compensations.is_empty() { :undone } else { :undoing })
}

fn Compensation.request(self) -> Request {
  match self {
    :send_back => :to_inspection(:send_back)
    :unstock => :to_stock(:unstock)
    :unreserve => :to_credit(:unreserve)
  }
}

fn Compensation.is_confirmed_by(self, reply: Reply) -> Bool {
  match self {
    :send_back => reply == :from_inspection(:sent_back)
    :unstock => reply == :from_stock(:withdrawn)
    :unreserve => reply == :from_credit(:freed)
  }
}
