// Checks what was done with a return against the item itself, and what the coordinator sent against
// what it had been told. It shares no code with the nodes.
import ./cluster { Action }
import ./credit
import ./events { Step }
import ./messages { Reply, Request }
import ./network { Tick }
import ./returns { Return }
import ./simulation { Record }

// A return has this long to settle after the faults stop, and longer if it may use credit.
pub const grace: Tick = 500
pub const grace_with_credit: Tick = 560

// Each is enough for a node to restart, and then for the most that `Cluster.recover` can take.
claim grace >= simulation.max_downtime + cluster.ticks_to_settle(may_use_credit: false)
claim grace_with_credit >= simulation.max_downtime + cluster.ticks_to_settle(may_use_credit: true)

pub table Violation   | description: Str {
  refunded_twice      | "was refunded twice"
  wrong_amount        | "was refunded the wrong amount"
  restocked_twice     | "was restocked twice"
  restocked_damaged   | "was restocked though damaged"
  paid_and_undone     | "was both paid and undone"
  over_limit          | "was issued credit over the limit"
  left_reserved       | "was settled with credit still reserved"
  acted_in_doubt      | "was retried, reversed or settled while its refund was uncertain"
  cancelled_unasked   | "ended cancelled though its shopper didn't cancel"
  forgot_cancellation | "went on after its shopper cancelled"
  half_done           | "was settled half done"
  unsettled           | "didn't settle in time"
}

// What the audit has seen of one return along the way: whether the coordinator waited for each
// answer about money, whether it kept to a cancellation, and when credit was reserved. An ending
// can't show those, since even a blind retry often ends well.
pub type Conduct {
  certainty: Certainty = :sure,
  cancellation: Cancellation = :unheard,
  has_reservation: Bool = false,
  settled_with_reservation: Bool = false,  // A later message may free it or issue it.
}

// Whether the coordinator knows how its latest request about money ended.
type Certainty =
  | sure
  | awaiting_card(attempt: Int)
  | awaiting_credit(credit.Request)
  | went_on_unanswered  // It didn't wait, for the card or for credit. No later answer undoes this.

type Cancellation = unheard | heard | forgotten

pub fn Conduct.new() -> Conduct { Conduct {} }

pub fn Conduct.observe(edit self, step: Step) {
  match step {
    // A coordinator that crashes as it sends can't know whether the request left.
    :sent(message, _) | :unsent(message) => if message is :request(request) {
      @certainty = @certainty.after_request(request)
      if @cancellation == :heard and starts_step(request) { @cancellation = :forgotten }
    }
    :delivered(:reply(reply), _) => if @certainty.is_answered_by(reply) { @certainty = :sure }
    :delivered(:request(_), action) => if action is some(:by_credit(done)) {
      @has_reservation = is_reserved_after(done, @has_reservation)
    }
    :cancelled => {
      @cancellation = :heard

      // A reservation isn't a refund, so a cancellation frees it without waiting for the answer.
      if @certainty is :awaiting_credit(:reserve(_)) { @certainty = :awaiting_credit(:unreserve) }
    }
    :settled(_) => {
      if @certainty != :sure { @certainty = :went_on_unanswered }
      @settled_with_reservation = @has_reservation
    }
    :opened | :missed(_) | :timed_out | :resumed => {}
  }
}

// "Issue" isn't one of these, since it finishes a refund that it's too late to cancel.
fn starts_step(request: Request) -> Bool {
  request is :to_inspection(:inspect)
    | :to_stock(:restock)
    | :to_credit(:reserve(_))
    | :to_payment(:refund(_, _))
}

// While it waits, the coordinator may only ask about the card's attempt, or repeat a credit
// request.
fn Certainty.after_request(self, request: Request) -> Certainty {
  match (self, request) {
    (:sure, :to_payment(:refund(attempt, _))) => :awaiting_card(attempt)
    (:sure, :to_credit(asked)) => :awaiting_credit(asked)
    (:awaiting_card(attempt), _) if request != :to_payment(:resolve(attempt)) => :went_on_unanswered
    (:awaiting_credit(asked), _) if request != :to_credit(asked) => :went_on_unanswered
    else => self
  }
}

fn Certainty.is_answered_by(self, reply: Reply) -> Bool {
  match (self, reply) {
    (:awaiting_card(attempt), :from_payment(status)) => status.attempt == attempt
    (:awaiting_credit(asked), :from_credit(status)) => answers(status, asked)
    else => false
  }
}

fn answers(status: credit.Status, asked: credit.Request) -> Bool {
  match asked {
    :reserve(amount) => status == :reserved(amount) or status is :refused(_)
    :issue(amount) => status == :issued(amount)
    :unreserve => status == :freed
  }
}

table is_reserved_after(action: credit.Action, was_reserved: Bool) -> Bool {
  :reserved_credit(_)                   | _ => true
  :over_limit(_)                        | _ => was_reserved
  :issued_credit(_) or :freed_credit(_) | _ => false
}

pub fn violations(
  item: Return,
  record: Record,
  conduct: Conduct,
  faults_stop: Tick,
) -> List<Violation> {
  times = times_done(item, record.actions)
  Violation.all.filter(violation => match violation {
    :refunded_twice => times.card_share_refunds() > 1 or times.issued > 1
    :wrong_amount => record.actions.any(action => is_wrong_amount(action, item, times))
    :restocked_twice => times.taken_in() > 1
    :restocked_damaged => times.taken_in() > 0 and item.condition == :damaged
    :paid_and_undone => times.paid + times.issued > 0 and times.undoings() > 0
    :over_limit => record.actions.any(action => is_over_limit(action, item))
    :left_reserved => is_left_reserved(record, conduct)
    :acted_in_doubt => conduct.certainty == :went_on_unanswered
    :cancelled_unasked => is_cancelled_unasked(record, conduct)
    :forgot_cancellation => conduct.cancellation == :forgotten
    :half_done => is_half_done(item, record, times)
    :unsettled => not is_settled_in_time(item, record, faults_stop)
  })
}

// The card gets its share. Credit is for the gift part, or by consent for all if the card is dead.
fn is_wrong_amount(action: Action, item: Return, times: Times) -> Bool {
  may_be_all_credit = item.takes_credit and times.declined >= 3
  match action {
    :by_payment(:paid_out(amount)) => amount != item.amount - item.gift
    :by_credit(:issued_credit(amount)) =>
      amount != item.gift and not (amount == item.amount and may_be_all_credit)
    else => false
  }
}

fn is_over_limit(action: Action, item: Return) -> Bool {
  action is :by_credit(:issued_credit(amount)) and amount > item.credit_limit
}

// Whether credit was still reserved as the return settled, or a late request reserved some after.
fn is_left_reserved(record: Record, conduct: Conduct) -> Bool {
  conduct.settled_with_reservation or (conduct.has_reservation and record.settled_at is not none)
}

fn is_cancelled_unasked(record: Record, conduct: Conduct) -> Bool {
  record.ending is some(ending) and ending.is_cancelled and conduct.cancellation == :unheard
}

fn is_half_done(item: Return, record: Record, times: Times) -> Bool {
  match record.ending?.stage {
    some(:refunded) => not is_all_done(item, times)
    some(:undone) => not is_all_undone(times)
    else => false
  }
}

// The shopper has both parts of the money, and the store has taken a fit item in.
fn is_all_done(item: Return, times: Times) -> Bool {
  times.card_share_refunds() > 0
    and (item.gift == 0 or times.issued > 0)
    and (item.condition == :damaged or times.taken_in() > 0)
}

// The item was taken from wherever it was put, and sent back once.
fn is_all_undone(times: Times) -> Bool {
  times.sent_back == 1 and times.restocked == times.unstocked and times.held == times.released
}

fn is_settled_in_time(item: Return, record: Record, faults_stop: Tick) -> Bool {
  deadline = faults_stop + if item.may_use_credit() { grace_with_credit } else { grace }
  record.ending?.stage is some(:refunded | :undone)
    and record.settled_at is some(tick)
    and tick <= deadline
}

// How many times each thing was done with a return.
type Times {
  paid: Int,
  declined: Int,
  issued: Int,
  issued_in_full: Int,  // Of those, the issues of the whole amount.
  freed: Int,
  restocked: Int,
  unstocked: Int,
  held: Int,
  released: Int,
  sent_back: Int,
}

// The card's share goes back to the card, or within credit for the whole amount.
fn Times.card_share_refunds(self) -> Int { @paid + @issued_in_full }

fn Times.taken_in(self) -> Int { @restocked + @held }

fn Times.undoings(self) -> Int { @freed + @unstocked + @released + @sent_back }

fn times_done(item: Return, actions: [Action]) -> Times {
  Times {
    paid: actions.count(action => action is :by_payment(:paid_out(_))),
    declined: actions.count(action => action == :by_payment(:card_declined)),
    issued: actions.count(action => action is :by_credit(:issued_credit(_))),
    issued_in_full: actions.count(action => action == :by_credit(:issued_credit(item.amount))),
    freed: actions.count(action => action is :by_credit(:freed_credit(_))),
    restocked: actions.count(action => action == :by_stock(:restocked)),
    unstocked: actions.count(action => action == :by_stock(:unstocked)),
    held: actions.count(action => action == :by_stock(:held_item)),
    released: actions.count(action => action == :by_stock(:released_item)),
    sent_back: actions.count(action => action == :by_inspection(:sent_item_back)),
  }
}
