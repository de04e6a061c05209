// Checks what was done with a return against the item itself, and what the coordinator sent against
// what it had been told. It shares no code with the nodes.
import ./cluster { Action }
import ./credit
import ./events { Step }
import ./messages { Reply, Request }
import ./network { Tick }
import ./returns { Return }
import ./simulation { Record }

// A return has this long to settle after the faults stop, and longer if it may use credit.
pub const grace: Tick = 500
pub const grace_with_credit: Tick = 560

// Each is enough for a node to restart, and then for the most that `Cluster.recover` can take.
claim grace >= simulation.max_downtime + cluster.ticks_to_settle(may_use_credit: false)
claim grace_with_credit >= simulation.max_downtime + cluster.ticks_to_settle(may_use_credit: true)

pub table Violation   | description: Str {
  refunded_twice      | "was refunded twice"
  wrong_amount        | "was refunded the wrong amount"
  restocked_twice     | "was restocked twice"
  restocked_damaged   | "was restocked though damaged"
  paid_and_undone     | "was both paid and undone"
  over_limit          | "was issued credit over the limit"
  left_reserved       | "was settled with credit still reserved"
  acted_in_doubt      | "was retried, reversed or settled while its refund was uncertain"
  cancelled_unasked   | "ended cancelled though its shopper didn't cancel"
  forgot_cancellation | "went on after its shopper cancelled"
  half_done           | "was settled half done"
  unsettled           | "didn't settle in time"
}

// What the audit has seen of one return along the way: whether the coordinator waited for each
// answer about money, whether it kept to a cancellation, and when credit was reserved. An ending
// can't show those, since even a blind retry often ends well.
pub type Conduct {
  certainty: Certainty = :sure,
  cancellation: Cancellation = :unheard,
  has_reservation: Bool = false,
  settled_with_reservation: Bool = false,  // A later message may free it or issue it.
}

// Whether the coordinator knows how its latest request about money ended.
type Certainty =
  | sure
  | awaiting_card(attempt: Int)
  | awaiting_credit(credit.Request)
  | went_on_unanswered  // It didn't wait, for the card or for credit. No later answer undoes this.

type Cancellation = unheard | heard | forgotten

pub fn Conduct.new() -> Conduct { Conduct {} }

pub fn Conduct.observe(edit self, step: Step) {
  match step {
    // A coordinator that crashes as it sends can't know whether the request left.
    :sent(message, _) | :unsent(message) => if message is :request(request) {
      @certainty = @certainty.after_request(request)
      if @cancellation == :heard and starts_step(request) { @cancellation = :forgotten }
    }
    :delivered(:reply(reply), _) => if @certainty.is_answered_by(reply) { @certainty = :sure }
    :delivered(:request(_), action) => if action is some(:by_credit(done)) {
      @has_reservation = is_reserved_after(done, @has_reservation)
    }
    :cancelled => {
      @cancellation = :heard

      // A reservation isn't a refund, so a cancellation frees it without waiting for the answer.
      if @certainty is :awaiting_credit(:reserve(_)) { @certainty = :awaiting_credit(:unreserve) }
    }
    :settled(_) => {
      if @certainty != :sure { @certainty = :went_on_unanswered }
      @settled_with_reservation = @has_reservation
    }
    :opened | :missed(_) | :timed_out | :resumed => {}
  }
}

// "Issue" isn't one of these, since it finishes a refund that it's too late to cancel.
fn starts_step(request: Request) -> Bool {
  request is :to_inspection(:inspect)
    | :to_stock(:restock)
    | :to_credit(:reserve(_))
    | :to_payment(:refund(_, _))
}

// While it waits, the coordinator may only ask about the card's attempt, or repeat a credit
// request.
fn Certainty.after_request(self, request: Request) -> Certainty {
  match (self, request) {
    (:sure, :to_payment(:refund(attempt, _))) => :awaiting_card(attempt)
    (:sure, :to_credit(asked)) => :awaiting_credit(asked)
    (:awaiting_card(attempt), _) if request != :to_payment(:resolve(attempt)) => :went_on_unanswered
    (:awaiting_credit(asked), _) if request != :to_credit(asked) => :went_on_unanswered
    else => self
  }
}

fn Certainty.is_answered_by(self, reply: Reply) -> Bool {
  match (self, reply) {
    (:awaiting_card(attempt), :from_payment(status)) => status.attempt == attempt
    (:awaiting_credit(asked), :from_credit(status)) => answers(status, asked)
    else => false
  }
}

fn answers(status: credit.Status, asked: credit.Request) -> Bool {
  match asked {
    :reserve(amount) => status == :reserved(amount) or status is :refused(_)
    :issue(amount) => status == :issued(amount)
    :unreserve => status == :freed
  }
}

table is_reserved_after(action: credit.Action, was_reserved: Bool) -> Bool {
  :reserved_credit(_)                   | _ => true
  :over_limit(_)                        | _ => was_reserved
  :issued_credit(_) or :freed_credit(_) | _ => false
}

pub fn violations(
  item: Return,
  record: Record,
  conduct: Conduct,
  faults_stop: Tick,
) -> List<Violation> {
  times = times_done(record.actions)
  is_all_credit = record.actions.has(:by_credit(:issued_credit(item.amount)))
  is_paid_up = is_all_credit or (times.paid > 0 and (item.gift == 0 or times.issued > 0))
  may_be_all_credit = item.takes_credit and times.declined >= 3
  deadline = faults_stop + if item.may_use_credit() { grace_with_credit } else { grace }
  Violation.all.filter(violation => match violation {
    :refunded_twice => times.paid > 1 or times.issued > 1 or (times.paid > 0 and is_all_credit)
    :wrong_amount => record.actions.any(action => match action {
      :by_payment(:paid_out(amount)) => amount != item.amount - item.gift
      :by_credit(:issued_credit(amount)) =>
        amount != item.gift and not (amount == item.amount and may_be_all_credit)
      else => false
    })
    :restocked_twice => times.taken_in() > 1
    :restocked_damaged => times.taken_in() > 0 and item.condition == :damaged
    :paid_and_undone => times.paid + times.issued > 0 and times.undoings() > 0
    :over_limit => record.actions.any(action => {
      action is :by_credit(:issued_credit(amount)) and amount > item.credit_limit
    })
    :left_reserved => conduct.settled_with_reservation
      or (conduct.has_reservation and record.settled_at is not none)
    :acted_in_doubt => conduct.certainty == :went_on_unanswered
    :cancelled_unasked => record.ending?.is_cancelled == true and conduct.cancellation == :unheard
    :forgot_cancellation => conduct.cancellation == :forgotten
    :half_done => match record.ending?.stage {
      some(:refunded) => not is_paid_up or (item.condition == :fit and times.taken_in() == 0)
      some(:undone) =>
        times.sent_back != 1 or times.restocked != times.unstocked or times.held != times.released
      else => false
    }
    :unsettled => record.ending?.stage is not some(:refunded | :undone)
      or not (record.settled_at is some(tick) and tick <= deadline)
  })
}

type Times {
  paid: Int,
  declined: Int,
  issued: Int,
  freed: Int,
  restocked: Int,
  unstocked: Int,
  held: Int,
  released: Int,
  sent_back: Int,
}

fn Times.taken_in(self) -> Int { @restocked + @held }

fn Times.undoings(self) -> Int { @freed + @unstocked + @released + @sent_back }

fn times_done(actions: [Action]) -> Times {
  Times {
    paid: actions.count(action => action is :by_payment(:paid_out(_))),
    declined: actions.count(action => action == :by_payment(:card_declined)),
    issued: actions.count(action => action is :by_credit(:issued_credit(_))),
    freed: actions.count(action => action is :by_credit(:freed_credit(_))),
    restocked: actions.count(action => action == :by_stock(:restocked)),
    unstocked: actions.count(action => action == :by_stock(:unstocked)),
    held: actions.count(action => action == :by_stock(:held_item)),
    released: actions.count(action => action == :by_stock(:released_item)),
    sent_back: actions.count(action => action == :by_inspection(:sent_item_back)),
  }
}
