// Checks what was done with a return against the item itself, and what the coordinator sent against
// what it had been told. It shares no code with the nodes.
import ./cluster { Action }
import ./credit
import ./events { Step }
import ./messages { Message }
import ./network { Tick }
import ./returns { Return }
import ./simulation { Record }

// A return has this long to settle after the faults stop, and longer if it may use credit.
pub const grace: Tick = 500
pub const grace_with_credit: Tick = 560

// Each is enough for a node to restart, and then for the most that `Cluster.recover` can take.
claim grace >= simulation.max_downtime + cluster.ticks_to_settle(may_use_credit: false)
claim grace_with_credit >= simulation.max_downtime + cluster.ticks_to_settle(may_use_credit: true)

pub table Violation   | description: Str {
  refunded_twice      | "was refunded twice"
  wrong_amount        | "was refunded the wrong amount"
  restocked_twice     | "was restocked twice"
  restocked_damaged   | "was restocked though damaged"
  paid_and_undone     | "was both paid and undone"
  over_limit          | "was issued credit over the limit"
  left_reserved       | "was settled with credit still reserved"
  acted_in_doubt      | "was retried, reversed or settled while its refund was uncertain"
  cancelled_unasked   | "ended cancelled though its shopper didn't cancel"
  forgot_cancellation | "went on after its shopper cancelled"
  half_done           | "was settled half done"
  unsettled           | "didn't settle in time"
}

// How the coordinator has treated one return's refund. An ending can't show that, since a blind
// retry often ends well, so this follows the messages that leave and reach the coordinator.
pub type Conduct {
  certainty: Certainty = :sure,
  cancellation: Cancellation = :unheard,
  has_reservation: Bool = false,
  settled_with_reservation: Bool = false,  // A later message may free it or issue it.
}

type Certainty = sure | in_doubt(attempt: Int) | awaiting(credit.Request) | acted_in_doubt

type Cancellation = unheard | heard | forgotten

pub fn Conduct.new() -> Conduct { Conduct {} }

pub fn Conduct.observe(edit self, step: Step) {
  @certainty = @certainty.after(step)
  match step {
    :delivered(_, some(:by_credit(action))) =>
      @has_reservation = is_reserved_after(action, @has_reservation)
    :cancelled => @cancellation = :heard
    :sent(message, _) | :unsent(message) if @cancellation == :heard and starts_step(message) =>
      @cancellation = :forgotten
    :settled(_) => @settled_with_reservation = @has_reservation
    else => {}
  }
}

// "Issue" isn't one of these, since it finishes a refund that it's too late to cancel.
fn starts_step(message: Message) -> Bool {
  :request(request) = message else return false
  request is :to_inspection(:inspect)
    | :to_stock(:restock)
    | :to_credit(:reserve(_))
    | :to_payment(:refund(_, _))
}

fn Certainty.after(self, step: Step) -> Certainty {
  match (self, step) {
    // A coordinator that crashes as it sends can't know whether the request left.
    (:sure, :sent(message, _) | :unsent(message))
      if message is :request(:to_payment(:refund(attempt, _))) => :in_doubt(attempt)
    (:sure, :sent(message, _) | :unsent(message)) if message is :request(:to_credit(asked)) =>
      :awaiting(asked)
    (:in_doubt(attempt), :sent(:request(request), _) | :unsent(:request(request)))
      if request != :to_payment(:resolve(attempt)) => :acted_in_doubt
    (:awaiting(asked), :sent(:request(request), _) | :unsent(:request(request)))
      if request != :to_credit(asked) => :acted_in_doubt
    // A reservation isn't a refund, so a cancellation frees it without waiting for the answer.
    (:awaiting(:reserve(_)), :cancelled) => :awaiting(:unreserve)
    (:in_doubt(_) | :awaiting(_), :settled(_)) => :acted_in_doubt
    (:in_doubt(attempt), :delivered(:reply(:from_payment(status)), _))
      if status.attempt == attempt => :sure
    (:awaiting(asked), :delivered(:reply(:from_credit(status)), _)) if answers(status, asked) =>
      :sure
    else => self
  }
}

fn answers(status: credit.Status, asked: credit.Request) -> Bool {
  match asked {
    :reserve(amount) => status == :reserved(amount) or status is :refused(_)
    :issue(amount) => status == :issued(amount)
    :unreserve => status == :freed
  }
}

table is_reserved_after(action: credit.Action, was_reserved: Bool) -> Bool {
  :reserved_credit(_)                   | _ => true
  :over_limit(_)                        | _ => was_reserved
  :issued_credit(_) or :freed_credit(_) | _ => false
}

pub fn violations(
  item: Return,
  record: Record,
  conduct: Conduct,
  faults_stop: Tick,
) -> List<Violation> {
  times = times_done(record.actions)
  is_all_credit = record.actions.has(:by_credit(:issued_credit(item.amount)))
  is_paid_up = is_all_credit or (times.paid > 0 and (item.gift == 0 or times.issued > 0))
  may_be_all_credit = item.takes_credit and times.declined >= 3
  deadline = faults_stop + if item.may_use_credit() { grace_with_credit } else { grace }
  Violation.all.filter(violation => match violation {
    :refunded_twice => times.paid > 1 or times.issued > 1 or (times.paid > 0 and is_all_credit)
    :wrong_amount => record.actions.any(action => match action {
      :by_payment(:paid_out(amount)) => amount != item.amount - item.gift
      :by_credit(:issued_credit(amount)) =>
        amount != item.gift and not (amount == item.amount and may_be_all_credit)
      else => false
    })
    :restocked_twice => times.taken_in() > 1
    :restocked_damaged => times.taken_in() > 0 and item.condition == :damaged
    :paid_and_undone => times.paid + times.issued > 0 and times.undoings() > 0
    :over_limit => record.actions.any(action => {
      action is :by_credit(:issued_credit(amount)) and amount > item.credit_limit
    })
    :left_reserved => conduct.settled_with_reservation
      or (conduct.has_reservation and record.settled_at is not none)
    :acted_in_doubt => conduct.certainty == :acted_in_doubt
    :cancelled_unasked => record.ending?.is_cancelled == true and conduct.cancellation == :unheard
    :forgot_cancellation => conduct.cancellation == :forgotten
    :half_done => match record.ending?.stage {
      some(:refunded) => not is_paid_up or (item.condition == :fit and times.taken_in() == 0)
      some(:undone) =>
        times.sent_back != 1 or times.restocked != times.unstocked or times.held != times.released
      else => false
    }
    :unsettled => record.ending?.stage is not some(:refunded | :undone)
      or not (record.settled_at is some(tick) and tick <= deadline)
  })
}

type Times {
  paid: Int,
  declined: Int,
  issued: Int,
  freed: Int,
  restocked: Int,
  unstocked: Int,
  held: Int,
  released: Int,
  sent_back: Int,
}

fn Times.taken_in(self) -> Int { @restocked + @held }

fn Times.undoings(self) -> Int { @freed + @unstocked + @released + @sent_back }

fn times_done(actions: [Action]) -> Times {
  Times {
    paid: actions.count(action => action is :by_payment(:paid_out(_))),
    declined: actions.count(action => action == :by_payment(:card_declined)),
    issued: actions.count(action => action is :by_credit(:issued_credit(_))),
    freed: actions.count(action => action is :by_credit(:freed_credit(_))),
    restocked: actions.count(action => action == :by_stock(:restocked)),
    unstocked: actions.count(action => action == :by_stock(:unstocked)),
    held: actions.count(action => action == :by_stock(:held_item)),
    released: actions.count(action => action == :by_stock(:released_item)),
    sent_back: actions.count(action => action == :by_inspection(:sent_item_back)),
  }
}
