// Checks what was done with a return against the item itself, and what the coordinator sent against
// what it had been told. It shares no code with the nodes.
import ./cluster { Action }
import ./events { Step }
import ./network { Tick }
import ./returns { Return }
import ./simulation { Record }

// A return has this long to settle after the faults stop: 300 ticks for a node to restart, and the
// 190 that `Cluster.recover` is proved to take at most, rounded up.
pub const grace: Tick = 500

pub table Violation | description: Str {
  refunded_twice    | "was refunded twice"
  wrong_amount      | "was refunded the wrong amount"
  restocked_twice   | "was restocked twice"
  restocked_damaged | "was restocked though damaged"
  paid_and_undone   | "was both paid and undone"
  acted_in_doubt    | "was retried, reversed or settled while its refund was uncertain"
  half_done         | "was settled half done"
  unsettled         | "didn't settle in time"
}

// How the coordinator has treated one return's refund. An ending can't show that, since a blind
// retry often ends well, so this follows the messages that leave and reach the coordinator.
pub type Conduct = sure | in_doubt(attempt: Int) | acted_in_doubt

pub fn Conduct.observe(edit self, step: Step) {
  self = match (self, step) {
    // A coordinator that crashes as it sends can't know whether the request left.
    (:sure, :sent(message, _) | :unsent(message))
      if message is :request(:to_payment(:refund(attempt, _))) => :in_doubt(attempt)
    (:in_doubt(attempt), :sent(:request(request), _) | :unsent(:request(request)))
      if request != :to_payment(:resolve(attempt)) => :acted_in_doubt
    (:in_doubt(_), :settled(_, _)) => :acted_in_doubt
    (:in_doubt(attempt), :delivered(:reply(:from_payment(status)), _))
      if status.attempt == attempt => :sure
    else => self
  }
}

pub fn violations(
  item: Return,
  record: Record,
  conduct: Conduct,
  faults_stop: Tick,
) -> List<Violation> {
  times = times_done(record.actions)
  Violation.all.filter(violation => match violation {
    :refunded_twice => times.paid > 1
    :wrong_amount => record.actions.any(action => {
      action is :by_payment(:paid_out(amount)) and amount != item.amount
    })
    :restocked_twice => times.taken_in() > 1
    :restocked_damaged => times.taken_in() > 0 and item.condition == :damaged
    :paid_and_undone => times.paid > 0 and times.unstocked + times.released + times.sent_back > 0
    :acted_in_doubt => conduct == :acted_in_doubt
    :half_done => match record.stage {
      some(:refunded) => times.paid == 0 or (item.condition == :fit and times.taken_in() == 0)
      some(:undone) =>
        times.sent_back != 1 or times.restocked != times.unstocked or times.held != times.released
      else => false
    }
    :unsettled => record.stage is not some(:refunded | :undone)
      or not (record.settled_at is some(tick) and tick <= faults_stop + grace)
  })
}

type Times { paid: Int, restocked: Int, unstocked: Int, held: Int, released: Int, sent_back: Int }

fn Times.taken_in(self) -> Int { @restocked + @held }

fn times_done(actions: [Action]) -> Times {
  Times {
    paid: actions.count(action => action is :by_payment(:paid_out(_))),
    restocked: actions.count(action => action == :by_stock(:restocked)),
    unstocked: actions.count(action => action == :by_stock(:unstocked)),
    held: actions.count(action => action == :by_stock(:held_item)),
    released: actions.count(action => action == :by_stock(:released_item)),
    sent_back: actions.count(action => action == :by_inspection(:sent_item_back)),
  }
}
