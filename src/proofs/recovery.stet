// Once the network is healthy and every node is up, a return settles within 190 ticks, or 250 if it
// may use credit. That's whatever the faults have done to it, and whichever late or repeated
// messages go on arriving.
//
// Those can't undo progress: none adds to the round trips that are left, and one that moves the
// saga on takes a round trip away. Only a timeout adds one, by voiding an attempt, and after the
// first every answer comes before the timer runs out. A cancellation may cut a round trip short,
// but it then takes at least one away.
part of cluster

// The longest way is an inspection, a restocking, three declines and two compensations. Credit adds
// up to three: reserving the gift part, a refusal of the whole amount, and freeing.
fn most_trips(may_use_credit: Bool) -> Int {
  7 + if may_use_credit { 3 } else { 0 }
}

// One timeout, and then the longest way, with each message as slow as a healthy network allows.
pub fn ticks_to_settle(may_use_credit: Bool) -> Tick {
  coordinator.timeout + 2 * network.max_latency * most_trips(may_use_credit)
}

pub fn Cluster.recovery_time(self) -> Tick {
  // These are the figures that README.md promises, so a change to any of their parts fails here.
  claim result == if @saga.gift > 0 or @saga.takes_credit { 250 } else { 190 }

  ticks_to_settle(@saga.may_use_credit())
}

pub type Happening = arrival(MessageId, Outside) | timeout | cancellation

// What a healthy system owes: the coordinator's next timeout, and the latest tick at which each
// message that has been sent since the recovery began may first arrive.
type Deadlines { timer: Tick?, arrivals: Map<MessageId, Tick> = Map() }

fn Deadlines.any_before(self, now: Tick) -> Bool {
  (@timer is some(at) and at < now) or @arrivals.any((_, at) => at < now)
}

// Plays `schedule`, and returns whether it could be all that happens up to `recovery_time`. It may
// deliver any message that was ever sent, or cancel, at any tick and any number of times. But it
// can't miss a deadline, or time the coordinator out early. The timer starts with `timer` ticks
// left.
pub fn Cluster.recover(edit self, timer: Tick, schedule: [(Tick, Happening)]) -> Bool {
  require timer <= coordinator.timeout
  claim if result { @saga.stage is :refunded | :undone }

  var deadlines = Deadlines { timer: if @saga.is_settled() { none } else { timer } }
  spec var awaited: MessageId? = none
  for (now, happening) in schedule {
    invariant is_on_time(self, deadlines, awaited)

    if now > @recovery_time() or deadlines.any_before(now) { return false }
    spec before = @saga
    sent = match happening {
      :timeout if deadlines.timer == now => @time_out()
      :cancellation => @hear_shopper()
      :arrival(id, outside) if id < @sent.size => {
        _ = deadlines.arrivals.swap_remove(id)
        @arrive(id, outside)
      }
      else => return false
    }

    if sent is some(id) {
      deadlines.arrivals[id] = now + network.max_latency
      if @sent[id] is :request(_) { deadlines.timer = now + coordinator.timeout }
    }

    if @saga.is_settled() { deadlines.timer = none }
    spec awaited = match happening {
      :arrival(id, _) if awaited != id and @saga == before => awaited
      :cancellation if sent is none => awaited
      else => sent
    }
  }

  not deadlines.any_before(@recovery_time() + 1)
}

// `awaited` is the request or the answer that the saga is waiting for, once one has been sent.
spec fn is_on_time(cluster: Cluster, deadlines: Deadlines, awaited: MessageId?) -> Bool {
  if cluster.saga.stage is :refunded | :undone { return true }
  timer = deadlines.timer else return false
  id = awaited else return timer <= coordinator.timeout
  due = deadlines.arrivals.get(id) else return false
  if id >= cluster.sent.size { return false }
  answered = due + if cluster.sent[id] is :request(_) { network.max_latency } else { 0 }
  is_awaited(cluster.saga, cluster.sent[id])
    and answered < timer
    and answered + 2 * network.max_latency * (trips_left(cluster) - 1) <= cluster.recovery_time()
}

// The most round trips that remain, including the one that's under way.
spec fn trips_left(cluster: Cluster) -> Int {
  saga = cluster.saga
  may_be_voided = cluster.sent.has(:request(:to_payment(:resolve(saga.attempt))))
    or (cluster.payment.attempt == saga.attempt and cluster.payment.outcome == :voided)

  with_credit = one_if(saga.gift > 0 or saga.takes_credit)
  match saga.stage {
    :inspecting => 7 + 3 * with_credit
    :restocking => 6 + 3 * with_credit
    :reserving => if saga.declines < 3 { 8 } else { 4 }
    :refunding => 5 - saga.declines + one_if(may_be_voided) + 2 * with_credit
    :issuing => 1
    :undoing => saga.compensations.size
    :refunded | :undone => 0
  }
}

// Whether this is the request for the saga's current step, or an answer that ends that step.
spec fn is_awaited(saga: Saga, message: Message) -> Bool {
  match (saga.stage, message) {
    (:inspecting, :request(:to_inspection(:inspect)) | :reply(:from_inspection(:inspected(_)))) =>
      true
    (:restocking, :request(:to_stock(:restock)) | :reply(:from_stock(:shelved | :held))) => true
    (
      :reserving,
      :request(:to_credit(:reserve(amount))) | :reply(:from_credit(:reserved(amount))),
    ) => amount == credit_due(saga)
    (:reserving, :reply(:from_credit(:refused(_)))) => true
    (:refunding, :request(:to_payment(request))) => request.attempt() == saga.attempt
    (:refunding, :reply(:from_payment(status))) => status.attempt == saga.attempt
    (:issuing, :request(:to_credit(:issue(_))) | :reply(:from_credit(:issued(_)))) => true
    (:undoing, :request(:to_credit(:unreserve)) | :reply(:from_credit(:freed))) =>
      may_unreserve(saga)
    (:undoing, :request(:to_stock(:unstock)) | :reply(:from_stock(:withdrawn))) =>
      saga.compensations == [:send_back, :unstock]
    (:undoing, :request(:to_inspection(:send_back)) | :reply(:from_inspection(:sent_back))) =>
      saga.compensations.size == 1
    else => false
  }
}

// Whether `sent` is one new message, which the saga is waiting for.
spec fn is_next(cluster: Cluster, sent: MessageId?) -> Bool {
  sent is some(id) and id < cluster.sent.size and is_awaited(cluster.saga, cluster.sent[id])
}

fn Cluster.time_out(edit self) -> MessageId? {
  claim @saga == old @saga
  claim @saga.is_settled()
    or (is_next(self, result) and 1 <= trips_left(self) <= most_trips(@saga.may_use_credit()))
  claim if result is some(id) { id < @sent.size and @sent[id] is :request(_) }

  @remind()
}

fn Cluster.hear_shopper(edit self) -> MessageId? {
  claim @saga.gift == old @saga.gift and @saga.takes_credit == old @saga.takes_credit
  claim @saga.is_settled() == (old @saga).is_settled()

  // Either the undoing begins, with fewer round trips left, or the saga waits just as it did.
  claim if result is some(id) {
    is_next(self, id)
      and @sent[id] is :request(_)
      and 1 <= trips_left(self) <= 3
      and trips_left(self) < trips_left(old self)
  } else {
    @sent == old @sent
      and trips_left(self) == trips_left(old self)
      and every message in @sent { is_awaited(@saga, message) == is_awaited(old @saga, message) }
  }

  @cancel()
}

fn Cluster.arrive(edit self, id: MessageId, outside: Outside) -> MessageId? {
  require id < @sent.size
  claim @sent.size >= old @sent.size and @sent[..old @sent.size] == old @sent
  claim if result is some(next) {
    next == old @sent.size
      and next < @sent.size
      and (@sent[next] is :request(_)) == (@saga != old @saga)
  }

  claim @saga.gift == old @saga.gift and @saga.takes_credit == old @saga.takes_credit
  claim if (old @saga).is_settled() { @saga == old @saga }
  claim @saga.is_settled() or 1 <= trips_left(self) <= most_trips(@saga.may_use_credit())

  // No message sets the saga back, and any that moves it on starts the next round trip.
  claim trips_left(self) <= trips_left(old self) - one_if(@saga != old @saga)
  claim if @saga != old @saga { @saga.is_settled() or is_next(self, result) }

  // The awaited request gets the awaited answer, and that moves the saga on.
  claim if is_awaited(old @saga, (old @sent)[id]) {
    if (old @sent)[id] is :request(_) {
      @saga == old @saga and is_next(self, result)
    } else {
      @saga != old @saga
    }
  }

  @deliver(id, outside).sent
}
