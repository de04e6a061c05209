// Whatever the faults have done to a return, one timeout and seven undisturbed round trips settle
// it. The longest way is an inspection, a restocking, three declines and two compensations.
part of cluster

// `outside` has the world's answers for each round trip, which may be any.
pub fn Cluster.settle_undisturbed(edit self, outside: [Outside; 7]) {
  claim @saga.stage is :refunded | :undone

  var next = @remind()
  for trip in 0..7 {
    invariant if next is some(id) {
      id < @sent.size and round_trips_left(self, @sent[id]) is some(left) and left <= 7 - trip
    } else {
      @saga.is_settled()
    }

    request = next else return
    reply = @deliver(request, outside[trip]).sent else return
    next = @deliver(reply, outside[trip]).sent
  }
}

// The most round trips that remain, or none if `next` isn't a request that moves the saga on.
spec fn round_trips_left(cluster: Cluster, next: Message) -> Int? {
  saga = cluster.saga
  match (saga.stage, next) {
    (:inspecting, :request(:to_inspection(:inspect))) => 7
    (:restocking, :request(:to_stock(:restock))) => 6
    (:refunding, :request(:to_payment(:resolve(attempt)))) if attempt == saga.attempt =>
      6 - saga.declines
    (:refunding, :request(:to_payment(:refund(attempt, _))))
      if attempt == saga.attempt and attempt > cluster.payment.attempt => 5 - saga.declines
    (:undoing, :request(:to_stock(:unstock))) if saga.compensations.size == 2 => 2
    (:undoing, :request(:to_inspection(:send_back))) => 1
    else => none
  }
}
