// Whatever the faults have done to a return, one timeout and seven undisturbed round trips settle
// it. The longest way is an inspection, a restocking, three declines and two compensations.
// Credit adds up to three: reserving the gift part, a refusal of the whole amount, and freeing.
part of cluster

fn credit_trips(saga: Saga) -> Int {
  if saga.gift > 0 or saga.takes_credit { 3 } else { 0 }
}

// `outside` has the world's answers for each round trip, which may be any.
pub fn Cluster.settle_undisturbed(edit self, outside: [Outside; 10]) {
  claim @saga.stage is :refunded | :undone

  var next = @time_out()
  trips = 7 + credit_trips(@saga)
  for trip in 0..trips {
    invariant @saga.is_settled()
      or (next is some(id)
        and is_next(self, id)
        and @sent[id] is :request(_)
        and 1 <= trips_left(self) <= trips - trip)

    request = next else return
    reply = @arrive(request, outside[trip]) else return
    next = @arrive(reply, outside[trip])
  }
}
