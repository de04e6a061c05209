// The credit node's rules for one return. Issued credit may be spent at once, so it's never taken
// back. It's reserved first, which is the only step that can be refused or undone.
import ./payment { Money }

pub type Request = reserve(Money) | issue(Money) | unreserve

// What the node saves, and its answer to every request. A refusal and a freeing are saved so that a
// late copy of `reserve` can't hold credit for a return that has been undone.
pub type Status = unseen | reserved(Money) | refused(still_reserved: Money?) | issued(Money) | freed

pub type Action =
  | reserved_credit(Money)
  | over_limit(Money)
  | issued_credit(Money)
  | freed_credit(Money)

// The part that credit has had in a return's ending.
pub type Outcome = no_credit | as_credit(Money) | credit_refused

// `limit` is the most credit that the shopper's account can take now.
pub fn Status.handle(edit self, request: Request, limit: Money) -> Action? {
  // Whatever the coordinator sends, only what's reserved is issued, and it stays issued.
  claim if result is some(:issued_credit(amount)) { old self == :reserved(amount) }
  claim if old self is :issued(_) | :freed { self == old self and result is none }

  // A late `reserve` never lowers a reservation, and does nothing after a refusal.
  claim if request is :reserve(amount)
      and (old self is :refused(_) or (old self is :reserved(held) and amount <= held)) {
    self == old self and result is none
  }

  (status, action) = transition(self, request, limit)
  self = status
  action
}

fn transition(status: Status, request: Request, limit: Money) -> (Status, Action?) {
  match (status, request) {
    (:unseen, :reserve(amount)) => reserve(amount, none, limit)
    (:reserved(held), :reserve(amount)) if amount > held => reserve(amount, held, limit)
    (:reserved(held), :issue(amount)) if amount == held => (:issued(held), :issued_credit(held))
    (:reserved(held) | :refused(some(held)), :unreserve) => (:freed, :freed_credit(held))
    (:unseen | :refused(none), :unreserve) => (:freed, none)
    else => (status, none)
  }
}

fn reserve(amount: Money, earlier: Money?, limit: Money) -> (Status, Action?) {
  if amount > limit { return (:refused(earlier), :over_limit(amount)) }
  (:reserved(amount), :reserved_credit(amount))
}
