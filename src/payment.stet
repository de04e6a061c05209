// The payment node's rules for one return.
//
// The coordinator numbers its attempts at the refund from 1, and the first message that names an
// attempt decides it for good. If that's the request, the node sends the money and the card
// accepts or declines. If it's the question "how did it end?", the node voids the attempt, so the
// answer "not paid" stays true when the request turns up later.

pub type Money = Decimal(2)

pub type Request = refund(attempt: Int, amount: Money) | resolve(attempt: Int)

pub type Outcome = paid | declined | voided

// What the node saves, and its answer to every request: the latest attempt that it has decided.
// All earlier ones are closed too. Attempt 0 stands for none.
pub data Status { attempt: Int = 0, outcome: Outcome = :voided }

pub type Action = paid_out(Money) | card_declined | voided_attempt

pub fn Request.attempt(self) -> Int {
  match self {
    :refund(attempt, _) | :resolve(attempt) => attempt
  }
}

// `card_accepts` is what the shopper's card would do with a refund now.
pub fn Status.handle(edit self, request: Request, card_accepts: Bool) -> Action? {
  // Whatever the coordinator sends, a paid return stays paid and a closed attempt stays closed.
  claim if (old self).outcome == :paid or request.attempt() <= (old self).attempt {
    result is none and self == old self
  }

  claim (result is some(:paid_out(_))) == (@outcome == :paid and (old self).outcome != :paid)

  if @outcome == :paid or request.attempt() <= @attempt { return none }
  (outcome, action) = decide(request, card_accepts)
  self = Status { attempt: request.attempt(), outcome }
  action
}

table decide(request: Request, card_accepts: Bool) -> (Outcome, Action) {
  :refund(_, amount) | true  => (:paid, :paid_out(amount))
  :refund(_, _)      | false => (:declined, :card_declined)
  :resolve(_)        | _     => (:voided, :voided_attempt)
}
