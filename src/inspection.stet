// The inspection node's rules for one return. It looks at the item once, and holds it until it's
// told to send it back to the shopper.

pub type Condition = fit | damaged

pub type Request = inspect | send_back

// What the node saves. It answers every request with this, so a repeat gets a true answer too.
pub type Status = unseen | inspected(Condition) | sent_back

pub type Action = found(Condition) | sent_item_back

// `condition` is what the inspector would find on looking now.
pub fn Status.handle(edit self, request: Request, condition: Condition) -> Action? {
  // A finding is never replaced by a second opinion.
  claim if old self is :inspected(_) and request == :inspect { self == old self and result is none }

  match (self, request) {
    (:unseen, :inspect) => {
      self = :inspected(condition)
      :found(condition)
    }
    (:inspected(_) | :unseen, :send_back) => {
      self = :sent_back
      :sent_item_back
    }
    (:inspected(_), :inspect) | (:sent_back, _) => none
  }
}
