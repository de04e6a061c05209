// The stock node's rules for one return. It takes the item in once, onto the shelf or, if there's
// no room, into the back room. It takes the item out again if it's told to.

pub type Request = restock | unstock

// What the node saves, and its answer to every request. A hold and a withdrawal are saved so that a
// late copy of `restock` can't shelve an item that's in the back room or back with the shopper.
pub type Status = unseen | shelved | held | withdrawn

pub type Action = restocked | unstocked | held_item | released_item

pub fn Status.handle(edit self, request: Request, has_room: Bool) -> Action? {
  // Only the first request that the node ever sees can shelve or hold the item.
  claim if result is some(:restocked | :held_item) { old self == :unseen }
  claim self != :unseen

  (status, action) = transition(self, request, has_room)
  self = status
  action
}

table transition(status: Status, request: Request, has_room: Bool) -> (Status, Action?) {
  :unseen  | :restock | true  => (:shelved, :restocked)
  :unseen  | :restock | false => (:held, :held_item)
  _        | :restock | _     => (status, none)
  :shelved | :unstock | _     => (:withdrawn, :unstocked)
  :held    | :unstock | _     => (:withdrawn, :released_item)
  _        | :unstock | _     => (:withdrawn, none)
}
