// The stock node's rules for one return. It decides once whether to shelve the item, and takes it
// off the shelf again if it's told to.

pub type Request = restock | unstock

// What the node saves, and its answer to every request. A refusal and a withdrawal are saved so
// that a late copy of `restock` can't shelve an item that has gone back to the shopper.
pub type Status = unseen | shelved | no_room | withdrawn

pub type Action = restocked | refused_item | unstocked

pub fn Status.handle(edit self, request: Request, has_room: Bool) -> Action? {
  // Only the first request that the node ever sees can shelve the item.
  claim if result == :restocked { old self == :unseen }
  claim self != :unseen

  (status, action) = transition(self, request, has_room)
  self = status
  action
}

table transition(status: Status, request: Request, has_room: Bool) -> (Status, Action?) {
  :unseen  | :restock | true  => (:shelved, :restocked)
  :unseen  | :restock | false => (:no_room, :refused_item)
  _        | :restock | _     => (status, none)
  :shelved | :unstock | _     => (:withdrawn, :unstocked)
  _        | :unstock | _     => (:withdrawn, none)
}
