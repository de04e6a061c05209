// One return's run through the four nodes: what each has saved, every message that has been sent,
// and all that has been done to the item and the money. Each node's rules see only its own record.
//
// The caller plays the network. It may deliver any sent message at any time, as often as it likes
// or never, and may time the coordinator out at any time. That covers crashes too: one before a
// node saves is a message that's never delivered, one after it saves is an answer that's never
// delivered, and a restart is a timeout.
import ./coordinator { Saga }
import ./inspection
import ./messages { Message, Reply, Request }
import ./payment { Money }
import ./stock

// A position in `Cluster.sent`.
pub type MessageId = Size

// What the world would answer if a node asked it now. It may differ from one moment to the next.
pub data Outside { condition: inspection.Condition, has_room: Bool, card_accepts: Bool }

pub type Action =
  | by_inspection(inspection.Action)
  | by_stock(stock.Action)
  | by_payment(payment.Action)

// What a node did about one message, and what it sent next.
pub data Turn { action: Action?, sent: MessageId? }

pub type Cluster {
  pub readonly saga: Saga,
  pub readonly inspection: inspection.Status = :unseen,
  pub readonly stock: stock.Status = :unseen,
  pub readonly payment: payment.Status = payment.Status {},
  pub readonly sent: List<Message> = [],
  pub readonly actions: List<Action> = [],
}

// The coordinator has saved a new return, and hasn't sent anything yet.
pub fn Cluster.new(amount: Money) -> Cluster { Cluster { saga: Saga(amount) } }

// The coordinator has no answer to wait for: the saga is new, or its timer ran out or was lost.
pub fn Cluster.remind(edit self) -> MessageId? {
  request = try @saga.reminder()
  @sent.push(:request(request))
  @sent.size - 1
}

pub fn Cluster.deliver(edit self, id: MessageId, outside: Outside) -> Turn {
  require id < @sent.size

  match @sent[id] {
    :request(request) => @serve(request, outside)
    :reply(reply) => Turn { action: none, sent: @hear(reply) }
  }
}

fn Cluster.serve(edit self, request: Request, outside: Outside) -> Turn {
  (action, reply): (Action?, Reply) = match request {
    :to_inspection(asked) => {
      done = @inspection.handle(asked, outside.condition)
      (done.map(what => Action.by_inspection(what)), :from_inspection(@inspection))
    }
    :to_stock(asked) => {
      done = @stock.handle(asked, outside.has_room)
      (done.map(what => Action.by_stock(what)), :from_stock(@stock))
    }
    :to_payment(asked) => {
      done = @payment.handle(asked, outside.card_accepts)
      (done.map(what => Action.by_payment(what)), :from_payment(@payment))
    }
  }

  if action is some(done) { @actions.push(done) }
  @sent.push(:reply(reply))
  Turn { action, sent: @sent.size - 1 }
}

fn Cluster.hear(edit self, reply: Reply) -> MessageId? {
  request = try @saga.handle(reply)
  @sent.push(:request(request))
  @sent.size - 1
}
