// What the nodes say to each other. Only the coordinator asks, and each other node answers with
// what it has saved. The network's envelope says which return a message is about.
import ./credit
import ./inspection
import ./payment
import ./stock

pub type Node = coordinator | inspection | stock | payment | credit

pub type Request =
  | to_inspection(inspection.Request)
  | to_stock(stock.Request)
  | to_payment(payment.Request)
  | to_credit(credit.Request)

pub type Reply =
  | from_inspection(inspection.Status)
  | from_stock(stock.Status)
  | from_payment(payment.Status)
  | from_credit(credit.Status)

pub type Message = request(Request) | reply(Reply)

pub table Message.recipient(self) -> Node {
  :request(:to_inspection(_)) => :inspection
  :request(:to_stock(_))      => :stock
  :request(:to_payment(_))    => :payment
  :request(:to_credit(_))     => :credit
  :reply(_)                   => :coordinator
}

pub table Message.sender(self) -> Node {
  :request(_)                 => :coordinator
  :reply(:from_inspection(_)) => :inspection
  :reply(:from_stock(_))      => :stock
  :reply(:from_payment(_))    => :payment
  :reply(:from_credit(_))     => :credit
}
