test "a repeated request gets the first finding" {
  first = each(Condition.all)
  var status = Status.unseen
  expect status.handle(:inspect, first) == :found(first)
  expect status.handle(:inspect, each(Condition.all)) is none
  expect status == :inspected(first)
}

test "an item is sent back once, and a late request changes nothing" {
  var status = Status.inspected(:fit)
  expect status.handle(:send_back, :fit) == :sent_item_back
  expect status.handle(each(Request.all), :fit) is none
  expect status == :sent_back
}
