test "a refund is paid once, under whatever number it's asked for again" {
  var status = Status {}
  expect status.handle(:refund(1, 25.00), true) == :paid_out(25.00)
  attempt = each(1, 2)
  expect status.handle(each(Request.refund(attempt, 25.00), :resolve(attempt)), true) is none
  expect status == Status { attempt: 1, outcome: :paid }
}

test "asking about an attempt that hasn't arrived voids it" {
  var status = Status {}
  expect status.handle(:resolve(1), true) == :voided_attempt
  expect status.handle(:refund(1, 25.00), true) is none
  expect status == Status { attempt: 1, outcome: :voided }
  expect status.handle(:refund(2, 25.00), true) == :paid_out(25.00)
}

test "a declined attempt stays declined when the card works again" {
  var status = Status {}
  expect status.handle(:refund(1, 25.00), false) == :card_declined
  expect status.handle(each(Request.refund(1, 25.00), :resolve(1)), true) is none
  expect status == Status { attempt: 1, outcome: :declined }
}

test "deciding an attempt closes the earlier ones" {
  var status = Status {}
  expect status.handle(:refund(3, 25.00), false) == :card_declined
  expect status.handle(:refund(each(1, 2), 25.00), true) is none
}
