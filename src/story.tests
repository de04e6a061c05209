import ./credit

const refund = Message.request(:to_payment(:refund(2, 25.00)))

fn told(step: Step) -> Text {
  line(100, :of_return(0, step), [Return { name: "lamp", amount: 25.00 }])
}

test "a line says what the network did with a message" {
  start = `   100  lamp      coordinator sends "refund #2 of 25.00"`
  expect told(:sent(refund, [10])) == "{start}\n"
  expect told(:sent(refund, [])) == "{start} (lost)\n"
  expect told(:sent(refund, [3, 400])) == "{start} (repeated, delayed until 500)\n"
}

test "a line says what a node did about a message" {
  expect told(:delivered(refund, :by_payment(:paid_out(25.00))))
    == "   100  lamp      payment gets \"refund #2 of 25.00\" and PAYS 25.00\n"
  expect told(:delivered(refund, none)).ends_with("and REFUSES it: that attempt is closed\n")
}

test "a line says what the credit node did" {
  (request, action, words): (credit.Request, credit.Action, Str) = each(
    (:reserve(20.00), :reserved_credit(20.00), `"reserve 20.00" and reserves it`),
    (:reserve(45.00), :over_limit(45.00), `"reserve 45.00" and finds it over the limit`),
    (:issue(20.00), :issued_credit(20.00), `"issue 20.00" and ISSUES 20.00`),
    (:unreserve, :freed_credit(20.00), `"unreserve" and frees 20.00`),
  )
  expect told(:delivered(:request(:to_credit(request)), :by_credit(action)))
    == "   100  lamp      credit gets {words}\n"
}
