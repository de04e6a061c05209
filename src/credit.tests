fn any_request() -> Request {
  each(Request.reserve(20.00), :reserve(45.00), :issue(20.00), :issue(45.00), :unreserve)
}

test "credit up to the limit is reserved once, issued once and never taken back" {
  var status = Status.unseen
  expect status.handle(:reserve(20.00), 20.00) == :reserved_credit(20.00)
  expect status.handle(:reserve(20.00), each(0.00, 20.00)) is none and status == :reserved(20.00)
  expect status.handle(:issue(20.00), each(0.00, 20.00)) == :issued_credit(20.00)
  expect status.handle(any_request(), 500.00) is none and status == :issued(20.00)
}

test "a reservation is raised but never lowered, and only what's reserved is issued" {
  var status = Status.reserved(20.00)
  expect status.handle(:issue(45.00), 45.00) is none
  expect status.handle(:reserve(45.00), 45.00) == :reserved_credit(45.00)
  expect status.handle(each(Request.reserve(20.00), :issue(20.00)), 45.00) is none
  expect status == :reserved(45.00)
}

test "a refusal stands, though the limit is raised" {
  var status = Status.unseen
  expect status.handle(:reserve(20.00), 19.99) == :over_limit(20.00)
  expect status.handle(each(Request.reserve(20.00), :issue(20.00)), 500.00) is none
  expect status == :refused(none)
}

test "a refusal leaves an earlier reservation to be freed" {
  var status = Status.reserved(20.00)
  expect status.handle(:reserve(45.00), 44.99) == :over_limit(45.00)
  expect status.handle(each(Request.reserve(20.00), :reserve(45.00), :issue(20.00)), 500.00) is none
  expect status.handle(:unreserve, 44.99) == :freed_credit(20.00)
}

test "nothing is reserved or issued after \"unreserve\", even if that came first" {
  (before, action): (Status, Action?) =
    each((:reserved(20.00), :freed_credit(20.00)), (:unseen, none), (:refused(none), none))
  var status = copy before
  expect status.handle(:unreserve, 500.00) == action
  expect status.handle(any_request(), 500.00) is none and status == :freed
}
