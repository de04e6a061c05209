test "an item is shelved once and withdrawn once" {
  var status = Status.unseen
  expect status.handle(:restock, true) == :restocked
  expect status.handle(:restock, each(true, false)) is none and status == :shelved
  expect status.handle(:unstock, true) == :unstocked
  expect status.handle(each(Request.all), true) is none and status == :withdrawn
}

test "an item is held once and withdrawn once, and isn't shelved when room is made" {
  var status = Status.unseen
  expect status.handle(:restock, false) == :held_item
  expect status.handle(:restock, each(true, false)) is none and status == :held
  expect status.handle(:unstock, each(true, false)) == :released_item
  expect status.handle(each(Request.all), each(true, false)) is none and status == :withdrawn
}

test "a withdrawal that comes first keeps the item off the shelf and out of the back room" {
  var status = Status.unseen
  expect status.handle(:unstock, true) is none
  expect status.handle(:restock, each(true, false)) is none and status == :withdrawn
}
