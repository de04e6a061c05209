test "an item is shelved once and withdrawn once" {
  var status = Status.unseen
  expect status.handle(:restock, true) == :restocked
  expect status.handle(:restock, each(true, false)) is none and status == :shelved
  expect status.handle(:unstock, true) == :unstocked
  expect status.handle(each(Request.all), true) is none and status == :withdrawn
}

test "a refusal stands after room is made" {
  var status = Status.unseen
  expect status.handle(:restock, false) == :refused_item
  expect status.handle(:restock, true) is none and status == :no_room
}

test "a withdrawal that comes first keeps the item off the shelf" {
  var status = Status.unseen
  expect status.handle(:unstock, true) is none
  expect status.handle(:restock, true) is none and status == :withdrawn
}
