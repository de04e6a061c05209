test "a full shelf and a declining card recover after they've been tried" {
  item = Return { name: "lamp", amount: 25.00, shelf_full: true, declines: 2 }
  declined = Action.by_payment(:card_declined)
  expect item.outside([declined])
    == Outside { condition: :fit, has_room: false, card_accepts: false }
  expect item.outside([:by_stock(:held_item), declined, declined])
    == Outside { condition: :fit, has_room: true, card_accepts: true }
}
