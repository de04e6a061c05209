test "a full shelf and a declining card recover after they've refused" {
  item = Return { name: "lamp", amount: 25.00, shelf_full: true, declines: 2 }
  declined = Action.by_payment(:card_declined)
  expect item.outside([declined])
    == Outside { condition: :fit, has_room: false, card_accepts: false }
  expect item.outside([:by_stock(:refused_item), declined, declined])
    == Outside { condition: :fit, has_room: true, card_accepts: true }
}

test "made-up returns follow the seed, and have every kind of trouble" {
  made = generate(1, 100)
  expect made.size == 100 and made == generate(1, 100) and made != generate(2, 100)
  expect made.any(item => item.condition == :damaged) and made.any(item => item.shelf_full)
  for declines in 0..=3 { expect made.any(item => item.declines == declines) }
}

test "a file's rows are returns" {
  expect parse("name,amount,condition,shelf_full,declines\nlamp,25.5,damaged,true,2\n")
    == [Return { name: "lamp", amount: 25.50, condition: :damaged, shelf_full: true, declines: 2 }]
}

test "a row that makes no sense is refused" {
  row = each(
    "lamp,0,fit,false,0",
    "lamp,-1,fit,false,0",
    "lamp,1.005,fit,false,0",
    "lamp,1,shiny,false,0",
    "lamp,1,fit,false,-1",
    " ,1,fit,false,0",
    "a\u{1b}b,1,fit,false,0",
    "lamp,1,fit,false,0\nlamp,2,fit,false,0",
  )
  expect parse("name,amount,condition,shelf_full,declines\n{row}\n") fails _
}

test "a return that's listed again with a space after its name is refused" {
  expect parse(
    "name,amount,condition,shelf_full,declines\nlamp,1,fit,false,0\nlamp ,1,fit,false,0"
  ) fails _
}
