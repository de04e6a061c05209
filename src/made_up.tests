test "made-up returns follow the seed, and have every kind of trouble" {
  made = generate(1, 100)
  expect made.size == 100 and made == generate(1, 100) and made != generate(2, 100)
  expect made.any(item => item.condition == :damaged) and made.any(item => item.shelf_full)
  for declines in 0..=3 { expect made.any(item => item.declines == declines) }
}

test "made-up returns aren't cancelled" (seed: Int) {
  expect generate(seed, 20).all(item => item.cancel_after is none)
}
