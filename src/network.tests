test "a healthy network delivers each message once, and soon" (seed: u32) {
  var rng = random.new(seed)
  times = Faults {}.travel_times(edit rng)
  expect times.size == 1 and 1 <= times[0] <= 10
}

test "a fault with a chance of 100 always happens" (seed: u32) {
  var rng = random.new(seed)
  expect Faults { loss: 100, repeat: 100 }.travel_times(edit rng).is_empty()
  times = Faults { repeat: 100, delay: 100 }.travel_times(edit rng)
  expect times.size == 2 and times.all(time => is_delayed(time) and time <= 600)
}

test "about as many messages are lost as were asked for" {
  var rng = random.new(1), lost = 0
  for _ in 0..10_000 {
    if (Faults { loss: 30 }).travel_times(edit rng).is_empty() { lost += 1 }
  }

  expect 2_850 <= lost <= 3_150
}
