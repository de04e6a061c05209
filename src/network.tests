test "a healthy network delivers each message once, and soon" (seed: u32) {
  var rng = random.new(seed)
  times = Faults {}.travel_times(edit rng)
  expect times.size == 1 and 1 <= times[0] <= 10
}

test "a fault with a chance of 100 always happens" (seed: u32) {
  var rng = random.new(seed)
  expect Faults { loss: 100, repeat: 100 }.travel_times(edit rng).is_empty()
  times = Faults { repeat: 100, delay: 100 }.travel_times(edit rng)
  expect times.size == 2 and times.all(time => is_delayed(time) and time <= 600)
}

test "about as many messages are lost as were asked for" {
  var rng = random.new(1), lost = 0
  for _ in 0..10_000 {
    if (Faults { loss: 30 }).travel_times(edit rng).is_empty() { lost += 1 }
  }

  expect 2_850 <= lost <= 3_150
}

test "repeats and delays each happen at their own chance" {
  var rng = random.new(1), times = List<Tick>()
  for _ in 0..10_000 {
    times.append(Faults { repeat: 25, delay: 60 }.travel_times(edit rng))
  }

  // That's 12,500 copies and 7,500 delays, give or take three standard deviations.
  expect 12_370 <= times.size <= 12_630
  expect 7_320 <= times.count(time => time > 10) <= 7_680
}
