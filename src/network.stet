// What the simulated network does to each message. Time is counted in ticks.
import random { Rng }

pub type Tick = Int
pub type Percent = Int where 0 <= it <= 100

// A message usually takes from 1 to this many ticks, so even a healthy network reorders them.
pub const max_latency = 10

// A delayed message takes up to this long, which is time for its return to be retried or undone.
pub const max_delay = 600

// The chance that each message is lost, that one that isn't arrives twice, and that each copy is
// delayed.
pub data Faults { loss: Percent = 0, repeat: Percent = 0, delay: Percent = 0 }

pub fn is_delayed(travel_time: Tick) -> Bool { travel_time > max_latency }

// How long each copy of a message takes to arrive. A lost message has no copies.
pub fn Faults.travel_times(self, edit rng: Rng) -> List<Tick> {
  // Each fault never happens at a chance of 0, and always does at 100, whatever the others are.
  claim if @loss == 0 { not result.is_empty() }
  claim if @loss == 100 { result.is_empty() }
  claim result.size <= if @repeat == 0 { 1 } else { 2 }
  claim if @repeat == 100 { result.size != 1 }
  claim every time in result {
    1 <= time <= if @delay == 0 { 10 } else { 600 }
  }

  claim every time in result {
    if @delay == 100 { time > 10 }
  }

  var times = List<Tick>()
  if happens(@loss, edit rng) { return times }
  times.push(@travel_time(edit rng))
  if happens(@repeat, edit rng) { times.push(@travel_time(edit rng)) }
  times
}

fn Faults.travel_time(self, edit rng: Rng) -> Tick {
  if happens(@delay, edit rng) { return rng.between(max_latency + 1, max_delay) }
  rng.between(1, max_latency)
}

fn happens(chance: Percent, edit rng: Rng) -> Bool { rng.below(100) < chance }
