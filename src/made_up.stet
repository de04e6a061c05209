// The returns for a run that's given no file.
import random
import ./payment { Money }
import ./returns { Return }

// Makes up returns named r1, r2 and so on, with far more trouble than a real store would see.
pub fn generate(seed: Int, count: Size) -> List<Return> {
  claim result.size == count

  var rng = random.new(seed), credit_rng = random.stream(seed, 2), made = List<Return>()
  for number in 1..=count {
    cents = rng.between(1_00, 250_00)
    made.push(Return {
      name: "r{number}",
      amount: Money.units(cents),
      condition: if rng.below(4) == 0 { :damaged } else { :fit },
      shelf_full: rng.below(8) == 0,
      declines: if rng.below(2) == 0 { 0 } else { rng.between(1, 3) },
      gift: Money.units(match credit_rng.below(8) {
        0 => cents
        1..=3 => credit_rng.between(1, cents - 1)
        else => 0
      }),
      takes_credit: credit_rng.below(2) == 0,
      credit_limit: if credit_rng.below(4) == 0 {
        Money.units(credit_rng.between(0, cents))
      } else {
        500.00
      },
    })
  }

  made
}
