// The returns to simulate, and the facts about each that the nodes have to find out.
import random
import ./cluster { Action, Outside }
import ./inspection { Condition }
import ./payment { Money }

pub type Price = Money where it > 0, "has to be more than 0"

pub data Return {
  name: Text,
  amount: Price,
  condition: Condition = :fit,
  shelf_full: Bool = false,  // The shelf is full when the stock node first looks.
  declines: Size = 0,        // The card declines this many refunds, and then works.
}

// A full shelf and a declining card both recover. That's the worst case for a late request, which
// would then succeed if a node let it through.
pub fn Return.outside(self, so_far: [Action]) -> Outside {
  Outside {
    condition: @condition,
    has_room: not @shelf_full or so_far.has(:by_stock(:refused_item)),
    card_accepts: so_far.count(action => action == :by_payment(:card_declined)) >= @declines,
  }
}

// Makes up returns named r1, r2 and so on, with far more trouble than a real store would see.
pub fn generate(seed: Int, count: Size) -> List<Return> {
  var rng = random.new(seed), made = List<Return>()
  for number in 1..=count {
    made.push(Return {
      name: "r{number}",
      amount: Money.units(rng.between(1_00, 250_00)),
      condition: if rng.below(4) == 0 { :damaged } else { :fit },
      shelf_full: rng.below(8) == 0,
      declines: if rng.below(2) == 0 { 0 } else { rng.between(1, 3) },
    })
  }

  made
}
