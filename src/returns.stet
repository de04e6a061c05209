// The returns to simulate, and the facts about each that the nodes have to find out.
import csv
import ./cluster { Action, Outside }
import ./inspection { Condition }
import ./names { Name }
import ./payment { Money }

pub type Price = Money where it > 0, "has to be more than 0"
pub type Credit = Money where it >= 0, "can't be less than 0"
pub type Wait = Int where 1 <= it <= 4_294_967_295, "has to be from 1 to 4294967295, or empty"

pub data Return {
  name: Name,
  amount: Price,
  condition: Condition = :fit,
  shelf_full: Bool = false,    // The shelf is full when the stock node first looks.
  declines: Size = 0,          // The card declines this many refunds, and then works.
  gift: Credit = 0,            // The part of the amount that was paid by gift card.
  takes_credit: Bool = false,  // The shopper accepts credit for a dead card.
  credit_limit: Credit = 0,    // The most credit that the shopper's account can take.
  cancel_after: Wait? = none,  // The shopper cancels this many ticks after the return is opened.
} where gift <= amount, "gift can't be more than amount"

Return is csv.Csv

pub fn Return.may_use_credit(self) -> Bool { @gift > 0 or @takes_credit }

// A full shelf and a declining card both recover. That's the worst case for a late request, which
// would then succeed if a node let it through.
pub fn Return.outside(self, so_far: [Action]) -> Outside {
  Outside {
    condition: @condition,
    has_room: not @shelf_full or so_far.has(:by_stock(:held_item)),
    card_accepts: so_far.count(action => action == :by_payment(:card_declined)) >= @declines,
    credit_limit: @credit_limit,
  }
}
