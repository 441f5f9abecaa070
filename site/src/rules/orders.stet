// Orders for toys, and the parts that they need.
import json { Json }
import time
import ./parts { Item, Name, Tally, count_in }
import ./toys { Toy, ToyId }

pub const max_quantity = 1_000_000

pub type OrderId = distinct Int
pub type Quantity = Int where 1 <= it <= max_quantity, "Enter a whole number from 1 to 1,000,000."

pub data Order { key id: OrderId, name: Name, quantities: Map<ToyId, Quantity> }
  where quantities.size > 0

// What's remembered of an order once it has gone.
pub data Shipment { name: Name, day: time.Date, toys: Int, presses: Int }

pub OrderId is Json
pub Order is Json
pub Shipment is Json

pub fn Order.toy_count(self) -> Int { @quantities.values().sum() }

// How many of one item go into all of an order's toys.
pub spec fn ordered(order: Order, all_toys: Map<ToyId, Toy>, item: Item) -> Int {
  order.quantities.entry_list()
    .sum(line => line.value * (all_toys.get(line.key)?.takes(item) else 0))
}

pub fn Order.needs(self, all_toys: Map<ToyId, Toy>) -> Tally {
  require @quantities.all((id, _) => all_toys.has(id))
  claim every item: Item { count_in(result, item) == ordered(self, all_toys, item) }

  var needs = Tally()
  for id, quantity in @quantities { all_toys[id].add_needs(quantity, edit needs) }
  needs
}
