// Everything that the clerk has recorded. Only this module can change it, so the changes are in its
// parts.
part register/open_orders, register/planning, register/records, register/sameness
part register/shipping, register/shipping_rules

import json { Json }
import time
import ./cavity_edits { CavityEdit }
import ./ledger { is_row_for }
import ./molds {
  Cavity, Condition, Life, Mold, MoldId, Run, are_among, are_alike_at_the_press, at_each_press,
  is_worn_by, output, presses_on,
}
import ./orders { Order, OrderId, Quantity, Shipment, ordered }
import ./parts {
  Count, Item, Name, Part, PartId, Tally, count_in, is_same_name, is_taken, max_count,
}
import ./plans { Plan }
import ./toys { Toy, ToyId }

// The orders are a queue, in the sequence that their map has. `==` doesn't see that sequence.
pub type Register {
  pub readonly parts: Map<PartId, Part> = Map(),
  pub readonly stock: Tally = Map(),
  pub readonly molds: Map<MoldId, Mold> = Map(),
  pub readonly toys: Map<ToyId, Toy> = Map(),
  pub readonly orders: Map<OrderId, Order> = Map(),
  pub readonly shipments: List<Shipment> = [],
  pub readonly next_id: Int = 1,
}
  // Each record is filed under its own id, and a new record's id is never one that's in use.
  claim every id, part in @parts { part.id == id and Int(id) < @next_id }
  claim every id, mold in @molds { mold.id == id and Int(id) < @next_id }
  claim every id, toy in @toys { toy.id == id and Int(id) < @next_id }
  claim every id, order in @orders { order.id == id and Int(id) < @next_id }

  // Nothing refers to a part or a toy that isn't in the register.
  claim every item, count in @stock { @parts.has(item.part) and count <= max_count }
  claim every _, mold in @molds {
    every cavity in mold.cavities { @parts.has(cavity.part) }
  }
  claim every _, toy in @toys {
    every item, _ in toy.recipe { @parts.has(item.part) }
  }
  claim every _, order in @orders {
    every id, _ in order.quantities { @toys.has(id) }
  }

  claim every _, mold in @molds { mold.presses_done <= max_count }

pub Register is Json

// Why a change wasn't made.
pub type Refusal =
  | name_taken(Text)
  | in_use(by: Text)  // Another record, with this name, refers to the one that was to be removed.
  | outdated  // It was asked for on the strength of something that has since changed.
  | too_many  // A count would pass the largest that the register keeps.
  | order_closed  // The order of a rush has been shipped or removed.
  | order_changed  // The order of a rush isn't as the clerk saw it.
  | order_impossible  // The order of a rush has become impossible in its place.
  | runs_changed  // The runs of a rush aren't those that the clerk saw.
  | not_yet_made(Tally)  // A rush lacks these parts, which the orders ahead were to make.

pub fn Register.new() -> Register { Register {} }

pub fn Register.plugged_count(self) -> Int {
  @molds.values().sum(mold => mold.plugged_cavities().size)
}

// Goes on from the ids that another version of the register has used, so that none is given twice.
pub fn Register.skip_ids_of(edit self, other: Register) {
  claim @next_id >= old @next_id and @next_id >= other.next_id
  claim identical(self, Register { ..old self, next_id: @next_id })

  @next_id = max(@next_id, other.next_id)
}

// No other entry has been added, changed or removed.
spec fn differs_only_at<K: Key, V: Equal>(id: K, before: Map<K, V>, after: Map<K, V>) -> Bool {
  every other: K { other == id or after.get(other) == before.get(other) }
}
