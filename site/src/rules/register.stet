// Everything that the clerk has recorded, and the changes that can be made to it.
import json { Json }
import unicode
import ./molds { Condition, Mold, MoldId }
import ./orders { Order, OrderId, Shipment }
import ./parts { Count, max_count, Item, Part, PartId, Tally }
import ./plans { Plan }
import ./toys { Toy, ToyId }

pub type Register {
  pub readonly parts: Map<PartId, Part> = Map(),
  pub readonly stock: Tally = Map(),
  pub readonly molds: Map<MoldId, Mold> = Map(),
  pub readonly toys: Map<ToyId, Toy> = Map(),
  pub readonly orders: Map<OrderId, Order> = Map(),
  pub readonly shipments: List<Shipment> = [],
  pub readonly next_id: Int = 1,
}
  // Each record is filed under its own id, and a new record's id is never one that's in use.
  claim every id, part in @parts { part.id == id and Int(id) < @next_id }
  claim every id, mold in @molds { mold.id == id and Int(id) < @next_id }
  claim every id, toy in @toys { toy.id == id and Int(id) < @next_id }
  claim every id, order in @orders { order.id == id and Int(id) < @next_id }

  // Nothing refers to a part or a toy that isn't in the register.
  claim every item, count in @stock { @parts.has(item.part) and count <= max_count }
  claim every _, mold in @molds {
    every cavity in mold.cavities { @parts.has(cavity.part) }
  }
  claim every _, toy in @toys {
    every item, _ in toy.recipe { @parts.has(item.part) }
  }
  claim every _, order in @orders {
    every id, _ in order.quantities { @toys.has(id) }
  }

pub Register is Json

// `outdated` means that the change was asked for on the strength of something that has since
// changed.
pub type Refusal = name_taken(Text) | in_use(by: Text) | outdated | too_many

pub fn Register.new() -> Register { Register {} }

pub fn Register.plan_for(self, order: Order) -> Plan {
  plans.plan(@molds.values(), @stock, order.needs(@toys))
}

fn is_same_name(one: Str, other: Str) -> Bool { unicode.name_key(one) == unicode.name_key(other) }

pub fn Register.part_named(self, name: Str) -> Part? {
  @parts.values().first_where(part => is_same_name(part.name, name))
}

pub fn Register.save_part(edit self, part: Part) {
  if @parts.any((id, other) => id != part.id and is_same_name(other.name, part.name)) {
    fail Refusal.name_taken(part.name)
  }

  @next_id = max(@next_id, Int(part.id) + 1)
  @parts[part.id] = part
}

pub fn Register.set_stock(edit self, item: Item, count: Count) {
  if not @parts.has(item.part) { fail Refusal.outdated }
  if count == 0 { @stock.swap_remove(item) } else { @stock[item] = count }
}

// A part's stock goes with it.
pub fn Register.remove_part(edit self, id: PartId) {
  for _, mold in @molds {
    if mold.cavities.any(cavity => cavity.part == id) { fail Refusal.in_use(mold.name) }
  }

  for _, toy in @toys {
    if toy.recipe.any((item, _) => item.part == id) { fail Refusal.in_use(toy.name) }
  }

  @stock.retain((item, _) => item.part != id)
  @parts.retain((other, _) => other != id)
}

pub fn Register.save_mold(edit self, mold: Mold) {
  if not mold.cavities.all(cavity => @parts.has(cavity.part)) { fail Refusal.outdated }
  if @molds.any((id, other) => id != mold.id and is_same_name(other.name, mold.name)) {
    fail Refusal.name_taken(mold.name)
  }

  @next_id = max(@next_id, Int(mold.id) + 1)
  @molds[mold.id] = mold
}

pub fn Register.set_condition(edit self, id: MoldId, cavity: Size, condition: Condition) {
  mold = @molds.get(id) else fail Refusal.outdated
  if cavity >= mold.cavities.size { fail Refusal.outdated }
  @molds[id].cavities[cavity].condition = condition
}

pub fn Register.remove_mold(edit self, id: MoldId) { @molds.retain((other, _) => other != id) }

pub fn Register.save_toy(edit self, toy: Toy) {
  if not toy.recipe.all((item, _) => @parts.has(item.part)) { fail Refusal.outdated }
  if @toys.any((id, other) => id != toy.id and is_same_name(other.name, toy.name)) {
    fail Refusal.name_taken(toy.name)
  }

  @next_id = max(@next_id, Int(toy.id) + 1)
  @toys[toy.id] = toy
}

pub fn Register.remove_toy(edit self, id: ToyId) {
  for _, order in @orders {
    if order.quantities.has(id) { fail Refusal.in_use(order.name) }
  }

  @toys.retain((other, _) => other != id)
}

// Orders may share a name, since one shop can order twice.
pub fn Register.save_order(edit self, order: Order) {
  if not order.quantities.all((id, _) => @toys.has(id)) { fail Refusal.outdated }
  @next_id = max(@next_id, Int(order.id) + 1)
  @orders[order.id] = order
}

pub fn Register.remove_order(edit self, id: OrderId) { @orders.retain((other, _) => other != id) }
