// Everything that the clerk has recorded, and the changes that can be made to it.
import json { Json }
import time
import ./ledger { is_row_for }
import ./molds {
  Cavity, Condition, Life, Mold, MoldId, Run, are_among, are_cut_alike, at_each_press, is_worn_by,
  output,
}
import ./orders { Order, OrderId, Quantity, Shipment, ordered }
import ./parts { Count, max_count, Item, Name, Part, PartId, Tally, count_in, is_same_name }
import ./plans { Plan }
import ./recuts { Recut }
import ./toys { Toy, ToyId }

// The orders are a queue, in the sequence that their map has. `==` doesn't see that sequence.
pub type Register {
  pub readonly parts: Map<PartId, Part> = Map(),
  pub readonly stock: Tally = Map(),
  pub readonly molds: Map<MoldId, Mold> = Map(),
  pub readonly toys: Map<ToyId, Toy> = Map(),
  pub readonly orders: Map<OrderId, Order> = Map(),
  pub readonly shipments: List<Shipment> = [],
  pub readonly next_id: Int = 1,
}
  // Each record is filed under its own id, and a new record's id is never one that's in use.
  claim every id, part in @parts { part.id == id and Int(id) < @next_id }
  claim every id, mold in @molds { mold.id == id and Int(id) < @next_id }
  claim every id, toy in @toys { toy.id == id and Int(id) < @next_id }
  claim every id, order in @orders { order.id == id and Int(id) < @next_id }

  // Nothing refers to a part or a toy that isn't in the register.
  claim every item, count in @stock { @parts.has(item.part) and count <= max_count }
  claim every _, mold in @molds {
    every cavity in mold.cavities { @parts.has(cavity.part) }
  }
  claim every _, toy in @toys {
    every item, _ in toy.recipe { @parts.has(item.part) }
  }
  claim every _, order in @orders {
    every id, _ in order.quantities { @toys.has(id) }
  }

  claim every _, mold in @molds { mold.presses_done <= max_count }

pub Register is Json

// `outdated` means that the change was asked for on the strength of something that has since
// changed. The cases after `too_many` are for an order that's shipped out of its turn.
pub type Refusal =
  | name_taken(Text)
  | in_use(by: Text)
  | outdated
  | too_many
  | order_closed
  | order_changed
  | order_impossible
  | runs_changed
  | not_yet_made(Tally)

pub fn Register.new() -> Register { Register {} }

// Goes on from the ids that another version of the register has used, so that none is given twice.
pub fn Register.skip_ids_of(edit self, other: Register) {
  claim @next_id >= old @next_id and @next_id >= other.next_id
  claim identical(self, Register { ..old self, next_id: @next_id })

  @next_id = max(@next_id, other.next_id)
}

// Whether they hold the same for the clerk. Unlike `==`, it minds the sequence of the records and
// of a toy's parts, but not which numbers have been given out, or a count that's kept at 0.
pub fn Register.looks_like(self, other: Register) -> Bool {
  // A change that this passes over isn't saved, so it mustn't miss a count or a record.
  claim if result {
    every item: Item { count_in(@stock, item) == count_in(other.stock, item) }
  }

  claim if result {
    Register { ..self, stock: other.stock, molds: other.molds, next_id: other.next_id } == other
  }

  @parts.values() == other.parts.values()
    and (@stock.keys() + other.stock.keys()).all(
      item => count_in(@stock, item) == count_in(other.stock, item)
    )
    and @molds.map((_, mold) => Mold { ..mold, cut: 0 })
      == other.molds.map((_, mold) => Mold { ..mold, cut: 0 })
    and @toys.map((_, toy) => (toy, toy.recipe.keys()))
      == other.toys.map((_, toy) => (toy, toy.recipe.keys()))
    and @orders.values() == other.orders.values()
    and @shipments == other.shipments
}

// No other entry has been added, changed or removed.
spec fn differs_only_at<K: Key, V: Equal>(id: K, before: Map<K, V>, after: Map<K, V>) -> Bool {
  every other: K { other == id or after.get(other) == before.get(other) }
}

// A part of its toys has neither enough stock nor a working cavity.
pub spec fn is_impossible_in(book: Register, order: Order) -> Bool {
  any item: Item {
    count_in(book.stock, item) < ordered(order, book.toys, item)
      and not plans.has_working_cavity(book.molds.values(), item.part)
  }
}

pub fn Register.plan_for(self, order: Order) -> Plan {
  claim result.is_impossible() == is_impossible_in(self, order)

  // Otherwise the stock and the runs have every part of every toy.
  claim result.is_impossible() or every item: Item {
    count_in(@stock, item) + output(result.runs, item) >= ordered(order, @toys, item)
  }

  // Every part that the runs make or the order needs has a row, with the right figures.
  claim every item: Item {
    is_row_for(
      result.ledger.get(item),
      count_in(@stock, item),
      output(result.runs, item),
      ordered(order, @toys, item),
    )
  }

  // With one press fewer in any run, a part that it makes would fall short.
  claim every run in result.runs {
    run.presses > 0 and any item: Item {
      at_each_press(run, item) > 0
        and count_in(@stock, item) + output(result.runs, item) - at_each_press(run, item)
          < ordered(order, @toys, item)
    }
  }

  // Its runs are of the register's molds as they are now, so `ship` takes them.
  claim are_current(result.runs, @molds)

  // It passes on whether the search was cut short.
  claim last plans.plan returned planned and result.is_fewest == planned.is_fewest

  plans.plan(@molds.values(), @stock, order.needs(@toys))
}

// The first possible order. Those ahead of it take nothing, so it's planned on today's stock.
pub fn Register.next_to_ship(self) -> Order? {
  claim if result is some(next) {
    @orders.get(next.id) is some(known) and identical(known, next)
  }

  claim result == @orders.values().first_where(order => not is_impossible_in(self, order))

  @orders.values().first_where(order => @can_supply(order))
}

// This takes no search, so it's quick in any studio.
fn Register.can_supply(self, order: Order) -> Bool {
  claim result == not is_impossible_in(self, order)

  plans.is_within_reach(@molds.values(), @stock, order.needs(@toys))
}

// An older register may have twins, so a record can always keep exactly the name that it has.
fn is_taken<K: Key, R>(name: Name, id: K, records: Map<K, R>, name_of: fn(R) -> Name) -> Bool {
  if records.get(id) is some(own) and name_of(own) == name { return false }
  records.any((other, record) => other != id and is_same_name(name_of(record), name))
}

pub fn Register.part_named(self, name: Str) -> Part? {
  @parts.values().first_where(part => is_same_name(part.name, name))
}

pub fn Register.save_part(edit self, part: Part) {
  claim if fails { identical(self, old self) } else { @parts.get(part.id) == part }
  claim identical(self, Register { ..old self, parts: @parts, next_id: @next_id })
  claim differs_only_at(part.id, old @parts, @parts)

  if is_taken(part.name, part.id, @parts, other => other.name) {
    fail Refusal.name_taken(part.name)
  }

  @next_id = max(@next_id, Int(part.id) + 1)
  @parts[part.id] = part
}

pub fn Register.set_stock(edit self, item: Item, count: Count) {
  claim succeeds == @parts.has(item.part)
  claim if fails { identical(self, old self) } else { count_in(@stock, item) == count }
  claim identical(self, Register { ..old self, stock: @stock })
  claim differs_only_at(item, old @stock, @stock)

  if not @parts.has(item.part) { fail Refusal.outdated }
  if count == 0 { @stock.swap_remove(item) } else { @stock[item] = count }
}

// A part's stock goes with it.
pub fn Register.remove_part(edit self, id: PartId) {
  claim if fails { identical(self, old self) } else { not @parts.has(id) }
  claim identical(self, Register { ..old self, parts: @parts, stock: @stock })
  claim differs_only_at(id, old @parts, @parts)
  claim every item: Item {
    item.part == id or @stock.get(item) == (old @stock).get(item)
  }

  for _, mold in @molds {
    if mold.has_cavity_for(id) { fail Refusal.in_use(mold.name) }
  }

  for _, toy in @toys {
    if toy.recipe.any((item, _) => item.part == id) { fail Refusal.in_use(toy.name) }
  }

  @stock.retain((item, _) => item.part != id)
  @parts.retain((other, _) => other != id)
}

pub fn Register.save_mold(edit self, mold: Mold) {
  claim if fails { identical(self, old self) } else { @molds.get(mold.id) == mold }
  claim identical(self, Register { ..old self, molds: @molds, next_id: @next_id })
  claim differs_only_at(mold.id, old @molds, @molds)

  if not mold.cavities.all(cavity => @parts.has(cavity.part)) { fail Refusal.outdated }
  if mold.presses_done > max_count { fail Refusal.too_many }
  if is_taken(mold.name, mold.id, @molds, other => other.name) {
    fail Refusal.name_taken(mold.name)
  }

  @next_id = max(@next_id, Int(mold.id) + 1)
  @molds[mold.id] = mold
}

// All that the clerk types of a mold.
pub data MoldDetails { name: Name, life: Life, presses_done: Count }

// Saves a mold's form, for a new mold or a known one.
pub fn Register.revise_mold(edit self, id: MoldId, details: MoldDetails, recut: Recut) {
  claim if fails { identical(self, old self) }
  claim identical(self, Register { ..old self, molds: @molds, next_id: @next_id })
  claim differs_only_at(id, old @molds, @molds)

  // It doesn't guess which cavities were meant, if they've been changed meanwhile.
  claim if succeeds { recut.fits((old @molds).get(id)) }

  // No cavity that's kept is plugged or repaired, or loses its note, and those that are added work.
  claim if succeeds {
    now = @molds[id].cavities
    now.size == recut.kept.size + recut.added.size
      and (every at, from in recut.kept { now[at] == (old @molds)[id].cavities[from] })
      and every at, part in recut.added {
        now[recut.kept.size + at] == Cavity { part, condition: :working }
      }
  }

  was = copy @molds.get(id)
  if not recut.fits(was) { fail Refusal.outdated }
  cavities = recut.cavities_for(was)

  // A cut is numbered like a record, so that no number comes twice, even after an Undo.
  cut = if was is some(known) and known.cavities == cavities { known.cut } else { @next_id }
  @save_mold(Mold {
    id,
    name: details.name,
    cavities,
    life: details.life,
    presses_done: details.presses_done,
    cut,
  })

  @next_id = max(@next_id, cut + 1)
}

pub fn Register.set_condition(edit self, id: MoldId, cavity: Size, condition: Condition) {
  claim succeeds == ((old @molds).get(id) is some(was) and cavity < was.cavities.size)
  claim if fails { identical(self, old self) }
  claim identical(self, Register { ..old self, molds: @molds })
  claim differs_only_at(id, old @molds, @molds)

  // That cavity gets the condition, and the rest of its mold stays as it was.
  claim if succeeds {
    (was, now) = ((old @molds)[id], @molds[id])
    now == Mold { ..was, cavities: now.cavities }
      and now.cavities.size == was.cavities.size
      and every at, each in now.cavities {
        each
          == if at == cavity { Cavity { ..was.cavities[at], condition } } else { was.cavities[at] }
      }
  }

  mold = @molds.get(id) else fail Refusal.outdated
  if cavity >= mold.cavities.size { fail Refusal.outdated }
  @molds[id].cavities[cavity].condition = condition
}

pub fn Register.without_damage_notes(self) -> Register {
  var plain = copy self
  for id, mold in @molds {
    for at in mold.plugged_cavities() {
      plain.set_condition(id, at, :plugged("")) catch _ { panic("a plugged cavity has gone") }
    }
  }

  plain
}

pub fn Register.remove_mold(edit self, id: MoldId) {
  claim not @molds.has(id) and differs_only_at(id, old @molds, @molds)
  claim identical(self, Register { ..old self, molds: @molds })

  @molds.retain((other, _) => other != id)
}

pub fn Register.save_toy(edit self, toy: Toy) {
  claim if fails { identical(self, old self) } else { @toys.get(toy.id) == toy }
  claim identical(self, Register { ..old self, toys: @toys, next_id: @next_id })
  claim differs_only_at(toy.id, old @toys, @toys)

  if not toy.recipe.all((item, _) => @parts.has(item.part)) { fail Refusal.outdated }
  if is_taken(toy.name, toy.id, @toys, other => other.name) { fail Refusal.name_taken(toy.name) }

  @next_id = max(@next_id, Int(toy.id) + 1)
  @toys[toy.id] = toy
}

pub fn Register.remove_toy(edit self, id: ToyId) {
  claim if fails { identical(self, old self) } else { not @toys.has(id) }
  claim identical(self, Register { ..old self, toys: @toys })
  claim differs_only_at(id, old @toys, @toys)

  for _, order in @orders {
    if order.quantities.has(id) { fail Refusal.in_use(order.name) }
  }

  @toys.retain((other, _) => other != id)
}

// Orders may share a name, since one shop can order twice.
pub fn Register.save_order(edit self, order: Order) {
  claim if fails { identical(self, old self) } else { @orders.get(order.id) == order }
  claim identical(self, Register { ..old self, orders: @orders, next_id: @next_id })
  claim differs_only_at(order.id, old @orders, @orders)

  // A new order goes last, and an edited one keeps its place.
  claim if succeeds {
    was = (old @orders).keys()
    if (old @orders).has(order.id) {
      @orders.keys() == was
    } else {
      @orders.keys() == was + [order.id]
    }
  }

  if not order.quantities.all((id, _) => @toys.has(id)) { fail Refusal.outdated }
  @next_id = max(@next_id, Int(order.id) + 1)
  @orders[order.id] = order
}

pub fn Register.set_quantity(edit self, id: OrderId, toy: ToyId, quantity: Quantity) {
  claim succeeds == ((old @orders).has(id) and @toys.has(toy))
  claim if fails { identical(self, old self) }
  claim identical(self, Register { ..old self, orders: @orders })
  claim differs_only_at(id, old @orders, @orders) and @orders.keys() == (old @orders).keys()
  claim if succeeds {
    (was, now) = ((old @orders)[id], @orders[id])
    now.name == was.name
      and now.quantities.get(toy) == quantity
      and differs_only_at(toy, was.quantities, now.quantities)
  }

  if not (@orders.has(id) and @toys.has(toy)) { fail Refusal.outdated }
  @orders[id].quantities[toy] = quantity
}

// Places count from 1.
pub fn Register.place_of(self, id: OrderId) -> Int? { @orders.position(id).map(at => at + 1) }

pub fn Register.move_order(edit self, id: OrderId, place: Int) {
  claim succeeds == ((old @orders).has(id) and 1 <= place <= (old @orders).size)
  claim if fails { identical(self, old self) } else { @orders.keys()[place - 1] == id }
  claim identical(self, Register { ..old self, orders: @orders })

  // No order is changed or lost, and the others keep their sequence.
  claim every other: OrderId { @orders.get(other) == (old @orders).get(other) }
  claim if succeeds and (old @orders).position(id) is some(from) {
    (was, now) = ((old @orders).keys(), @orders.keys())
    now[..place - 1] + now[place..] == was[..from] + was[from + 1..]
  }

  from = @orders.position(id) else fail Refusal.outdated
  if not (1 <= place <= @orders.size) { fail Refusal.outdated }
  var ids = @orders.keys()
  ids.insert(place - 1, ids.remove(from))

  prove every other: OrderId { ids.has(other) == @orders.has(other) }
  @orders = Map.of(ids, each => (each, @orders[each]))
  prove identical(@orders.keys(), ids)
}

pub fn Register.remove_order(edit self, id: OrderId) {
  claim not @orders.has(id) and differs_only_at(id, old @orders, @orders)
  claim @orders.keys() == (old @orders).keys().filter(other => other != id)
  claim identical(self, Register { ..old self, orders: @orders })

  @orders.retain((other, _) => other != id)
}

// Records runs whose parts all go into stock.
pub fn Register.record_runs(edit self, runs: [Run]) {
  claim succeeds
    == (are_current(runs, old @molds)
      and can_count_wear(runs, old @molds)
      and every item: Item { count_in(old @stock, item) + output(runs, item) <= max_count })

  claim if fails { identical(self, old self) }
  claim if succeeds {
    every item: Item {
      count_in(@stock, item) == count_in(old @stock, item) + output(runs, item)
    }
  }

  claim if succeeds { is_worn_by(runs, old @molds, @molds) }
  claim gains_only_what_can_be_molded(runs, old self, self)
  claim identical(self, Register { ..old self, stock: @stock, molds: @molds })

  @produce(runs, Tally())
}

// Records the runs, builds the order's toys and sends them off. The surplus becomes the new stock.
// The orders behind were planned on what this one's plan leaves, so no other runs will do.
pub fn Register.ship(edit self, order: Order, runs: [Run], day: time.Date) {
  claim succeeds
    == ((old self).next_to_ship() == order
      and runs == (old self).plan_for(order).runs
      and can_count_wear(runs, old @molds)
      and every item: Item {
        0
          <= count_in(old @stock, item) + output(runs, item) - ordered(order, @toys, item)
          <= max_count
      })

  claim if fails { identical(self, old self) }

  // No part appears from nowhere or goes missing, so an order can't leave with too few.
  claim if succeeds {
    every item: Item {
      count_in(old @stock, item) + output(runs, item)
        == ordered(order, @toys, item) + count_in(@stock, item)
    }
  }

  claim if succeeds { is_worn_by(runs, old @molds, @molds) }
  claim gains_only_what_can_be_molded(runs, old self, self)

  // An order that's impossible stays so, and goes on taking nothing from those behind it.
  claim every other: Order {
    if is_impossible_in(old self, other) { is_impossible_in(self, other) }
  }

  // It leaves the very supplies that ./queue planned the next order on.
  claim if succeeds {
    plan = (old self).plan_for(order)
    identical(@stock, ledger.restocked(old @stock, plan.ledger))
      and identical(@molds, molds.worn(old @molds, plan.runs))
  }

  // What's shipped is the order as the register has it. It can't be shipped twice, and the other
  // orders stay open.
  claim if succeeds {
    (old @orders).get(order.id) == order and not @orders.has(order.id)
  }

  claim differs_only_at(order.id, old @orders, @orders)
  claim if succeeds {
    @orders.keys() == (old @orders).keys().filter(other => other != order.id)
  }

  // The shipment is added to the history, and no part or toy is touched.
  claim if succeeds {
    is_added_to_history(order, runs, day, old @shipments, @shipments)
  }

  claim identical(@parts, old @parts) and identical(@toys, old @toys)

  if @next_to_ship() != order or runs != @plan_for(order).runs { fail Refusal.outdated }
  prove @orders.get(order.id) == order and are_current(runs, @molds)
  @produce(runs, order.needs(@toys))
  proof plans.wear_changes_no_cavity(runs, old @molds, @molds)
  prove every item: Item {
    plans.has_working_cavity((old @molds).values(), item.part)
      or count_in(@stock, item) <= count_in(old @stock, item)
  }

  @close(order, runs, day)
}

// Ships an order out of its turn. `order` and `runs` are what the clerk said yes to, and `plan` is
// the one that the order now has in its place, if it still has a place. That's passed in because it
// may take seconds to work out.
pub fn Register.rush(edit self, order: Order, runs: [Run], plan: Plan?, day: time.Date) {
  claim succeeds
    == ((old @orders).get(order.id) == order
      and plan is some(latest)
      and not latest.is_impossible()
      and are_among(runs, latest.runs)
      and are_among(latest.runs, runs)
      and can_be_run(runs, old @molds)
      and can_count_wear(runs, old @molds)
      and every item: Item {
        0
          <= count_in(old @stock, item) + output(runs, item) - ordered(order, @toys, item)
          <= max_count
      })

  claim if fails { identical(self, old self) }

  // The wear of the orders ahead, which the runs' copies of the molds have, isn't recorded.
  claim if succeeds { is_worn_by(runs, old @molds, @molds) }

  // Nor is their surplus, so no toy leaves with a part that hasn't been made.
  claim if succeeds {
    every item: Item {
      count_in(old @stock, item) + output(runs, item)
        == ordered(order, @toys, item) + count_in(@stock, item)
    }
  }

  claim gains_only_what_can_be_molded(runs, old self, self)

  // It closes that order and no other, and the others keep their sequence.
  claim differs_only_at(order.id, old @orders, @orders)
  claim if succeeds {
    not @orders.has(order.id)
      and @orders.keys() == (old @orders).keys().filter(other => other != order.id)
  }

  claim if succeeds {
    is_added_to_history(order, runs, day, old @shipments, @shipments)
  }

  claim identical(@parts, old @parts) and identical(@toys, old @toys)

  known = @orders.get(order.id) else fail Refusal.order_closed
  if known != order { fail Refusal.order_changed }
  now = plan else fail Refusal.order_closed
  if not molds.are_same_runs(runs, now.runs) { fail Refusal.runs_changed }
  if now.is_impossible() { fail Refusal.order_impossible }
  todays = on_todays_molds(runs, @molds) else fail Refusal.runs_changed

  lacking = @lacking_for(order, runs)
  if not lacking.is_empty() {
    prove lacking.has(lacking.keys()[0])
    fail Refusal.not_yet_made(lacking)
  }

  @produce(todays, order.needs(@toys))
  prove gains_only_what_can_be_molded(runs, old self, self)
  @close(order, runs, day)
}

// The parts of an order that today's stock and these runs don't cover.
pub fn Register.lacking_for(self, order: Order, runs: [Run]) -> Tally {
  claim every item: Item {
    short = ordered(order, @toys, item) - count_in(@stock, item) - output(runs, item)
    if short > 0 { result.get(item) == short } else { not result.has(item) }
  }

  ledger.missing_from(ledger.draw_up(@stock, runs, order.needs(@toys)))
}

// The same runs, with the register's molds in place of those that the orders ahead would leave.
fn on_todays_molds(runs: [Run], all_molds: Map<MoldId, Mold>) -> List<Run>? {
  claim (result is not none) == can_be_run(runs, all_molds)
  claim if result is some(todays) {
    every item: Item { output(todays, item) == output(runs, item) }
  }

  if not runs.all(run => all_molds.get(run.mold.id)?.has_same_cavities(run.mold) == true) {
    return none
  }

  runs.map(run => Run { ..run, mold: all_molds[run.mold.id] })
}

// The register has each run's mold, with the cavities that the run counts on.
spec fn can_be_run(runs: [Run], all_molds: Map<MoldId, Mold>) -> Bool {
  every run in runs {
    all_molds.get(run.mold.id) is some(mold) and are_cut_alike(mold, run.mold)
  }
}

spec fn is_added_to_history(
  order: Order,
  runs: [Run],
  day: time.Date,
  before: [Shipment],
  after: [Shipment],
) -> Bool {
  after.last() is some(added)
    and after == before + [added]
    and added.name == order.name
    and added.day == day
    and added.toys == order.quantities.values().sum()
    and added.presses == runs.sum(run => run.presses)
}

fn Register.close(edit self, order: Order, runs: [Run], day: time.Date) {
  claim is_added_to_history(order, runs, day, old @shipments, @shipments)
  claim not @orders.has(order.id) and differs_only_at(order.id, old @orders, @orders)
  claim @orders.keys() == (old @orders).keys().filter(other => other != order.id)
  claim identical(self, Register { ..old self, orders: @orders, shipments: @shipments })

  @remove_order(order.id)
  @shipments.push(Shipment {
    name: order.name,
    day,
    toys: order.toy_count(),
    presses: molds.presses_in(runs),
  })
}

// `output` counts by each run's own copy of its mold, so that copy has to be the register's.
spec fn are_current(runs: [Run], all_molds: Map<MoldId, Mold>) -> Bool {
  every run in runs { all_molds.get(run.mold.id) == run.mold }
}

// Whatever the runs' copies say, the stock of an item rises only if a mold was run in its color,
// and the register has a working cavity for it in that mold.
spec fn gains_only_what_can_be_molded(runs: [Run], before: Register, after: Register) -> Bool {
  every item: Item {
    count_in(after.stock, item) <= count_in(before.stock, item) or any run in runs {
      run.color == item.color
        and before.molds.get(run.mold.id) is some(mold)
        and any cavity in mold.cavities {
          cavity.part == item.part and cavity.condition is :working
        }
    }
  }
}

// No mold's presses would pass the largest number that the register keeps.
spec fn can_count_wear(runs: [Run], all_molds: Map<MoldId, Mold>) -> Bool {
  every id, mold in all_molds {
    mold.presses_done + runs.sum(run => if run.mold.id == id { run.presses } else { 0 })
      <= max_count
  }
}

fn Register.produce(edit self, runs: [Run], needs: Tally) {
  claim succeeds
    == (are_current(runs, old @molds) and can_count_wear(runs, old @molds) and every item: Item {
      0 <= count_in(old @stock, item) + output(runs, item) - count_in(needs, item) <= max_count
    })

  claim if fails { identical(self, old self) }
  claim identical(self, Register { ..old self, stock: @stock, molds: @molds })
  claim if succeeds {
    every item: Item {
      count_in(old @stock, item) + output(runs, item)
        == count_in(needs, item) + count_in(@stock, item)
    }
  }

  claim if succeeds { is_worn_by(runs, old @molds, @molds) }
  claim gains_only_what_can_be_molded(runs, old self, self)
  claim if succeeds {
    identical(@stock, ledger.restocked(old @stock, ledger.draw_up(old @stock, runs, needs)))
      and identical(@molds, molds.worn(old @molds, runs))
  }

  if runs.any(run => @molds.get(run.mold.id) != run.mold) { fail Refusal.outdated }
  rows = ledger.draw_up(@stock, runs, needs)
  if rows.any((item, row) => row.missing > 0 or not @parts.has(item.part)) { fail Refusal.outdated }
  aged = molds.worn(@molds, runs)
  if rows.any((_, row) => row.surplus > max_count)
      or aged.any((_, mold) => mold.presses_done > max_count) {
    fail Refusal.too_many
  }

  (@stock, @molds) = (ledger.restocked(@stock, rows), aged)
}
