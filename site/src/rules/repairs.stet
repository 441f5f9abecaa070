// Ranks the plugged cavities by planning each order again, as if one had been repaired.
import ./molds { Cavity, Mold, MoldId }
import ./orders { Order }
import ./plans { Plan }
import ./register { Register }

// An order with its plan, as things stand.
pub data Job { order: Order, plan: Plan }

pub fn job_for(book: Register, order: Order) -> Job { Job { order, plan: book.plan_for(order) } }

// What a repair does for an order. One that's `unblocked` becomes possible, and one that's `helped`
// gets a missing part but still lacks another.
pub type Gain = saves(presses: Int) | unblocked | helped
pub data Effect { order: Order, gain: Gain }

// `cavity` is a position in the mold's cavities.
pub data Repair { mold: Mold, cavity: Size, effects: List<Effect> }
  where cavity < mold.cavities.size

pub fn Repair.presses_saved(self) -> Int { presses_saved_by(@effects) }

pub fn Repair.orders_held_up(self) -> Int { @effects.count(effect => effect.gain is not :saves(_)) }

fn presses_saved_by(effects: [Effect]) -> Int {
  effects.sum(effect => if effect.gain is :saves(presses) { presses } else { 0 })
}

// No number of presses can stand in for a part that can't be made, so a cavity that holds up an
// order goes before any that only slows one down.
pub fn ranked(book: Register, jobs: [Job]) -> List<Repair> {
  claim every at in 1..result.size {
    (higher, lower) = (result[at - 1], result[at])
    higher.orders_held_up() >= lower.orders_held_up()
      and (higher.orders_held_up() > lower.orders_held_up()
        or higher.presses_saved() >= lower.presses_saved())
  }

  // The list has every plugged cavity, and no working one.
  claim every _, mold in book.molds {
    every at in 0..mold.cavities.size {
      if mold.cavities[at].condition is :plugged(_) {
        any repair in result { repair.mold.id == mold.id and repair.cavity == at }
      }
    }
  }

  claim every repair in result { repair.mold.cavities[repair.cavity].condition is :plugged(_) }

  repairs = book.molds.values().flat_map(mold => repairs_of(mold, book, jobs))
  repairs.sorted_by(repair => (-repair.orders_held_up(), -repair.presses_saved()))
}

fn repairs_of(mold: Mold, book: Register, jobs: [Job]) -> List<Repair> {
  claim every at in 0..mold.cavities.size {
    if mold.cavities[at].condition is :plugged(_) {
      any repair in result { repair.mold.id == mold.id and repair.cavity == at }
    }
  }

  claim every repair in result { repair.mold.cavities[repair.cavity].condition is :plugged(_) }

  mold.plugged_cavities()
    .map(cavity => Repair { mold, cavity, effects: effects_of(mold, [cavity], book, jobs) })
}

// Repairing all of a mold's plugged cavities at once.
pub data Overhaul { mold: Mold, presses_saved: Int }

// A mold is as slow as its scarcest part. So two cavities can each save nothing, and yet save a lot
// together. These are the molds where that's so, given the `repairs` that `ranked` found.
pub fn overhauls(book: Register, jobs: [Job], repairs: [Repair]) -> List<Overhaul> {
  var found = List<Overhaul>()
  for id, mold in book.molds {
    plugged = mold.plugged_cavities()
    if plugged.size < 2 { continue }
    together = presses_saved_by(effects_of(mold, plugged, book, jobs))
    apart = repairs.sum(repair => if repair.mold.id == id { repair.presses_saved() } else { 0 })
    if together > apart { found.push(Overhaul { mold, presses_saved: together }) }
  }

  found.sorted_by(overhaul => -overhaul.presses_saved)
}

fn effects_of(mold: Mold, cavities: [Size], book: Register, jobs: [Job]) -> List<Effect> {
  var all_molds = copy book.molds
  for at in cavities { all_molds[mold.id].cavities[at].condition = :working }
  repaired = all_molds.values()

  // Planning is the slow part, so it's skipped for an order that wants none of these parts.
  parts = cavities.map(at => mold.cavities[at].part)
  jobs.filter_map(job => {
    if not job.plan.ledger.any((item, row) => row.needed() > row.stock and parts.has(item.part)) {
      return none
    }

    after = plans.plan(repaired, book.stock, job.order.needs(book.toys))
    Effect { order: job.order, gain: try gain_between(job.plan, after) }
  })
}

// A plan that makes a part which was missing does more work, so its presses can't be compared.
fn gain_between(before: Plan, after: Plan) -> Gain? {
  if after.missing_items().size < before.missing_items().size {
    return if after.is_impossible() { :helped } else { :unblocked }
  }

  saved = before.presses() - after.presses()
  if saved > 0 { :saves(saved) } else { none }
}
