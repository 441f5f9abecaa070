// Ranks the plugged cavities by planning each order again, as if one had been repaired.
import ./molds { Cavity, Mold, MoldId }
import ./orders { Order }
import ./parts { Color, PartId }
import ./plans { Plan }
import ./register { Register }

// An order with its plan, as things stand.
pub data Job { order: Order, plan: Plan }

pub fn job_for(book: Register, order: Order) -> Job {
  claim identical(result.order, order) and identical(result.plan, book.plan_for(order))

  Job { order, plan: book.plan_for(order) }
}

// What a repair does for an order. One that's `unblocked` becomes possible, and one that's `helped`
// gets a missing part but still lacks another.
pub type Gain = saves(presses: Int) | unblocked | helped
pub data Effect { order: Order, gain: Gain }

// `cavity` is a position in the mold's cavities. `is_exact` is false if a search was cut short in
// one of the plans that were compared.
pub data Repair { mold: Mold, cavity: Size, effects: List<Effect>, is_exact: Bool }
  where cavity < mold.cavities.size

pub fn Repair.presses_saved(self) -> Int { presses_saved_by(@effects) }

pub fn Repair.orders_held_up(self) -> Int { @effects.count(effect => effect.gain is not :saves(_)) }

fn presses_saved_by(effects: [Effect]) -> Int {
  effects.sum(effect => if effect.gain is :saves(presses) { presses } else { 0 })
}

// No number of presses can stand in for a part that can't be made, so a cavity that holds up an
// order goes before any that only slows one down.
pub fn ranked(book: Register, jobs: [Job]) -> List<Repair> {
  claim every at in 1..result.size {
    (higher, lower) = (result[at - 1], result[at])
    higher.orders_held_up() >= lower.orders_held_up()
      and (higher.orders_held_up() > lower.orders_held_up()
        or higher.presses_saved() >= lower.presses_saved())
  }

  // The list has every plugged cavity of the register's molds, once, and no working one.
  claim every _, mold in book.molds {
    every at in 0..mold.cavities.size {
      if mold.cavities[at].condition is :plugged(_) {
        any repair in result { repair.mold.id == mold.id and repair.cavity == at }
      }
    }
  }

  claim result.size
    == book.molds.values().sum(mold => mold.cavities.count(each => each.condition is :plugged(_)))

  claim every repair in result {
    book.molds.get(repair.mold.id) == repair.mold
      and repair.mold.cavities[repair.cavity].condition is :plugged(_)
  }

  repairs = book.molds.values().flat_map(mold => repairs_of(mold, book, jobs))
  repairs.sorted_by(repair => (-repair.orders_held_up(), -repair.presses_saved()))
}

fn repairs_of(mold: Mold, book: Register, jobs: [Job]) -> List<Repair> {
  claim every at in 0..mold.cavities.size {
    if mold.cavities[at].condition is :plugged(_) {
      any repair in result { repair.mold.id == mold.id and repair.cavity == at }
    }
  }

  claim result.size == mold.cavities.count(each => each.condition is :plugged(_))
  claim every repair in result {
    identical(repair.mold, mold) and mold.cavities[repair.cavity].condition is :plugged(_)
  }

  mold.plugged_cavities().map(cavity => {
    (effects, is_exact) = effects_of(mold, [cavity], book, jobs)
    Repair { mold, cavity, effects, is_exact }
  })
}

// Repairing all of a mold's plugged cavities at once. `is_exact` is as for a Repair.
pub data Overhaul { mold: Mold, presses_saved: Int, is_exact: Bool }

// A mold is as slow as its scarcest part. So two cavities can each save nothing, and yet save a lot
// together. These are the molds where that's so, given the `repairs` that `ranked` found.
pub fn overhauls(book: Register, jobs: [Job], repairs: [Repair]) -> List<Overhaul> {
  var found = List<Overhaul>()
  for id, mold in book.molds {
    plugged = mold.plugged_cavities()
    if plugged.size < 2 { continue }
    (effects, is_exact) = effects_of(mold, plugged, book, jobs)
    together = presses_saved_by(effects)
    apart = repairs.sum(repair => if repair.mold.id == id { repair.presses_saved() } else { 0 })
    if together > apart {
      found.push(Overhaul { mold, presses_saved: together, is_exact })
    }
  }

  found.sorted_by(overhaul => -overhaul.presses_saved)
}

// All that a repair list shows.
pub data Ranking { repairs: List<Repair> = [], overhauls: List<Overhaul> = [] }

pub fn rank(book: Register, all_orders: [Order]) -> Ranking {
  if plugged_count(book) == 0 { return Ranking {} }

  jobs = all_orders.map(order => job_for(book, order))
  repairs = ranked(book, jobs)
  Ranking { repairs, overhauls: overhauls(book, jobs, repairs) }
}

// The costs in `is_quick_to_rank` come from timing studios in Chromium, where this much took up to
// a third of a second. The sample's is under a tenth of it.
const max_quick_cost = 10_000
const cost_per_sharing_mold = 10

// A guess at whether `rank` would be over before anyone minded the wait.
pub fn is_quick_to_rank(book: Register, all_orders: [Order]) -> Bool {
  var makers = Map<PartId, Int>()
  for _, mold in book.molds {
    for part in Set.of(mold.cavities.map(cavity => cavity.part)) {
      makers.get_or_insert(part, 0) += 1
    }
  }

  // Only a part that several molds make takes a search.
  to_plan = all_orders.sum(order => order.needs(book.toys).keys().sum(item => {
    sharing = makers.get(item.part) else 0
    if sharing > 1 { sharing * cost_per_sharing_mold } else { 1 }
  }))

  // The orders are planned as they are, again for each cavity, and again for each overhaul.
  plugged = plugged_count(book)
  to_find_family = book.molds.size.pow(2) / 10
  plugged == 0 or (1 + plugged + plugged / 2) * (to_plan + to_find_family) <= max_quick_cost
}

fn plugged_count(book: Register) -> Int {
  book.molds.values().sum(mold => mold.plugged_cavities().size)
}

// Also returns whether the savings are exact.
fn effects_of(mold: Mold, cavities: [Size], book: Register, jobs: [Job]) -> (List<Effect>, Bool) {
  var repaired = copy mold
  for at in cavities { repaired.cavities[at].condition = :working }
  parts = cavities.map(at => mold.cavities[at].part)
  family = family_of(repaired, book)

  var effects = List<Effect>(), is_exact = true
  for job in jobs {
    gain = gain_for(job, parts, family, book, edit is_exact) else continue
    effects.push(Effect { order: job.order, gain })
  }

  (effects, is_exact)
}

// A mold, and all those that are linked to it by the parts that they share. A repair can't change
// the work of any other, so only these have to be planned again, which keeps a large studio quick.
fn family_of(mold: Mold, book: Register) -> List<Mold> {
  var family = List.filled(1, mold), next = 0
  while next < family.size {
    parts = Set.of(family[next].cavities.map(cavity => cavity.part))
    for id, other in book.molds {
      if family.any(member => member.id == id) { continue }
      if other.cavities.any(cavity => parts.has(cavity.part)) { family.push(other) }
    }

    next += 1
  }

  // A search that's cut short depends on the molds' order, so it has to be the register's.
  book.molds.filter_map((id, _) => family.first_where(member => member.id == id))
}

// `parts` are those of the repaired cavities, and `family` has the mold as it would then be.
fn gain_for(
  job: Job,
  parts: [PartId],
  family: [Mold],
  book: Register,
  edit is_exact: Bool,
) -> Gain? {
  // Each color is planned apart, so only those in which these parts are short can change.
  var colors = Set<Color>()
  for item, row in job.plan.ledger {
    if row.needed() > row.stock and parts.has(item.part) { colors.add(item.color) }
  }

  if colors.is_empty() { return none }

  // A plan that makes a part which was missing does more work, so its presses can't be compared.
  missing = job.plan.missing_items()
  if missing.any(item => parts.has(item.part)) {
    return if missing.all(item => parts.has(item.part)) { :unblocked } else { :helped }
  }

  var needs = job.order.needs(book.toys)
  needs.retain((item, _) => colors.has(item.color))
  runs = job.plan.runs.filter(run => colors.has(run.color))
  before = family.sum(mold => molds.wear_on(mold.id, runs))
  replanned = plans.plan(family, book.stock, needs)
  if not (job.plan.is_fewest and replanned.is_fewest) { is_exact = false }
  after = replanned.presses()
  if after < before { :saves(before - after) } else { none }
}
