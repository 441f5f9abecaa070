// Ranks the plugged cavities by planning the queue again, as if one had been repaired.
import ./molds { Mold }
import ./orders { Order, OrderId }
import ./parts { PartId }
import ./plans { Plan }
import ./queue { Job }
import ./register { Register }
import ./replan

// What a repair does for an order. It `saves` a negative number if it adds presses. An order that
// was short of the cavity's part is `unblocked`, or only `helped` if it's still impossible. Any
// other is `freed` or `blocked` if it becomes possible or impossible by what those ahead then take.
pub type Gain = saves(presses: Int) | unblocked | helped | freed | blocked
pub data Effect { order: Order, gain: Gain }

// `cavity` is a position in the mold's cavities. `is_exact` is false if a search was cut short in
// a plan that its figures rest on.
pub data Repair { mold: Mold, cavity: Size, effects: List<Effect>, is_exact: Bool }
  where cavity < mold.cavities.size

pub fn Repair.presses_saved(self) -> Int { presses_saved_by(@effects) }

pub fn Repair.orders_held_up(self) -> Int {
  @effects.count(effect => effect.gain is :unblocked | :helped)
}

pub fn Repair.is_useful(self) -> Bool { @orders_held_up() > 0 or @presses_saved() > 0 }

fn presses_saved_by(effects: [Effect]) -> Int {
  effects.sum(effect => if effect.gain is :saves(presses) { presses } else { 0 })
}

// No number of presses can stand in for a part that can't be made, so a cavity that holds up an
// order goes before any that only slows one down. With `only`, the figures are that order's alone.
pub fn ranked(book: Register, jobs: [Job], only: OrderId? = none) -> List<Repair> {
  claim every at in 1..result.size {
    (higher, lower) = (result[at - 1], result[at])
    higher.orders_held_up() >= lower.orders_held_up()
      and (higher.orders_held_up() > lower.orders_held_up()
        or higher.presses_saved() >= lower.presses_saved())
  }

  // The list has every plugged cavity of the register's molds, once, and no working one.
  claim every _, mold in book.molds {
    every at in 0..mold.cavities.size {
      if mold.cavities[at].condition is :plugged(_) {
        any repair in result { repair.mold.id == mold.id and repair.cavity == at }
      }
    }
  }

  claim result.size
    == book.molds.values().sum(mold => mold.cavities.count(each => each.condition is :plugged(_)))

  claim every repair in result {
    book.molds.get(repair.mold.id) == repair.mold
      and repair.mold.cavities[repair.cavity].condition is :plugged(_)
  }

  repairs = book.molds.values().flat_map(mold => repairs_of(mold, book, jobs, only))
  prove repairs.size
    == book.molds.values().sum(mold => mold.cavities.count(each => each.condition is :plugged(_)))
  repairs.sorted_by(repair => (-repair.orders_held_up(), -repair.presses_saved()))
}

fn repairs_of(mold: Mold, book: Register, jobs: [Job], only: OrderId?) -> List<Repair> {
  claim every at in 0..mold.cavities.size {
    if mold.cavities[at].condition is :plugged(_) {
      any repair in result { repair.mold.id == mold.id and repair.cavity == at }
    }
  }

  claim result.size == mold.cavities.count(each => each.condition is :plugged(_))
  claim every repair in result {
    identical(repair.mold, mold) and mold.cavities[repair.cavity].condition is :plugged(_)
  }

  mold.plugged_cavities().map(cavity => {
    Outcome { effects, is_exact } = outcome_of(mold, [cavity], book, jobs, only)
    Repair { mold, cavity, effects, is_exact }
  })
}

// Repairing all of a mold's plugged cavities at once. `is_exact` is as for a Repair.
pub data Overhaul { mold: Mold, presses_saved: Int, is_exact: Bool }

// A mold is as slow as its scarcest part. So two cavities can each save nothing, and yet save a lot
// together. These are the molds where that's so, given the `repairs` that `ranked` found.
pub fn overhauls(
  book: Register,
  jobs: [Job],
  repairs: [Repair],
  only: OrderId? = none,
) -> List<Overhaul> {
  var found = List<Overhaul>()
  for id, mold in book.molds {
    plugged = mold.plugged_cavities()
    if plugged.size < 2 { continue }
    Outcome { effects, is_exact } = outcome_of(mold, plugged, book, jobs, only)
    together = presses_saved_by(effects)
    apart = repairs.sum(repair => if repair.mold.id == id { repair.presses_saved() } else { 0 })
    if together > max(0, apart) {
      found.push(Overhaul { mold, presses_saved: together, is_exact })
    }
  }

  found.sorted_by(overhaul => -overhaul.presses_saved)
}

// All that a repair list shows.
pub data Ranking { repairs: List<Repair> = [], overhauls: List<Overhaul> = [] }

pub fn Ranking.is_empty(self) -> Bool { @repairs.is_empty() and @overhauls.is_empty() }

pub fn Ranking.is_exact(self) -> Bool {
  @repairs.all(repair => repair.is_exact) and @overhauls.all(overhaul => overhaul.is_exact)
}

// An order's own list leaves out the repairs that do nothing for it.
pub fn Ranking.only_useful(self) -> Ranking {
  Ranking { ..self, repairs: @repairs.filter(repair => repair.is_useful()) }
}

// The list for one order, or for all of them if that's none.
pub fn rank(book: Register, only: OrderId?) -> Ranking {
  if book.plugged_count() == 0 { return Ranking {} }

  jobs = queue.jobs_for(book, queue.orders_through(book, only))
  repairs = ranked(book, jobs, only: only)
  Ranking { repairs, overhauls: overhauls(book, jobs, repairs, only: only) }
}

// What comes of repairing some cavities of one mold. `is_exact` is as for a Repair.
data Outcome { effects: List<Effect>, is_exact: Bool }

// An order's plans without and with a repair. It `counts` if the figures are to include it.
data Comparison { order: read Order, before: read Plan, after: read Plan, counts: Bool }

fn outcome_of(
  mold: Mold,
  cavities: [Size],
  book: Register,
  jobs: [Job],
  only: OrderId?,
) -> Outcome {
  var repaired = copy mold
  for at in cavities { repaired.cavities[at].condition = :working }
  parts = cavities.map(at => mold.cavities[at].part)

  // A repair changes no presses until it reaches an order that has to mold one of its parts.
  replanned = if jobs.any(job => lacks_stock(job.plan, parts)) {
    replan.plans_with(repaired, book, jobs)
  } else {
    jobs.map(job => job.plan)
  }

  var compared = List<Comparison>()
  for at, job in jobs {
    counts = only is none or only == job.order.id
    compared.push(Comparison { order: job.order, before: job.plan, after: replanned[at], counts })
  }

  Outcome { effects: effects_in(compared, parts), is_exact: are_savings_exact(compared, parts) }
}

fn effects_in(compared: [Comparison], parts: [PartId]) -> List<Effect> {
  compared.filter_map(each => {
    if not each.counts { return none }
    gain = try gain_for(each.before, each.after, parts)
    Effect { order: each.order, gain }
  })
}

// A saving rests on its order's two searches, and on those of all the possible orders ahead. But an
// order that the repair doesn't reach saves nothing, however they went.
fn are_savings_exact(compared: [Comparison], parts: [PartId]) -> Bool {
  first_cut_short = compared.find_where(
    each => not leaves_exact(each.before) or not leaves_exact(each.after)
  ) else compared.size

  for at in first_reached(compared, parts, first_cut_short)..compared.size {
    each = compared[at]
    if not each.counts or not are_comparable(each.before, each.after) { continue }
    if at > first_cut_short or not each.before.is_fewest or not each.after.is_fewest {
      return false
    }
  }

  true
}

// The position of the first order whose plan the repair may change, or the end if there's none.
fn first_reached(compared: [Comparison], parts: [PartId], first_cut_short: Size) -> Size {
  for at, each in compared {
    if lacks_stock(each.before, parts) { return at }

    // Stock that a cut-short search leaves may be all that keeps the repair from reaching an order.
    if at > first_cut_short and needs_any(each.before, parts) { return at }
  }

  compared.size
}

fn lacks_stock(plan: Plan, parts: [PartId]) -> Bool {
  plan.ledger.any((item, row) => row.needed() > row.stock and parts.has(item.part))
}

fn needs_any(plan: Plan, parts: [PartId]) -> Bool {
  plan.ledger.any((item, row) => row.needed() > 0 and parts.has(item.part))
}

// What an impossible order leaves rests on no search.
fn leaves_exact(plan: Plan) -> Bool { plan.is_fewest or plan.is_impossible() }

// Plans that are short of different parts do different work, so their presses can't be compared.
fn are_comparable(before: Plan, after: Plan) -> Bool {
  Set.of(before.missing_items()) == Set.of(after.missing_items())
}

// `parts` are those of the repaired cavities.
fn gain_for(before: Plan, after: Plan, parts: [PartId]) -> Gain? {
  if before.missing_items().any(item => parts.has(item.part)) {
    return if after.is_impossible() { :helped } else { :unblocked }
  }

  if before.is_impossible() != after.is_impossible() {
    return if after.is_impossible() { :blocked } else { :freed }
  }

  saved = before.presses() - after.presses()
  if saved != 0 and are_comparable(before, after) { :saves(saved) } else { none }
}
