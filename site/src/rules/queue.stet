// Plans the open orders in turn, each on what those ahead of it will leave.
import ./ledger { is_row_for }
import ./molds { Mold, MoldId, output, presses_on, wear_on }
import ./orders { Order, OrderId, ordered }
import ./parts { Item, Tally, count_in }
import ./plans { Plan }
import ./register { Register, is_impossible_in, is_impossible_on }

// The stock and the molds, as an order finds them when its turn comes.
pub data Supplies { stock: Tally, molds: Map<MoldId, Mold> }

pub fn supplies_in(book: Register) -> Supplies { Supplies { stock: book.stock, molds: book.molds } }

pub fn Supplies.plan_for(self, needs: Tally) -> Plan { plans.plan(@molds.values(), @stock, needs) }

// An impossible order takes, makes and wears nothing.
pub fn Supplies.after(self, plan: Plan) -> Supplies {
  if plan.is_impossible() { return self }
  Supplies { stock: ledger.restocked(@stock, plan.ledger), molds: molds.worn(@molds, plan.runs) }
}

// An order with its plan, in its place. Its runs have the molds as the orders ahead leave them.
pub data Job { order: Order, plan: Plan }

// The queue from its front as far as one order, or all of it if that's none.
pub fn orders_through(book: Register, last: OrderId?) -> List<Order> {
  id = last else return book.orders.values()
  place = book.place_of(id) else return []
  book.orders.values()[..place]
}

// Today's stock, plus all that the possible ones of these jobs make, less all that they use.
spec fn stock_after(jobs: [Job], book: Register, item: Item) -> Int {
  count_in(book.stock, item) + jobs.sum(job => if job.plan.is_impossible() {
    0
  } else {
    output(job.plan.runs, item) - ordered(job.order, book.toys, item)
  })
}

// The job's table starts from the stock that those `ahead` leave, and has every part in it.
spec fn is_accounted_for(job: Job, ahead: [Job], book: Register) -> Bool {
  every item: Item {
    is_row_for(
      job.plan.ledger.get(item),
      stock_after(ahead, book, item),
      output(job.plan.runs, item),
      ordered(job.order, book.toys, item),
    )
  }
}

// It's the register's mold, aged by the presses that these jobs queue on it.
spec fn is_aged_by(jobs: [Job], book: Register, mold: Mold) -> Bool {
  book.molds.get(mold.id) is some(today)
    and mold.presses_done == today.presses_done + queued_on(mold.id, jobs)
    and mold == Mold { ..today, presses_done: mold.presses_done }
}

spec fn are_known(waiting: [Order], book: Register) -> Bool {
  every order in waiting {
    every id, _ in order.quantities { book.toys.has(id) }
  }
}

spec fn left_by(ahead: [Order], book: Register) -> Supplies {
  require are_known(ahead, book)

  last = ahead.last() else return supplies_in(book)
  found = left_by(ahead[..ahead.size - 1], book)
  if is_impossible_on(found.stock, found.molds, last, book.toys) { return found }
  plan = found.plan_for(last.needs(book.toys))
  Supplies {
    stock: ledger.restocked(found.stock, plan.ledger),
    molds: molds.worn(found.molds, plan.runs),
  }
}

// `waiting` has the register's orders from the front of the queue, and may stop before its end.
pub fn jobs_for(book: Register, waiting: [Order]) -> List<Job> {
  require waiting.all(order => order.quantities.all((id, _) => book.toys.has(id)))
  claim result.size == waiting.size

  // An order's plan goes by the orders ahead, and never by those behind.
  claim every at, job in result {
    identical(job.order, waiting[at])
      and identical(job.plan, left_by(waiting[..at], book).plan_for(waiting[at].needs(book.toys)))
  }

  // No part is promised twice.
  claim every at, job in result { is_accounted_for(job, result[..at], book) }
  claim every at in 0..=result.size {
    every item: Item { stock_after(result[..at], book, item) >= 0 }
  }

  claim every at, job in result {
    found = left_by(waiting[..at], book)
    job.plan.is_impossible() == is_impossible_on(found.stock, found.molds, waiting[at], book.toys)
  }

  claim every at, job in result {
    every run in job.plan.runs { is_aged_by(result[..at], book, run.mold) }
  }

  var supplies = supplies_in(book), jobs = List<Job>()
  for place, order in waiting {
    invariant jobs.size == place and identical(supplies, left_by(waiting[..place], book))
    invariant every item: Item {
      count_in(supplies.stock, item) == stock_after(jobs, book, item)
    }

    invariant every id, mold in supplies.molds { mold.id == id and is_aged_by(jobs, book, mold) }

    plan = supplies.plan_for(order.needs(book.toys))
    prove plan.is_impossible() == is_impossible_on(supplies.stock, supplies.molds, order, book.toys)
    supplies = supplies.after(plan)
    jobs.push(Job { order, plan })
  }

  jobs
}

proof fn impossible_orders_leave_everything(ahead: [Order], book: Register) {
  require are_known(ahead, book)
  require every order in ahead { is_impossible_in(book, order) }
  claim identical(left_by(ahead, book), supplies_in(book))

  if ahead.last() is some(last) {
    impossible_orders_leave_everything(ahead[..ahead.size - 1], book)
  }
}

// Once the first possible order has shipped, whichever order follows `behind` finds the same
// supplies, and so gets the same plan. `Register.ship` claims all that's required of `after`.
pub proof fn shipping_changes_nothing_behind(
  before: Register,
  after: Register,
  ahead: [Order],
  first: Order,
  behind: [Order],
) {
  require are_known(ahead, before) and are_known([first], before) and are_known(behind, before)
  require every order in ahead {
    is_impossible_in(before, order) and is_impossible_in(after, order)
  }

  require not is_impossible_in(before, first) and identical(after.toys, before.toys)
  require identical(after.stock, ledger.restocked(before.stock, before.plan_for(first).ledger))
  require identical(after.molds, molds.worn(before.molds, before.plan_for(first).runs))
  claim identical(left_by(ahead + behind, after), left_by(ahead + [first] + behind, before))

  if behind.is_empty() {
    impossible_orders_leave_everything(ahead, before)
    impossible_orders_leave_everything(ahead, after)
  } else {
    shipping_changes_nothing_behind(before, after, ahead, first, behind[..behind.size - 1])
  }
}

// Whether the orders ahead change the stock of any part in the job's table.
pub fn Job.has_other_stock(self, book: Register) -> Bool {
  @plan.ledger.any((item, row) => row.stock != count_in(book.stock, item))
}

// The presses that the orders ahead add to a mold, given the copy of it that a job runs.
pub fn wear_ahead(mold: Mold, book: Register) -> Int {
  mold.presses_done - book.molds[mold.id].presses_done
}

pub fn Job.goes_by_todays_counts(self, book: Register) -> Bool {
  not @has_other_stock(book) and @plan.runs.all(run => wear_ahead(run.mold, book) == 0)
}

pub data Total { orders: Int, presses: Int }

pub fn total_of(jobs: [Job]) -> Total {
  claim result.orders == jobs.count(job => not job.plan.is_impossible())
  claim result.presses
    == jobs.sum(job => if job.plan.is_impossible() { 0 } else { job.plan.presses() })

  possible = jobs.filter(job => not job.plan.is_impossible())
  Total { orders: possible.size, presses: possible.sum(job => job.plan.presses()) }
}

// What the possible orders ask of one mold. `outlasted_by` is the first of them that runs it and
// leaves it past its life.
pub data Load { presses: Int, outlasted_by: Order? }

pub fn load_on(mold: Mold, jobs: [Job]) -> Load {
  claim result.presses == queued_on(mold.id, jobs)
  claim (result.outlasted_by is none) == every at in 0..jobs.size { not outlasts(mold, jobs, at) }
  claim result.outlasted_by is not some(order) or any at in 0..jobs.size {
    identical(order, jobs[at].order)
      and outlasts(mold, jobs, at)
      and every earlier in 0..at { not outlasts(mold, jobs, earlier) }
  }

  var load = Load { presses: 0, outlasted_by: none }
  for place, job in jobs {
    invariant load.presses == queued_on(mold.id, jobs[..place])

    if job.plan.is_impossible() { continue }
    presses = wear_on(mold.id, job.plan.runs)
    load.presses += presses
    if presses > 0 and load.presses > mold.life_left() and load.outlasted_by is none {
      load.outlasted_by = job.order
    }
  }

  load
}

spec fn queued_on(mold: MoldId, jobs: [Job]) -> Int {
  jobs.sum(job => if job.plan.is_impossible() { 0 } else { presses_on(mold, job.plan.runs) })
}

// The job at this position is possible, runs the mold and leaves it past its life.
spec fn outlasts(mold: Mold, jobs: [Job], at: Int) -> Bool {
  require 0 <= at < jobs.size

  through = queued_on(mold.id, jobs[..at + 1])
  through > queued_on(mold.id, jobs[..at]) and mold.presses_done + through > mold.life
}
