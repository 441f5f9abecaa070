// Plans the open orders in turn, each on what those ahead of it will leave.
import ./ledger
import ./molds { Mold, MoldId, wear_on }
import ./orders { Order, OrderId }
import ./parts { Tally, count_in }
import ./plans { Plan }
import ./register { Register }

// The stock and the molds, as an order finds them when its turn comes.
pub data Supplies { stock: Tally, molds: Map<MoldId, Mold> }

pub fn supplies_in(book: Register) -> Supplies { Supplies { stock: book.stock, molds: book.molds } }

pub fn Supplies.plan_for(self, needs: Tally) -> Plan { plans.plan(@molds.values(), @stock, needs) }

// An impossible order takes, makes and wears nothing.
pub fn Supplies.after(self, plan: Plan) -> Supplies {
  if plan.is_impossible() { return self }
  Supplies { stock: ledger.restocked(@stock, plan.ledger), molds: molds.worn(@molds, plan.runs) }
}

// An order with its plan, in its place. Its runs have the molds as the orders ahead leave them.
pub data Job { order: Order, plan: Plan }

// The queue from its front as far as one order, or all of it if that's none.
pub fn orders_through(book: Register, last: OrderId?) -> List<Order> {
  id = last else return book.orders.values()
  place = book.place_of(id) else return []
  book.orders.values()[..place]
}

// `waiting` has the register's orders from the front of the queue, and may stop before its end.
pub fn jobs_for(book: Register, waiting: [Order]) -> List<Job> {
  var supplies = supplies_in(book), jobs = List<Job>()
  for order in waiting {
    plan = supplies.plan_for(order.needs(book.toys))
    supplies = supplies.after(plan)
    jobs.push(Job { order, plan })
  }

  jobs
}

// Whether the orders ahead change the stock of any part in the job's table.
pub fn Job.has_other_stock(self, book: Register) -> Bool {
  @plan.ledger.any((item, row) => row.stock != count_in(book.stock, item))
}

// The presses that the orders ahead add to a mold, given the copy of it that a job runs.
pub fn wear_ahead(mold: Mold, book: Register) -> Int {
  mold.presses_done - book.molds[mold.id].presses_done
}

pub fn Job.goes_by_todays_counts(self, book: Register) -> Bool {
  not @has_other_stock(book) and @plan.runs.all(run => wear_ahead(run.mold, book) == 0)
}

pub data Total { orders: Int, presses: Int }

pub fn total_of(jobs: [Job]) -> Total {
  claim result.orders == jobs.count(job => not job.plan.is_impossible())
  claim result.presses
    == jobs.sum(job => if job.plan.is_impossible() { 0 } else { job.plan.presses() })

  possible = jobs.filter(job => not job.plan.is_impossible())
  Total { orders: possible.size, presses: possible.sum(job => job.plan.presses()) }
}

// What the possible orders ask of one mold. `outlasted_by` is the first of them that runs it and
// leaves it past its life.
pub data Load { presses: Int, outlasted_by: Order? }

pub fn load_on(mold: Mold, jobs: [Job]) -> Load {
  claim result.presses == queued_on(mold.id, jobs)

  var load = Load { presses: 0, outlasted_by: none }
  for job in jobs {
    if job.plan.is_impossible() { continue }
    presses = wear_on(mold.id, job.plan.runs)
    load.presses += presses
    if presses > 0 and load.presses > mold.life_left() and load.outlasted_by is none {
      load.outlasted_by = job.order
    }
  }

  load
}

spec fn queued_on(mold: MoldId, jobs: [Job]) -> Int {
  jobs.sum(job => if job.plan.is_impossible() { 0 } else {
    job.plan.runs.sum(run => if run.mold.id == mold { run.presses } else { 0 })
  })
}
