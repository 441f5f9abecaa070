// Plans the open orders in turn, each on what those ahead of it will leave.
import ./ledger
import ./molds { Mold, MoldId }
import ./orders { Order }
import ./parts { Tally }
import ./plans { Plan }
import ./register { Register }

// The stock and the molds, as an order finds them when its turn comes.
pub data Supplies { stock: Tally, molds: Map<MoldId, Mold> }

pub fn supplies_in(book: Register) -> Supplies { Supplies { stock: book.stock, molds: book.molds } }

pub fn Supplies.plan_for(self, needs: Tally) -> Plan { plans.plan(@molds.values(), @stock, needs) }

// An impossible order takes, makes and wears nothing.
pub fn Supplies.after(self, plan: Plan) -> Supplies {
  if plan.is_impossible() { return self }
  Supplies { stock: ledger.restocked(@stock, plan.ledger), molds: molds.worn(@molds, plan.runs) }
}

// An order with its plan, in its place. Its runs have the molds as the orders ahead leave them.
pub data Job { order: Order, plan: Plan }

// `waiting` has the register's orders from the front of the queue, and may stop before its end.
pub fn jobs_for(book: Register, waiting: [Order]) -> List<Job> {
  var supplies = supplies_in(book), jobs = List<Job>()
  for order in waiting {
    plan = supplies.plan_for(order.needs(book.toys))
    supplies = supplies.after(plan)
    jobs.push(Job { order, plan })
  }

  jobs
}
