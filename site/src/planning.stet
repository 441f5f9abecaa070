// Keeps the queue's plans up to date with the register, without holding up the page.
import json
import worker
import ./rules/effort
import ./rules/orders { Order, OrderId }
import ./rules/plans { Plan }
import ./rules/queue { Job }
import ./rules/register { Register }
import ./studio

// All that a figure may depend on. It's text because `==` ignores the order of a register's
// records, and the queue and the search don't.
pub fn basis_of(book: Register) -> Text { json.encode(book.without_damage_notes()) }

pub live basis = basis_of(studio.book)

data Finished { basis: Text, jobs: List<Job> }

// The screens share this, so going from one to another takes no more work.
var finished: Finished? = none

// The jobs as far as one order, or all of them if that's none.
pub helper queue_for(last: OrderId?) {
  live wanted = queue.orders_through(studio.book, last)

  // This is none while they're being worked out.
  pub live jobs: List<Job>? = ready_jobs(@wanted)

  task keep_up {
    run while @jobs is none
    restart on @basis, @wanted.size

    await work_out(@wanted)
  }
}

// An order's plan in its place, or none if it isn't open. It's that of the register as it's saved
// when this returns, however often that changes during the wait.
pub fn latest_plan(id: OrderId) -> Plan? {
  loop {
    studio.read_again()
    wanted = queue.orders_through(studio.book, id)
    if ready_jobs(wanted) is some(jobs) { return jobs.last()?.plan }
    await work_out(wanted)
  }
}

fn ready_jobs(wanted: [Order]) -> List<Job>? {
  // A small studio's plans come with the change itself, so they don't flicker.
  if effort.is_quick_to_plan(studio.book, wanted) {
    queue.jobs_for(studio.book, wanted)
  } else {
    finished_jobs(wanted.size)
  }
}

fn finished_jobs(count: Size) -> List<Job>? {
  done = try @finished
  if done.basis == @basis and done.jobs.size >= count { done.jobs[..count].list() } else { none }
}

fn work_out(take waiting: List<Order>) {
  (asked, book) = (copy @basis, copy studio.book)

  // If the worker's script can't be loaded, a wait is better than no plans.
  found = await worker.run(() => queue.jobs_for(book, waiting)) else queue.jobs_for(book, waiting)

  // A screen and a shipment may both be waiting, and neither may undo the other's work.
  if asked == @basis and finished_jobs(found.size) is none {
    @finished = Finished { basis: asked, jobs: found }
  }
}
