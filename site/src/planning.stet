// Keeps the queue's plans up to date with the register, without holding up the page.
import json
import worker
import ./rules/orders { OrderId }
import ./rules/queue { Job }
import ./rules/repairs
import ./studio

// All that a figure may depend on. It's text because `==` ignores the order of a register's
// records, and the queue and the search don't.
pub live basis = json.encode(studio.book.without_damage_notes())

data Finished { basis: Text, jobs: List<Job> }

// The screens share this, so going from one to another takes no more work.
var finished: Finished? = none

// The jobs as far as one order, or all of them if that's none.
pub helper queue_for(last: OrderId?) {
  live wanted = queue.orders_through(studio.book, last)

  // A small studio's plans come with the change itself, so they don't flicker.
  live is_quick = repairs.is_quick_to_plan(studio.book, @wanted)

  // This is none while they're being worked out.
  pub live jobs: List<Job>? = if @is_quick {
    queue.jobs_for(studio.book, @wanted)
  } else if @finished is some(done) and done.basis == @basis and done.jobs.size >= @wanted.size {
    done.jobs[..@wanted.size].list()
  } else {
    none
  }

  task work_out {
    run while @jobs is none
    restart on @basis, @wanted.size

    (asked, book, waiting) = (copy @basis, copy studio.book, copy @wanted)

    // If the worker's script can't be loaded, a wait is better than no plans.
    found = await worker.run(() => queue.jobs_for(book, waiting)) else queue.jobs_for(book, waiting)
    @finished = Finished { basis: asked, jobs: found }
  }
}
