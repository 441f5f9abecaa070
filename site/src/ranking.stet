// Keeps a repair list up to date with the register, without holding up the page.
import worker
import ./planning
import ./rules/effort
import ./rules/orders { OrderId }
import ./rules/queue
import ./rules/repairs { Ranking }
import ./studio

// A list goes out of date if the register changes, or if it's asked for another order.
data Basis { register: Text, only: OrderId? }

data Finished { basis: Basis, ranking: Ranking }

// The list for one order, or for all of them if that's none.
pub helper ranking_for(only: OrderId?) {
  live wanted = queue.orders_through(studio.book, only)

  live basis = Basis { register: planning.basis, only }

  // A small studio's list comes with the change itself, so it doesn't flicker.
  live at_once: Ranking? = if effort.is_quick_to_rank(studio.book, @wanted) {
    repairs.rank(studio.book, only)
  } else {
    none
  }

  var finished: Finished? = none

  pub live is_working = @at_once is none and @finished?.basis != @basis

  // While `is_working`, this is an earlier list, whose figures mustn't be shown.
  pub live latest: Ranking = @at_once else @finished?.ranking else Ranking {}

  task work_out {
    restart on @basis

    if @finished?.basis == @basis { return }
    (asked, book, order) = (copy @basis, copy studio.book, only)

    // If the worker's script can't be loaded, a wait is better than no list.
    ranking =
      @at_once else await worker.run(() => repairs.rank(book, order)) else repairs.rank(book, order)
    @finished = Finished { basis: asked, ranking }
  }
}
