// Keeps a repair list up to date with the register, without holding up the page.
import json
import worker
import ./planning
import ./rules/orders { OrderId }
import ./rules/queue
import ./rules/repairs { Ranking }
import ./studio

data Finished { basis: Text, ranking: Ranking }

// The list for one order, or for all of them if that's none.
pub helper ranking_for(only: OrderId?) {
  live wanted = queue.orders_through(studio.book, only)

  live basis = planning.basis + json.encode(@wanted)

  // A small studio's list comes with the change itself, so it doesn't flicker.
  live at_once: Ranking? = if repairs.is_quick_to_rank(studio.book, @wanted) {
    repairs.rank(studio.book, only)
  } else {
    none
  }

  var finished: Finished? = none

  pub live is_working = @at_once is none and @finished?.basis != @basis

  // While `is_working`, this is an earlier list, whose figures mustn't be shown.
  pub live latest: Ranking = @at_once else @finished?.ranking else Ranking {}

  task work_out {
    restart on @basis

    if @finished?.basis == @basis { return }
    (asked, book, order) = (copy @basis, copy studio.book, only)

    // If the worker's script can't be loaded, a wait is better than no list.
    ranking =
      @at_once else await worker.run(() => repairs.rank(book, order)) else repairs.rank(book, order)
    @finished = Finished { basis: asked, ranking }
  }
}
