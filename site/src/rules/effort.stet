// Guesses whether some work is quick enough to do at once, or should be left to a worker.
import ./orders { Order }
import ./parts { PartId }
import ./register { Register }

// The costs in `cost_to_plan` come from timing studios in Chromium, where this much took up to a
// third of a second. Ranking the sample's repairs is under a tenth of it.
const max_quick_cost = 10_000
const cost_per_sharing_mold = 10

// A guess at whether ranking the repairs would be over before anyone minded the wait.
pub fn is_quick_to_rank(book: Register, all_orders: [Order]) -> Bool {
  // The orders are planned as they are, again for each cavity, and again for each overhaul.
  plugged = book.plugged_count()
  to_find_family = book.molds.size.pow(2) / 10
  plugged == 0
    or (1 + plugged + plugged / 2) * (cost_to_plan(book, all_orders) + to_find_family)
      <= max_quick_cost
}

// The same for planning the queue once. An order's screen does both, so this gets less time.
pub fn is_quick_to_plan(book: Register, all_orders: [Order]) -> Bool {
  cost_to_plan(book, all_orders) <= max_quick_cost / 3
}

fn cost_to_plan(book: Register, all_orders: [Order]) -> Int {
  var makers = Map<PartId, Int>()
  for _, mold in book.molds {
    for part in Set.of(mold.cavities.map(cavity => cavity.part)) {
      makers.get_or_insert(part, 0) += 1
    }
  }

  // Only a part that several molds make takes a search.
  all_orders.sum(order => order.needs(book.toys).keys().sum(item => {
    sharing = makers.get(item.part) else 0
    if sharing > 1 { sharing * cost_per_sharing_mold } else { 1 }
  }))
}
