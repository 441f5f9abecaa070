// What the claims in shipping.stet go by. None of it is run, so it shares no slip with that code.
part of register

// All that shipping does, in turn or not. What's shipped is the order as the register has it, and
// no part or toy is touched.
spec fn has_shipped(
  order: Order,
  runs: [Run],
  day: time.Date,
  before: Register,
  after: Register,
) -> Bool {
  before.orders.get(order.id) == order
    and has_produced(runs, order, before, after)
    and has_closed(order, runs, day, before, after)
    and identical(after.parts, before.parts)
    and identical(after.toys, before.toys)
}

// No part appears from nowhere or goes missing, so an order can't leave with too few. Each mold
// ages by just its own presses.
spec fn has_produced(runs: [Run], order: Order?, before: Register, after: Register) -> Bool {
  (every item: Item {
    count_in(after.stock, item) == stock_left(runs, order, before, item)
  })
    and is_worn_by(runs, before.molds, after.molds)
    and gains_only_what_can_be_molded(runs, before, after)
}

// The stock, plus what the runs make, less what goes into the order's toys.
spec fn stock_left(runs: [Run], order: Order?, book: Register, item: Item) -> Int {
  used = if order is some(built) { ordered(built, book.toys, item) } else { 0 }
  count_in(book.stock, item) + output(runs, item) - used
}

// Whatever the runs' copies say, the stock of an item rises only if a mold was run in its color,
// and the register has a working cavity for it in that mold.
spec fn gains_only_what_can_be_molded(runs: [Run], before: Register, after: Register) -> Bool {
  every item: Item {
    count_in(after.stock, item) <= count_in(before.stock, item) or any run in runs {
      run.color == item.color
        and before.molds.get(run.mold.id) is some(mold)
        and any cavity in mold.cavities {
          cavity.part == item.part and cavity.condition is :working
        }
    }
  }
}

// The order can't be shipped twice, and the others stay open, in their sequence.
spec fn has_closed(
  order: Order,
  runs: [Run],
  day: time.Date,
  before: Register,
  after: Register,
) -> Bool {
  not after.orders.has(order.id)
    and differs_only_at(order.id, before.orders, after.orders)
    and after.orders.keys() == before.orders.keys().filter(other => other != order.id)
    and is_added_to_history(order, runs, day, before.shipments, after.shipments)
}

spec fn is_added_to_history(
  order: Order,
  runs: [Run],
  day: time.Date,
  before: [Shipment],
  after: [Shipment],
) -> Bool {
  after.last() is some(added)
    and after == before + [added]
    and added.name == order.name
    and added.day == day
    and added.toys == order.quantities.values().sum()
    and added.presses == runs.sum(run => run.presses)
}

// No part would fall short, and no count would pass the largest that the register keeps.
spec fn keeps_counts_in_range(runs: [Run], order: Order?, book: Register) -> Bool {
  (every item: Item { 0 <= stock_left(runs, order, book, item) <= max_count })
    and every id, mold in book.molds { mold.presses_done + presses_on(id, runs) <= max_count }
}

// `output` counts by each run's own copy of its mold, so that copy has to be the register's.
spec fn are_current(runs: [Run], all_molds: Map<MoldId, Mold>) -> Bool {
  every run in runs { all_molds.get(run.mold.id) == run.mold }
}

// The register has each run's mold, with the cavities that the run counts on.
spec fn can_be_run(runs: [Run], all_molds: Map<MoldId, Mold>) -> Bool {
  every run in runs {
    all_molds.get(run.mold.id) is some(mold) and are_alike_at_the_press(mold, run.mold)
  }
}
