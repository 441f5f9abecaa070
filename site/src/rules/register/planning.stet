// An order's plan on today's stock and molds, and which order ships next.
part of register

// A part of the order's toys has neither enough stock nor a working cavity.
pub spec fn is_impossible_on(
  stock: Tally,
  all_molds: Map<MoldId, Mold>,
  order: Order,
  all_toys: Map<ToyId, Toy>,
) -> Bool {
  any item: Item {
    count_in(stock, item) < ordered(order, all_toys, item)
      and not plans.has_working_cavity(all_molds.values(), item.part)
  }
}

pub spec fn is_impossible_in(book: Register, order: Order) -> Bool {
  is_impossible_on(book.stock, book.molds, order, book.toys)
}

pub fn Register.plan_for(self, order: Order) -> Plan {
  claim result.is_impossible() == is_impossible_in(self, order)

  // Otherwise the stock and the runs have every part of every toy.
  claim result.is_impossible() or every item: Item {
    count_in(@stock, item) + output(result.runs, item) >= ordered(order, @toys, item)
  }

  // Every part that the runs make or the order needs has a row, with the right figures.
  claim every item: Item {
    is_row_for(
      result.ledger.get(item),
      count_in(@stock, item),
      output(result.runs, item),
      ordered(order, @toys, item),
    )
  }

  // With one press fewer in any run, a part that it makes would fall short.
  claim every run in result.runs {
    run.presses > 0 and any item: Item {
      at_each_press(run, item) > 0
        and count_in(@stock, item) + output(result.runs, item) - at_each_press(run, item)
          < ordered(order, @toys, item)
    }
  }

  // Its runs are of the register's molds as they are now, so `ship` takes them.
  claim are_current(result.runs, @molds)

  // It passes on whether the search was cut short.
  claim last plans.plan returned planned and result.is_fewest == planned.is_fewest

  plans.plan(@molds.values(), @stock, order.needs(@toys))
}

// The first possible order. Those ahead of it take nothing, so it's planned on today's stock.
pub fn Register.next_to_ship(self) -> Order? {
  claim if result is some(next) {
    @orders.get(next.id) is some(known) and identical(known, next)
  }

  claim result == @orders.values().first_where(order => not is_impossible_in(self, order))

  @orders.values().first_where(order => @can_supply(order))
}

// This takes no search, so it's quick in any studio.
fn Register.can_supply(self, order: Order) -> Bool {
  claim result == not is_impossible_in(self, order)

  plans.is_within_reach(@molds.values(), @stock, order.needs(@toys))
}
