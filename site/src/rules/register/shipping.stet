// Recording runs, and shipping an order in its turn or out of it.
part of register

// Records runs whose parts all go into stock.
pub fn Register.record_runs(edit self, runs: [Run]) {
  claim succeeds
    == (are_current(runs, old @molds)
      and can_count_wear(runs, old @molds)
      and every item: Item { count_in(old @stock, item) + output(runs, item) <= max_count })

  claim if fails { identical(self, old self) }
  claim if succeeds {
    every item: Item {
      count_in(@stock, item) == count_in(old @stock, item) + output(runs, item)
    }
  }

  claim if succeeds { is_worn_by(runs, old @molds, @molds) }
  claim gains_only_what_can_be_molded(runs, old self, self)
  claim identical(self, Register { ..old self, stock: @stock, molds: @molds })

  @produce(runs, Tally())
}

// Records the runs, builds the order's toys and sends them off. The surplus becomes the new stock.
// The orders behind were planned on what this one's plan leaves, so no other runs will do.
pub fn Register.ship(edit self, order: Order, runs: [Run], day: time.Date) {
  claim succeeds
    == ((old self).next_to_ship() == order
      and runs == (old self).plan_for(order).runs
      and can_count_wear(runs, old @molds)
      and every item: Item {
        0
          <= count_in(old @stock, item) + output(runs, item) - ordered(order, @toys, item)
          <= max_count
      })

  claim if fails { identical(self, old self) }

  // No part appears from nowhere or goes missing, so an order can't leave with too few.
  claim if succeeds {
    every item: Item {
      count_in(old @stock, item) + output(runs, item)
        == ordered(order, @toys, item) + count_in(@stock, item)
    }
  }

  claim if succeeds { is_worn_by(runs, old @molds, @molds) }
  claim gains_only_what_can_be_molded(runs, old self, self)

  // An order that's impossible stays so, and goes on taking nothing from those behind it.
  claim every other: Order {
    if is_impossible_in(old self, other) { is_impossible_in(self, other) }
  }

  // It leaves the very supplies that ./queue planned the next order on.
  claim if succeeds {
    plan = (old self).plan_for(order)
    identical(@stock, ledger.restocked(old @stock, plan.ledger))
      and identical(@molds, molds.worn(old @molds, plan.runs))
  }

  // What's shipped is the order as the register has it. It can't be shipped twice, and the other
  // orders stay open.
  claim if succeeds {
    (old @orders).get(order.id) == order and not @orders.has(order.id)
  }

  claim differs_only_at(order.id, old @orders, @orders)
  claim if succeeds {
    @orders.keys() == (old @orders).keys().filter(other => other != order.id)
  }

  // The shipment is added to the history, and no part or toy is touched.
  claim if succeeds {
    is_added_to_history(order, runs, day, old @shipments, @shipments)
  }

  claim identical(@parts, old @parts) and identical(@toys, old @toys)

  if @next_to_ship() != order or runs != @plan_for(order).runs { fail Refusal.outdated }
  prove @orders.get(order.id) == order and are_current(runs, @molds)
  @produce(runs, order.needs(@toys))
  proof plans.wear_changes_no_cavity(runs, old @molds, @molds)
  prove every item: Item {
    plans.has_working_cavity((old @molds).values(), item.part)
      or count_in(@stock, item) <= count_in(old @stock, item)
  }

  @close(order, runs, day)
}

// Ships an order out of its turn. `order` and `runs` are what the clerk said yes to, and `plan` is
// the one that the order now has in its place, if it still has a place. That's passed in because it
// may take seconds to work out.
pub fn Register.rush(edit self, order: Order, runs: [Run], plan: Plan?, day: time.Date) {
  claim succeeds
    == ((old @orders).get(order.id) == order
      and plan is some(latest)
      and not latest.is_impossible()
      and are_among(runs, latest.runs)
      and are_among(latest.runs, runs)
      and can_be_run(runs, old @molds)
      and can_count_wear(runs, old @molds)
      and every item: Item {
        0
          <= count_in(old @stock, item) + output(runs, item) - ordered(order, @toys, item)
          <= max_count
      })

  claim if fails { identical(self, old self) }

  // The wear of the orders ahead, which the runs' copies of the molds have, isn't recorded.
  claim if succeeds { is_worn_by(runs, old @molds, @molds) }

  // Nor is their surplus, so no toy leaves with a part that hasn't been made.
  claim if succeeds {
    every item: Item {
      count_in(old @stock, item) + output(runs, item)
        == ordered(order, @toys, item) + count_in(@stock, item)
    }
  }

  claim gains_only_what_can_be_molded(runs, old self, self)

  // It closes that order and no other, and the others keep their sequence.
  claim differs_only_at(order.id, old @orders, @orders)
  claim if succeeds {
    not @orders.has(order.id)
      and @orders.keys() == (old @orders).keys().filter(other => other != order.id)
  }

  claim if succeeds {
    is_added_to_history(order, runs, day, old @shipments, @shipments)
  }

  claim identical(@parts, old @parts) and identical(@toys, old @toys)

  known = @orders.get(order.id) else fail Refusal.order_closed
  if known != order { fail Refusal.order_changed }
  now = plan else fail Refusal.order_closed
  if not molds.are_same_runs(runs, now.runs) { fail Refusal.runs_changed }
  if now.is_impossible() { fail Refusal.order_impossible }
  todays = on_todays_molds(runs, @molds) else fail Refusal.runs_changed

  lacking = @lacking_for(order, runs)
  if not lacking.is_empty() {
    prove lacking.has(lacking.keys()[0])
    fail Refusal.not_yet_made(lacking)
  }

  @produce(todays, order.needs(@toys))
  prove gains_only_what_can_be_molded(runs, old self, self)
  @close(order, runs, day)
}

// The parts of an order that today's stock and these runs don't cover.
pub fn Register.lacking_for(self, order: Order, runs: [Run]) -> Tally {
  claim every item: Item {
    short = ordered(order, @toys, item) - count_in(@stock, item) - output(runs, item)
    if short > 0 { result.get(item) == short } else { not result.has(item) }
  }

  ledger.missing_from(ledger.draw_up(@stock, runs, order.needs(@toys)))
}

// The same runs, with the register's molds in place of those that the orders ahead would leave.
fn on_todays_molds(runs: [Run], all_molds: Map<MoldId, Mold>) -> List<Run>? {
  claim (result is not none) == can_be_run(runs, all_molds)
  claim if result is some(todays) {
    every item: Item { output(todays, item) == output(runs, item) }
  }

  if not runs.all(run => all_molds.get(run.mold.id)?.has_same_cavities(run.mold) == true) {
    return none
  }

  runs.map(run => Run { ..run, mold: all_molds[run.mold.id] })
}

// The register has each run's mold, with the cavities that the run counts on.
spec fn can_be_run(runs: [Run], all_molds: Map<MoldId, Mold>) -> Bool {
  every run in runs {
    all_molds.get(run.mold.id) is some(mold) and are_cut_alike(mold, run.mold)
  }
}

spec fn is_added_to_history(
  order: Order,
  runs: [Run],
  day: time.Date,
  before: [Shipment],
  after: [Shipment],
) -> Bool {
  after.last() is some(added)
    and after == before + [added]
    and added.name == order.name
    and added.day == day
    and added.toys == order.quantities.values().sum()
    and added.presses == runs.sum(run => run.presses)
}

fn Register.close(edit self, order: Order, runs: [Run], day: time.Date) {
  claim is_added_to_history(order, runs, day, old @shipments, @shipments)
  claim not @orders.has(order.id) and differs_only_at(order.id, old @orders, @orders)
  claim @orders.keys() == (old @orders).keys().filter(other => other != order.id)
  claim identical(self, Register { ..old self, orders: @orders, shipments: @shipments })

  @remove_order(order.id)
  @shipments.push(Shipment {
    name: order.name,
    day,
    toys: order.toy_count(),
    presses: molds.presses_in(runs),
  })
}

// `output` counts by each run's own copy of its mold, so that copy has to be the register's.
spec fn are_current(runs: [Run], all_molds: Map<MoldId, Mold>) -> Bool {
  every run in runs { all_molds.get(run.mold.id) == run.mold }
}

// Whatever the runs' copies say, the stock of an item rises only if a mold was run in its color,
// and the register has a working cavity for it in that mold.
spec fn gains_only_what_can_be_molded(runs: [Run], before: Register, after: Register) -> Bool {
  every item: Item {
    count_in(after.stock, item) <= count_in(before.stock, item) or any run in runs {
      run.color == item.color
        and before.molds.get(run.mold.id) is some(mold)
        and any cavity in mold.cavities {
          cavity.part == item.part and cavity.condition is :working
        }
    }
  }
}

// No mold's presses would pass the largest number that the register keeps.
spec fn can_count_wear(runs: [Run], all_molds: Map<MoldId, Mold>) -> Bool {
  every id, mold in all_molds {
    mold.presses_done + runs.sum(run => if run.mold.id == id { run.presses } else { 0 })
      <= max_count
  }
}

fn Register.produce(edit self, runs: [Run], needs: Tally) {
  claim succeeds
    == (are_current(runs, old @molds) and can_count_wear(runs, old @molds) and every item: Item {
      0 <= count_in(old @stock, item) + output(runs, item) - count_in(needs, item) <= max_count
    })

  claim if fails { identical(self, old self) }
  claim identical(self, Register { ..old self, stock: @stock, molds: @molds })
  claim if succeeds {
    every item: Item {
      count_in(old @stock, item) + output(runs, item)
        == count_in(needs, item) + count_in(@stock, item)
    }
  }

  claim if succeeds { is_worn_by(runs, old @molds, @molds) }
  claim gains_only_what_can_be_molded(runs, old self, self)
  claim if succeeds {
    identical(@stock, ledger.restocked(old @stock, ledger.draw_up(old @stock, runs, needs)))
      and identical(@molds, molds.worn(old @molds, runs))
  }

  if runs.any(run => @molds.get(run.mold.id) != run.mold) { fail Refusal.outdated }
  rows = ledger.draw_up(@stock, runs, needs)
  if rows.any((item, row) => row.missing > 0 or not @parts.has(item.part)) { fail Refusal.outdated }
  aged = molds.worn(@molds, runs)
  if rows.any((_, row) => row.surplus > max_count)
      or aged.any((_, mold) => mold.presses_done > max_count) {
    fail Refusal.too_many
  }

  (@stock, @molds) = (ledger.restocked(@stock, rows), aged)
}
