// Recording runs, and shipping an order in its turn or out of it. The rules that their claims share
// are in shipping_rules.stet.
part of register

// Records runs whose parts all go into stock.
pub fn Register.record_runs(edit self, runs: [Run]) {
  claim succeeds == (are_current(runs, old @molds) and keeps_counts_in_range(runs, none, old self))
  claim if fails { identical(self, old self) } else { has_produced(runs, none, old self, self) }
  claim identical(self, Register { ..old self, stock: @stock, molds: @molds })

  @produce(runs, none)
}

// Records the runs, builds the order's toys and sends them off. The surplus becomes the new stock.
// The orders behind were planned on what this one's plan leaves, so no other runs will do.
pub fn Register.ship(edit self, order: Order, runs: [Run], day: time.Date) {
  claim succeeds
    == ((old self).next_to_ship() == order
      and runs == (old self).plan_for(order).runs
      and keeps_counts_in_range(runs, order, old self))

  claim if fails {
    identical(self, old self)
  } else {
    has_shipped(order, runs, day, old self, self)
  }

  // An order that's impossible stays so, and goes on taking nothing from those behind it.
  claim every other: Order {
    if is_impossible_in(old self, other) { is_impossible_in(self, other) }
  }

  // It leaves the very supplies that queue.stet planned the next order on.
  claim if succeeds {
    plan = (old self).plan_for(order)
    identical(@stock, ledger.restocked(old @stock, plan.ledger))
      and identical(@molds, molds.worn(old @molds, plan.runs))
  }

  if @next_to_ship() != order or runs != @plan_for(order).runs { fail Refusal.outdated }
  prove @orders.get(order.id) == order and are_current(runs, @molds)
  @produce(runs, order)
  proof plans.wear_changes_no_cavity(runs, old @molds, @molds)
  prove every item: Item {
    plans.has_working_cavity((old @molds).values(), item.part)
      or count_in(@stock, item) <= count_in(old @stock, item)
  }

  @close(order, runs, day)
}

// Ships an order out of its turn. `order` and `runs` are what the clerk said yes to, and `plan` is
// the one that the order now has in its place, if it still has a place. That's passed in because it
// may take seconds to work out.
pub fn Register.rush(edit self, order: Order, runs: [Run], plan: Plan?, day: time.Date) {
  claim succeeds
    == ((old @orders).get(order.id) == order
      and plan is some(latest)
      and not latest.is_impossible()
      and are_among(runs, latest.runs)
      and are_among(latest.runs, runs)
      and can_be_run(runs, old @molds)
      and keeps_counts_in_range(runs, order, old self))

  // The runs were planned on the wear and the surplus of the orders ahead, but it records neither.
  claim if fails {
    identical(self, old self)
  } else {
    has_shipped(order, runs, day, old self, self)
  }

  known = @orders.get(order.id) else fail Refusal.order_closed
  if known != order { fail Refusal.order_changed }
  now = plan else fail Refusal.order_closed
  if not molds.are_same_runs(runs, now.runs) { fail Refusal.runs_changed }
  if now.is_impossible() { fail Refusal.order_impossible }
  todays = on_todays_molds(runs, @molds) else fail Refusal.runs_changed

  lacking = @lacking_for(order, runs)
  if not lacking.is_empty() {
    prove lacking.has(lacking.keys()[0])
    fail Refusal.not_yet_made(lacking)
  }

  @produce(todays, order)
  prove gains_only_what_can_be_molded(runs, old self, self)
  @close(order, runs, day)
}

// The parts of an order that today's stock and these runs don't cover.
pub fn Register.lacking_for(self, order: Order, runs: [Run]) -> Tally {
  claim every item: Item {
    short = ordered(order, @toys, item) - count_in(@stock, item) - output(runs, item)
    if short > 0 { result.get(item) == short } else { not result.has(item) }
  }

  ledger.missing_from(ledger.draw_up(@stock, runs, order.needs(@toys)))
}

// The same runs, with the register's molds in place of those that the orders ahead would leave.
fn on_todays_molds(runs: [Run], all_molds: Map<MoldId, Mold>) -> List<Run>? {
  claim (result is not none) == can_be_run(runs, all_molds)
  claim if result is some(todays) {
    every item: Item { output(todays, item) == output(runs, item) }
  }

  if not runs.all(run => all_molds.get(run.mold.id)?.has_same_cavities(run.mold) == true) {
    return none
  }

  runs.map(run => Run { ..run, mold: all_molds[run.mold.id] })
}

// Records the runs, and takes the parts for the order's toys, if there's an order.
fn Register.produce(edit self, runs: [Run], order: read Order?) {
  proved require order is not some(known) or known.quantities.all((id, _) => @toys.has(id))
  claim succeeds == (are_current(runs, old @molds) and keeps_counts_in_range(runs, order, old self))
  claim if fails { identical(self, old self) } else { has_produced(runs, order, old self, self) }
  claim identical(self, Register { ..old self, stock: @stock, molds: @molds })
  claim if succeeds {
    rows = ledger.draw_up(old @stock, runs, order?.needs(@toys) else Tally())
    identical(@stock, ledger.restocked(old @stock, rows))
      and identical(@molds, molds.worn(old @molds, runs))
  }

  if runs.any(run => @molds.get(run.mold.id) != run.mold) { fail Refusal.outdated }
  rows = ledger.draw_up(@stock, runs, order?.needs(@toys) else Tally())
  if rows.any((item, row) => row.missing > 0 or not @parts.has(item.part)) { fail Refusal.outdated }
  aged = molds.worn(@molds, runs)
  if rows.any((_, row) => row.surplus > max_count)
      or aged.any((_, mold) => mold.presses_done > max_count) {
    fail Refusal.too_many
  }

  (@stock, @molds) = (ledger.restocked(@stock, rows), aged)
}

fn Register.close(edit self, order: Order, runs: [Run], day: time.Date) {
  claim has_closed(order, runs, day, old self, self)
  claim identical(self, Register { ..old self, orders: @orders, shipments: @shipments })

  @remove_order(order.id)
  @shipments.push(Shipment {
    name: order.name,
    day,
    toys: order.toy_count(),
    presses: molds.presses_in(runs),
  })
}
