// The two ways to ship an order. Each asks the clerk first.
import router
import widgets/dialog
import ./calendar { today }
import ./planning
import ./refusals { try_change }
import ./rules/orders { OrderId }
import ./rules/queue { Job }
import ./rules/register { Refusal }
import ./studio
import ./words { presses }

// The register refuses the order if, while the question was open, it has lost its turn, or it or
// its runs have changed.
pub action ship(id: OrderId) {
  skip if running

  // It's planned afresh, since the plan that's shown may be from before a note of the damage.
  order = copy (studio.book.orders.get(id) else return)
  plan = studio.book.plan_for(order)
  surplus = plan.ledger.values().sum(row => row.surplus).with_noun("surplus part", "surplus parts")
  detail = "This records {presses(plan.presses())} on the molds, builds {order.toy_count().with_noun("toy", "toys")} and leaves {surplus} in stock."
  if not await dialog.confirm("Ship {order.name}?", detail: detail, accept: "Ship") { return }

  day = today()
  if try_change("Shipped {order.name}.", book => book.ship(order, plan.runs, day)) {
    router.push("/orders")
  }
}

// Ships an order out of its turn, with the runs that its screen shows.
pub action ship_now(shown: Job) {
  skip if running

  (order, runs) = (shown.order, shown.plan.runs)
  detail = "This records {presses(shown.plan.presses())} on the molds and builds {order.toy_count().with_noun("toy", "toys")}."
  if not await dialog.confirm("Ship {order.name} now?", detail: detail, accept: "Ship") { return }

  screen = router.segments()
  plan = await planning.latest_plan(order.id)
  (basis, day) = (copy planning.basis, today())
  is_shipped = try_change("Shipped {order.name} out of turn.", book => {
    // Another tab may have saved in the instant since the plan was made.
    if planning.basis_of(book) != basis { fail Refusal.outdated }
    book.rush(order, runs, plan, day)
  })

  // In a large studio, the clerk may have gone elsewhere during the wait.
  if is_shipped and router.segments() == screen { router.push("/orders") }
}
