// One order: the presses that it needs from each mold, its surplus, and the mold life that it uses.
import icons { Icon }
import locale
import router
import time
import widgets/dialog
import ../forms/order_form { OrderForm }
import ../layout { Layout }
import ../pieces/item_label { Swatch, item_name, some_of }
import ../pieces/ledger_table { LedgerTable }
import ../pieces/life_bar { LifeBar, presses }
import ../pieces/plate { Plate }
import ../pieces/repair_list { RepairList }
import ../pieces/toy_picture { ToyPicture }
import ../pieces/working { Working }
import ../planning { queue_for }
import ../ranking { ranking_for }
import ../refusals { try_change }
import ../rules/molds { Mold, Run }
import ../rules/orders { Order, OrderId, Quantity }
import ../rules/parts { Color, Item, count_in }
import ../rules/plans { Plan }
import ../rules/queue { Job, wear_ahead }
import ../rules/register { Refusal }
import ../rules/toys { ToyId }
import ../studio
import ./orders_screen { StatusBadge, move }

view OrderScreen(id: Int) at "/orders/{id}" in Layout {
  live order = studio.book.orders.get(OrderId(id))

  <title>"{@order?.name else "Order"} · Toy Mold Register"</title>
  if @order is some(order) {
    <OrderDetail order={order}/>
  } else {
    <div class="empty">
      <p>"This order isn't open. It may have been shipped or removed."</p>
      <a href="/orders">"See the open orders"</a>
    </div>
  }
}

view OrderDetail(order: Order) {
  var is_editing = false
  live planned = queue_for(order.id)

  // This is none while the queue is being worked out.
  live job: Job? = @planned.jobs?.last()
  live is_possible = @job is some(job) and not job.plan.is_impossible()
  live next = studio.book.next_to_ship()
  live is_next = @next?.id == order.id

  <header>
    <hgroup>
      <a class="back" href="/orders"><Icon name={icons.arrow_left}/>"All orders"</a>
      <h1>
        "{order.name} "
        if @job is some(job) { <StatusBadge plan={job.plan}/> }
      </h1>
      <p>
        if studio.book.place_of(order.id) is some(place) {
          "Place {place} of {studio.book.orders.size}"
        }
        if @job is some(job) and not job.goes_by_todays_counts(studio.book) {
          ", planned on what's left after the orders ahead"
        }
      </p>
    </hgroup>
    <div class="row">
      <button class="ghost" on.click={@is_editing = true}><Icon name={icons.pencil}/>"Edit"</button>
      <button class="primary" disabled={not (@is_possible and @is_next)} on.click={ship(order.id)}>
        <Icon name={icons.truck}/>
        "Mold and ship"
      </button>
    </div>
  </header>
  if @is_editing {
    <OrderForm id={order.id} on.close={@is_editing = false}/>
  }
  if @is_possible and not @is_next and @next is some(next) and @job is some(job) {
    <OutOfTurn job={job} first={next}/>
  }
  <div class="card overview">
    <Quantities order={order} is_possible={@is_possible}/>
    if @job is some(job) { <Totals plan={job.plan}/> } else { <Working what="queue"/> }
  </div>
  if @job is some(job) { <Work job={job}/> }
  <UsefulRepairs key={order.id} order={order.id}/>
}

// What can be done about a possible order that isn't the first.
view OutOfTurn(job: Job, first: Order) {
  live lacking = studio.book.lacking_for(job.order, job.plan.runs)

  <p class="alert turn">
    <span>"{first.name} ships first."</span>
    if not @lacking.is_empty() {
      <span class="shortfall">"Lacking to ship it now: {some_of(@lacking)}."</span>
    }
    <span class="row">
      <button on.click={move(job.order, 1)}>"Move to the front"</button>
      <button disabled={not @lacking.is_empty()} on.click={ship_now(job)}>"Ship now"</button>
    </span>
  </p>
}

view Work(job: Job) {
  <Warnings plan={job.plan}/>
  <section>
    <h2>"Presses from each mold"</h2>
    if job.plan.runs.is_empty() { <p class="empty">"No mold has to run."</p> }
    <div class="cards">
      for mold in studio.book.molds.values() {
        runs = job.plan.runs.filter(run => run.mold.id == mold.id)
        if not runs.is_empty() { <MoldWork mold={mold} runs={runs}/> }
      }
    </div>
  </section>
  <section>
    <h2>"Parts and surplus"</h2>
    if job.has_other_stock(studio.book) {
      <p class="muted">"The stock here is what's left after the orders ahead, and not today's."</p>
    }
    <LedgerTable ledger={job.plan.ledger}/>
  </section>
}

// The register refuses the order if, while the question was open, it has lost its turn, or it or
// its runs have changed.
action ship(id: OrderId) {
  skip if running

  // It's planned afresh, since the plan that's shown may be from before a note of the damage.
  order = copy (studio.book.orders.get(id) else return)
  plan = studio.book.plan_for(order)
  surplus = plan.ledger.values().sum(row => row.surplus).with_noun("surplus part", "surplus parts")
  detail = "This records {presses(plan.presses())} on the molds, builds {order.toy_count().with_noun("toy", "toys")} and leaves {surplus} in stock."
  if not await dialog.confirm("Ship {order.name}?", detail: detail, accept: "Ship") { return }

  day = today()
  if try_change("Shipped {order.name}.", book => book.ship(order, plan.runs, day)) {
    router.push("/orders")
  }
}

// Ships an order out of its turn, with the runs that its screen shows.
action ship_now(shown: Job) {
  skip if running

  (order, runs) = (shown.order, shown.plan.runs)
  detail = "This records {presses(shown.plan.presses())} on the molds and builds {order.toy_count().with_noun("toy", "toys")}."
  if not await dialog.confirm("Ship {order.name} now?", detail: detail, accept: "Ship") { return }

  screen = router.segments()
  plan = await planning.latest_plan(order.id)
  (basis, day) = (copy planning.basis, today())
  is_shipped = try_change("Shipped {order.name} out of turn.", book => {
    // Another tab may have saved in the instant since the plan was made.
    if planning.basis_of(book) != basis { fail Refusal.outdated }
    book.rush(order, runs, plan, day)
  })

  // In a large studio, the clerk may have gone elsewhere during the wait.
  if is_shipped and router.segments() == screen { router.push("/orders") }
}

fn today() -> time.Date {
  locale.local_date(Clock.now()) else panic("the clock is out of range")
}

view UsefulRepairs(order: OrderId) {
  live list = ranking_for(order)
  live useful = @list.latest.repairs.filter(repair => repair.is_useful())
  live overhauls = @list.latest.overhauls

  if @list.is_working or not (@useful.is_empty() and @overhauls.is_empty()) {
    <section>
      <h2>"Repairs that would help this order"</h2>
      <RepairList ranking={@useful} overhauls={@overhauls} is_working={@list.is_working}/>
    </section>
  }
}

view Quantities(order: Order, is_possible: Bool) {
  <ul class="stage">
    for id, quantity in order.quantities key id {
      toy = studio.book.toys.get(id) else continue
      <li>
        <ToyPicture toy={toy} is_wound={is_possible}/>
        <label>
          {toy.name}
          <input type="number" min="1" value={quantity} on.change={set_quantity(order, id, value)}/>
        </label>
      </li>
    }
  </ul>
}

fn set_quantity(order: Order, toy: ToyId, quantity: Quantity) {
  try_change("Changed {order.name}.", book => book.set_quantity(order.id, toy, quantity))
}

view Totals(plan: Plan) {
  rows = plan.ledger.values()

  <dl class="totals">
    <div>
      <dt>"Presses"</dt>
      <dd>{plan.presses().with_commas()}</dd>
      <dd>
        if plan.is_impossible() {
          "for what can be made"
        } else {
          "in {plan.runs.size.with_noun("run", "runs")}"
        }
      </dd>
    </div>
    <div>
      <dt>"Parts made"</dt>
      <dd>{rows.sum(row => row.made).with_commas()}</dd>
      <dd>"for {rows.sum(row => row.needed()).with_commas()} needed"</dd>
    </div>
    <div>
      <dt>"Surplus"</dt>
      <dd>{rows.sum(row => row.surplus).with_commas()}</dd>
      <dd>"{rows.sum(row => row.new_surplus()).with_commas()} newly molded"</dd>
    </div>
  </dl>
}

pub const cut_short_notice =
  "So many molds share these parts that there may be a plan with fewer presses."

pub const maybe_spared_notice = "The search stopped early, so a mold might have been spared."

view Warnings(plan: Plan) {
  for item, row in plan.ledger if row.missing > 0 key item {
    <p class="alert danger">
      <Icon name={icons.ban}/>
      <span>
        <strong>"{item_name(item)}: "</strong>
        "{row.needed().with_commas()} needed, {stock_of(item, row.stock)}, and {why_not_made(item)}."
      </span>
    </p>
  }
  for mold in molds.worn_out_by(plan.runs) {
    <p class="alert warning">
      <Icon name={icons.triangle_alert}/>
      <span>
        <strong>"{mold.name}: "</strong>
        "{presses(molds.wear_on(mold.id, plan.runs))} needed, but it's rated for only {max(0, mold.life_left()).with_commas()} more"
        if wear_ahead(mold, studio.book) > 0 { " after the orders ahead." } else { "." }
      </span>
    </p>
  }
  if plan.might_have_spared() {
    <p class="alert">{maybe_spared_notice}</p>
  }
  if not plan.is_fewest {
    <p class="alert">{cut_short_notice}</p>
  }
}

fn stock_of(item: Item, count: Int) -> Text {
  is_todays = count == count_in(studio.book.stock, item)
  "{count.with_commas()} {if is_todays { "in stock" } else { "left after the orders ahead" }}"
}

fn why_not_made(item: Item) -> Str {
  has_cavity = studio.book.molds.any((_, mold) => mold.has_cavity_for(item.part))
  if has_cavity { "every cavity for it is plugged" } else { "no mold has a cavity for it" }
}

// The plate can show only one color at a time, just as the mold can run only one.
view MoldWork(mold: Mold, runs: List<Run>) {
  var chosen: Color? = none
  live shown = (runs.first_where(run => run.color == @chosen) else runs.first())?.color

  worn = runs.first()?.mold else return
  ahead = wear_ahead(worn, studio.book)

  <article class="card mold-card">
    <header>
      <h3>{mold.name}</h3>
      <strong class="press-count">{presses(molds.presses_in(runs))}</strong>
    </header>
    <div class="plate-area">
      <div class="row run-colors">
        for run in runs key run.color {
          if runs.size == 1 {
            <span class="color-chip"><RunLabel run={run}/></span>
          } else {
            <button
              class="plain color-chip"
              aria-pressed={run.color == @shown}
              on.click={@chosen = run.color}
            >
              <RunLabel run={run}/>
            </button>
          }
        }
      </div>
      <Plate mold={mold} color={@shown}/>
    </div>
    <div>
      <LifeBar mold={worn} planned={molds.presses_in(runs)}/>
      if ahead > 0 {
        <small class="muted">"After {presses(ahead)} for the orders ahead"</small>
      }
    </div>
  </article>
}

view RunLabel(run: Run) {
  <Swatch color={run.color}/>
  "{run.presses.with_commas()} in {run.color.name}"
}
