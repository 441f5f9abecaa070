// One order: the presses that it needs from each mold, its surplus, and the mold life that it uses.
import icons { Icon }
import ../forms/order_form { OrderForm }
import ../layout { Layout }
import ../pieces/item_label { Swatch, some_of }
import ../pieces/ledger_table { LedgerTable }
import ../pieces/life_bar { LifeBar }
import ../pieces/move_button { MoveButton }
import ../pieces/plan_notices { PlanNotices }
import ../pieces/plate { Plate }
import ../pieces/repair_list { RepairList }
import ../pieces/status_badge { StatusBadge }
import ../pieces/toy_picture { ToyPicture }
import ../pieces/working { Working }
import ../planning { queue_for }
import ../ranking { ranking_for }
import ../refusals { try_change }
import ../rules/molds { Mold, Run }
import ../rules/orders { Order, OrderId, Quantity }
import ../rules/parts { Color }
import ../rules/plans { Plan }
import ../rules/queue { Job, wear_ahead }
import ../rules/toys { ToyId }
import ../shipping
import ../studio
import ../words { presses }

view OrderScreen(id: Int) at "/orders/{id}" in Layout {
  live order = studio.book.orders.get(OrderId(id))

  <title>"{@order?.name else "Order"} · Toy Mold Register"</title>
  if @order is some(order) {
    <OrderDetail order={order}/>
  } else {
    <div class="empty">
      <p>"This order isn't open. It may have been shipped or removed."</p>
      <a href="/orders">"See the open orders"</a>
    </div>
  }
}

view OrderDetail(order: Order) {
  var is_editing = false
  live planned = queue_for(order.id)

  // This is none while the queue is being worked out.
  live job: Job? = @planned.jobs?.last()
  live is_possible = @job is some(job) and not job.plan.is_impossible()
  live next = studio.book.next_to_ship()
  live is_next = @next?.id == order.id

  <header>
    <hgroup>
      <a class="back" href="/orders"><Icon name={icons.arrow_left}/>"All orders"</a>
      <h1>
        "{order.name} "
        if @job is some(job) { <StatusBadge plan={job.plan}/> }
      </h1>
      <p>
        if studio.book.place_of(order.id) is some(place) {
          "Place {place} of {studio.book.orders.size}"
        }
        if @job is some(job) and not job.goes_by_todays_counts(studio.book) {
          ", planned on what's left after the orders ahead"
        }
      </p>
    </hgroup>
    <div class="row">
      <button class="ghost" on.click={@is_editing = true}><Icon name={icons.pencil}/>"Edit"</button>
      <button
        class="primary"
        disabled={not (@is_possible and @is_next)}
        on.click={shipping.ship(order.id)}
      >
        <Icon name={icons.truck}/>
        "Mold and ship"
      </button>
    </div>
  </header>
  if @is_editing {
    <OrderForm id={order.id} on.close={@is_editing = false}/>
  }
  if @is_possible and not @is_next and @next is some(next) and @job is some(job) {
    <OutOfTurn job={job} first={next}/>
  }
  <div class="card overview">
    <Quantities order={order} is_possible={@is_possible}/>
    if @job is some(job) { <Totals plan={job.plan}/> } else { <Working what="queue"/> }
  </div>
  if @job is some(job) { <Work job={job}/> }
  <UsefulRepairs key={order.id} order={order.id}/>
}

// What can be done about a possible order that isn't the first.
view OutOfTurn(job: Job, first: Order) {
  live lacking = studio.book.lacking_for(job.order, job.plan.runs)

  <p class="alert turn">
    <span>"{first.name} ships first."</span>
    if not @lacking.is_empty() {
      <span class="shortfall">"Lacking to ship it now: {some_of(@lacking)}."</span>
    }
    <span class="row">
      <MoveButton order={job.order} place={1}>"Move to the front"</MoveButton>
      <button disabled={not @lacking.is_empty()} on.click={shipping.ship_now(job)}>
        "Ship now"
      </button>
    </span>
  </p>
}

view Work(job: Job) {
  <PlanNotices plan={job.plan}/>
  <section>
    <h2>"Presses from each mold"</h2>
    if job.plan.runs.is_empty() { <p class="empty">"No mold has to run."</p> }
    <div class="cards">
      for mold in studio.book.molds.values() {
        runs = job.plan.runs.filter(run => run.mold.id == mold.id)
        if not runs.is_empty() { <MoldWork mold={mold} runs={runs}/> }
      }
    </div>
  </section>
  <section>
    <h2>"Parts and surplus"</h2>
    if job.has_other_stock(studio.book) {
      <p class="muted">"The stock here is what's left after the orders ahead, and not today's."</p>
    }
    <LedgerTable ledger={job.plan.ledger}/>
  </section>
}

view UsefulRepairs(order: OrderId) {
  live list = ranking_for(order)
  live useful = @list.latest.only_useful()

  if @list.is_working or not @useful.is_empty() {
    <section>
      <h2>"Repairs that would help this order"</h2>
      <RepairList ranking={@useful} is_working={@list.is_working}/>
    </section>
  }
}

view Quantities(order: Order, is_possible: Bool) {
  <ul class="stage">
    for id, quantity in order.quantities key id {
      toy = studio.book.toys.get(id) else continue
      <li>
        <ToyPicture toy={toy} is_wound={is_possible}/>
        <label>
          {toy.name}
          <input type="number" min="1" value={quantity} on.change={set_quantity(order, id, value)}/>
        </label>
      </li>
    }
  </ul>
}

fn set_quantity(order: Order, toy: ToyId, quantity: Quantity) {
  try_change("Changed {order.name}.", book => book.set_quantity(order.id, toy, quantity))
}

view Totals(plan: Plan) {
  rows = plan.ledger.values()

  <dl class="totals">
    <div>
      <dt>"Presses"</dt>
      <dd>{plan.presses().with_commas()}</dd>
      <dd>
        if plan.is_impossible() {
          "for what can be made"
        } else {
          "in {plan.runs.size.with_noun("run", "runs")}"
        }
      </dd>
    </div>
    <div>
      <dt>"Parts made"</dt>
      <dd>{rows.sum(row => row.made).with_commas()}</dd>
      <dd>"for {rows.sum(row => row.needed()).with_commas()} needed"</dd>
    </div>
    <div>
      <dt>"Surplus"</dt>
      <dd>{rows.sum(row => row.surplus).with_commas()}</dd>
      <dd>"{rows.sum(row => row.new_surplus()).with_commas()} newly molded"</dd>
    </div>
  </dl>
}

// The plate can show only one color at a time, just as the mold can run only one.
view MoldWork(mold: Mold, runs: List<Run>) {
  var chosen: Color? = none
  live shown = (runs.first_where(run => run.color == @chosen) else runs.first())?.color

  worn = runs.first()?.mold else return
  ahead = wear_ahead(worn, studio.book)

  <article class="card mold-card">
    <header>
      <h3>{mold.name}</h3>
      <strong class="press-count">{presses(molds.presses_in(runs))}</strong>
    </header>
    <div class="plate-area">
      <div class="row run-colors">
        for run in runs key run.color {
          if runs.size == 1 {
            <span class="color-chip"><RunLabel run={run}/></span>
          } else {
            <button
              class="plain color-chip"
              aria-pressed={run.color == @shown}
              on.click={@chosen = run.color}
            >
              <RunLabel run={run}/>
            </button>
          }
        }
      </div>
      <Plate mold={mold} color={@shown}/>
    </div>
    <div>
      <LifeBar mold={worn} planned={molds.presses_in(runs)}/>
      if ahead > 0 {
        <small class="muted">"After {presses(ahead)} for the orders ahead"</small>
      }
    </div>
  </article>
}

view RunLabel(run: Run) {
  <Swatch color={run.color}/>
  "{run.presses.with_commas()} in {run.color.name}"
}
