// The open orders, each with a summary of its plan.
import icons { Icon }
import locale
import ../forms/order_form { OrderForm }
import ../layout { Layout }
import ../pieces/item_label { item_name }
import ../pieces/move_button { MoveButton }
import ../pieces/status_badge { StatusBadge }
import ../pieces/toy_picture { ToyPicture }
import ../pieces/working { WorkingWords }
import ../planning { queue_for }
import ../rules/orders { Order }
import ../rules/plans { Plan }
import ../rules/queue { Job }
import ../studio
import ../words { presses }

view Orders() at "/orders" in Layout {
  var is_adding = false
  live planned = queue_for(none)

  <title>"Orders · Toy Mold Register"</title>
  <header>
    <hgroup>
      <h1>"Orders"</h1>
      <p>"They run in turn. Each is planned on the stock and mold life that those ahead leave."</p>
    </hgroup>
    <button class="primary" disabled={studio.book.toys.is_empty()} on.click={@is_adding = true}>
      <Icon name={icons.plus}/>"New order"
    </button>
  </header>
  if @is_adding { <OrderForm id={none} on.close={@is_adding = false}/> }
  if studio.book.toys.is_empty() {
    <p class="empty"><span>"An order needs a toy. " <a href="/toys">"Add one first"</a></span></p>
  } else if studio.book.orders.is_empty() {
    <p class="empty">"There are no open orders. Add one to see the presses that it needs."</p>
  } else if @planned.jobs is some(jobs) {
    total = queue.total_of(jobs)
    <p class="total">"{presses(total.presses)} for {total.orders.with_noun("order", "orders")}"</p>
  } else {
    <p class="total" role="status"><WorkingWords what="queue"/></p>
  }
  <div class="cards">
    for at, order in studio.book.orders.values() {
      <OrderCard order={order} place={at + 1} job={@planned.jobs?.get(at)}/>
    }
  </div>
  if not studio.book.shipments.is_empty() {
    <section>
      <h2>"Shipped"</h2>
      <div class="card">
        <ul class="list shipments">
          for at, shipment in studio.book.shipments.reversed() key at {
            <li>
              <div>{shipment.name} <small>{locale.date(shipment.day)}</small></div>
              "{shipment.toys.with_noun("toy", "toys")}, {presses(shipment.presses)}"
            </li>
          }
        </ul>
      </div>
    </section>
  }
}

// `job` is none while the queue is being worked out.
view OrderCard(order: Order, place: Int, job: Job?) {
  <article class="card order-card">
    <span class="place">"Place {place}"</span>
    <ul class="stage">
      for id, quantity in order.quantities key id {
        toy = studio.book.toys.get(id) else continue
        <li>
          <ToyPicture toy={toy}/>
          <span><strong>"{quantity.with_commas()} × "</strong>{toy.name}</span>
        </li>
      }
    </ul>
    <header>
      <hgroup>
        <h2><a href="/orders/{Int(order.id)}">{order.name}</a></h2>
        if job is some(known) {
          <p>{summary(known.plan)}</p>
          if not known.goes_by_todays_counts(studio.book) {
            <small class="muted">"After the orders ahead"</small>
          }
        } else {
          <div class="skeleton"></div>
        }
      </hgroup>
      if job is some(known) { <StatusBadge plan={known.plan}/> }
    </header>
    <Moves order={order} place={place}/>
  </article>
}

view Moves(order: Order, place: Int) {
  (is_first, is_last) = (place == 1, place == studio.book.orders.size)

  <div class="row moves" role="group" aria-label="Move {order.name}">
    <MoveButton class="ghost small" order={order} place={place - 1} disabled={is_first}>
      "Move earlier"
    </MoveButton>
    <MoveButton class="ghost small" order={order} place={place + 1} disabled={is_last}>
      "Move later"
    </MoveButton>
    <MoveButton class="ghost small" order={order} place={1} disabled={is_first}>
      "Move to the front"
    </MoveButton>
  </div>
}

fn summary(plan: Plan) -> Text {
  if plan.is_impossible() {
    "Short of {plan.missing_items().map(item => item_name(item)).join("; ")}"
  } else if plan.runs.is_empty() {
    "All from stock"
  } else {
    "{presses(plan.presses())} in {plan.runs.size.with_noun("run", "runs")}"
  }
}
