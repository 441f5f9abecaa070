// The open orders, each with a summary of its plan.
import icons { Icon }
import locale
import ../forms/order_form { OrderForm }
import ../layout { Layout }
import ../pieces/item_label { item_name }
import ../pieces/life_bar { presses }
import ../pieces/toy_picture { ToyPicture }
import ../rules/molds
import ../rules/plans { Plan }
import ../rules/repairs { Job }
import ../studio

view Orders() at "/orders" in Layout {
  var is_adding = false

  <title>"Orders · Toy Mold Register"</title>
  <header>
    <hgroup>
      <h1>"Orders"</h1>
      <p>"Each is planned as if it were the next to run, with all of today's stock."</p>
    </hgroup>
    <button class="primary" disabled={studio.book.toys.is_empty()} on.click={@is_adding = true}>
      <Icon name={icons.plus}/>"New order"
    </button>
  </header>
  if @is_adding { <OrderForm id={none} on.close={@is_adding = false}/> }
  if studio.book.toys.is_empty() {
    <p class="empty"><span>"An order needs a toy. " <a href="/toys">"Add one first"</a></span></p>
  } else if studio.jobs.is_empty() {
    <p class="empty">"There are no open orders. Add one to see the presses that it needs."</p>
  }
  <div class="cards">
    for job in studio.jobs key job.order.id { <OrderCard job={job}/> }
  </div>
  if not studio.book.shipments.is_empty() {
    <section>
      <h2>"Shipped"</h2>
      <div class="card">
        <ul class="list shipments">
          for at, shipment in studio.book.shipments.reversed() key at {
            <li>
              <div>{shipment.name} <small>{locale.date(shipment.day)}</small></div>
              "{shipment.toys.with_noun("toy", "toys")}, {presses(shipment.presses)}"
            </li>
          }
        </ul>
      </div>
    </section>
  }
}

view OrderCard(job: Job) {
  <article class="card order-card">
    <ul class="stage">
      for id, quantity in job.order.quantities key id {
        toy = studio.book.toys.get(id) else continue
        <li>
          <ToyPicture toy={toy}/>
          <span><strong>"{quantity.with_commas()} × "</strong>{toy.name}</span>
        </li>
      }
    </ul>
    <header>
      <hgroup>
        <h2><a href="/orders/{Int(job.order.id)}">{job.order.name}</a></h2>
        <p>{summary(job.plan)}</p>
      </hgroup>
      <StatusBadge plan={job.plan}/>
    </header>
  </article>
}

fn summary(plan: Plan) -> Text {
  if plan.is_impossible() {
    "Short of {plan.missing_items().map(item => item_name(item)).join("; ")}"
  } else if plan.runs.is_empty() {
    "All from stock"
  } else {
    "{presses(plan.presses())} in {plan.runs.size.with_noun("run", "runs")}"
  }
}

pub view StatusBadge(plan: Plan) {
  if plan.is_impossible() {
    <span class="badge danger">"Impossible"</span>
  } else if not molds.worn_out_by(plan.runs).is_empty() {
    <span class="badge warning">"Outlasts a mold"</span>
  } else {
    <span class="badge success">"Ready"</span>
  }
}
