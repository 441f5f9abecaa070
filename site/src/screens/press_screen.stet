// The first screen: try some runs, and see how many whole toys they yield.
import icons { Icon }
import ../bench
import ../layout { Layout }
import ../pieces/item_label { ItemLabel }
import ../pieces/ledger_table { LedgerTable }
import ../pieces/plan_notices { announce_notices }
import ../pieces/share_bar { ShareBar }
import ../pieces/toy_picture { ToyPicture }
import ../rules/orders { Quantity }
import ../rules/toys { Toy }
import ../studio
import ../workspace { usual_quantity }
import ./press_runs { RunList }

view Press() at "/" in Layout {
  <title>"Toy Mold Register"</title>
  <header>
    <hgroup>
      <h1>"How many whole toys?"</h1>
      <p>"Set the presses, and click a cavity to plug or repair it."</p>
    </hgroup>
    <ToyChooser/>
  </header>
  if bench.toy is some(toy) {
    <div class="press">
      <RunList key={toy.id}/>
      <Outcome toy={toy}/>
    </div>
    if not bench.runs.is_empty() {
      <section>
        <h2>"Where the parts go"</h2>
        <LedgerTable ledger={toy.yield_from(bench.stock, bench.runs).ledger}/>
      </section>
    }
  } else {
    <div class="empty">
      <p>
        "There's no toy to count yet. Record your molds, and then a toy that's made from their parts."
      </p>
      <div class="row">
        <a class="button" href="/molds">"Go to the molds"</a>
        <a class="button" href="/toys">"Go to the toys"</a>
      </div>
    </div>
  }
}

view ToyChooser() {
  <div class="toy-chooser" role="group" aria-label="Toy to count">
    for toy in studio.book.toys.values() {
      <button
        class="plain"
        aria-pressed={toy.id == bench.toy?.id}
        on.click={studio.choose_toy(toy.id)}
      >
        <ToyPicture toy={toy}/>
        {toy.name}
      </button>
    }
  </div>
}

view Outcome(toy: Toy) {
  live count = toy.whole_toys(bench.stock, bench.runs)
  live lost = toy.lost_to_plugs(bench.stock, bench.runs)

  <aside class="card outcome">
    <div class="stage headline">
      <ToyPicture toy={toy} is_wound={@count > 0}/>
      <p role="status">
        <strong class="count">{@count.with_commas()}</strong>
        if @count == 1 { " whole toy" } else { " whole toys" }
        if @lost > 0 {
          " "
          <span class="badge danger">"{@lost.with_commas()} lost to plugged cavities"</span>
        }
      </p>
    </div>
    <Supplies toy={toy} count={@count}/>
    <label>
      <input
        type="checkbox"
        role="switch"
        checked={bench.counts_stock}
        on.change={studio.count_stock(checked)}
      />
      "Count the stock too"
    </label>
    <SetUpForm/>
  </aside>
}

// A bar for each part. The shortest ones set the count, and what's past the count is left over.
view Supplies(toy: Toy, count: Int) {
  supplies = toy.enough_for(bench.stock, bench.runs)
  most = supplies.map(((_, toys)) => toys).max() else 0

  <div class="supplies">
    <h2>"Enough of each part for"</h2>
    <ul>
      for (item, toys) in supplies key item {
        <li class.scarcest={toys == count}>
          <ItemLabel item={item}/>
          <ShareBar used={count} surplus={toys - count} full={most}/>
          <strong>{toys.with_commas()}</strong>
        </li>
      }
    </ul>
  </div>
}

view SetUpForm() {
  fn set_up(quantity: Quantity) {
    if bench.set_up_for(quantity) is some(plan) { announce_notices(plan) }
  }

  <form class="set-up" on.submit={set_up(form)}>
    <label>
      "Toys wanted" <input name="quantity" inputmode="numeric" value={usual_quantity}/>
    </label>
    <button><Icon name={icons.wand_sparkles}/>"Set up the runs"</button>
  </form>
}
