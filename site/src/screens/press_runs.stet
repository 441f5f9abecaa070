// The runs that are being tried at the press, each with its mold, its color and its presses.
import icons { Icon }
import widgets/dialog
import widgets/menus
import ../bench
import ../pieces/color_select { ColorSelect }
import ../pieces/life_bar { LifeBar }
import ../pieces/plate { Plate }
import ../refusals { try_change }
import ../rules/ledger
import ../rules/molds { Run }
import ../rules/parts { Count, Tally }
import ../studio
import ../words { presses }
import ../workspace { Setup }

pub view RunList() {
  <div class="runs" tabindex="-1">
    for at, setup in bench.setups { <RunCard number={at + 1} setup={setup}/> }
    if studio.book.molds.is_empty() {
      <p class="empty">
        <span>"There's nothing to press yet. " <a href="/molds">"Add a mold"</a></span>
      </p>
    } else {
      if bench.setups.is_empty() {
        <p class="empty">"No runs are set up. Add one for each mold and color."</p>
      }
      <div class="row run-buttons">
        <menus.Menu>
          view label() { <Icon name={icons.plus}/> "Add a run" }
          for mold in studio.book.molds.values() {
            <menus.MenuItem on.click={bench.add_run(mold)}>{mold.name}</menus.MenuItem>
          }
        </menus.Menu>
        <button disabled={molds.presses_in(bench.runs) == 0} on.click={record(bench.runs)}>
          <Icon name={icons.package_plus}/>
          "Record these runs"
        </button>
      </div>
    }
  </div>
}

action record(runs: List<Run>) {
  skip if running

  total = presses(molds.presses_in(runs))
  made = ledger.draw_up(Tally(), runs, Tally()).values().sum(row => row.made)
  detail =
    "This records {total} on the molds, and adds {made.with_noun("part", "parts")} to the stock."
  if await dialog.confirm("Have these runs been made?", detail: detail, accept: "Record") {
    try_change("Recorded {total}.", book => book.record_runs(runs))
  }
}

view RunCard(number: Int, setup: Setup) {
  // The slider's end stretches to fit a typed number, and mustn't shrink during a drag.
  var reach = 1000
  live slider_end = max(@reach, setup.presses)

  fn slide_to(count: Count) {
    @reach = @slider_end
    bench.drag_run(Setup { ..setup, presses: count })
  }

  mold = studio.book.molds.get(setup.mold) else return

  <article class="card run">
    <Plate mold={mold} color={setup.color}/>
    <div class="controls">
      <header>
        <h2>{mold.name}</h2>
        <button
          class="ghost icon small"
          aria-label="Remove run {number}"
          data-tip="Remove this run"
          on.click={bench.remove_run(setup.id)}
        >
          <Icon name={icons.x}/>
        </button>
      </header>
      <div class="fields">
        <ColorSelect
          color={setup.color}
          label="Color of run {number}"
          on.choose={bench.change_run(Setup { ..setup, color: value })}
        />
        <span class="input">
          <input
            inputmode="numeric"
            aria-label="Presses in run {number}"
            value={setup.presses}
            on.change={bench.change_run(Setup { ..setup, presses: value })}
          />
          <span>"presses"</span>
        </span>
      </div>
      // A drag that ends where it began has no change event, so the next press ends it too.
      <input
        type="range"
        aria-label="Slider for run {number}"
        min="0"
        max={@slider_end}
        value={setup.presses}
        on.input={slide_to(value)}
        on.change={studio.end_drag()}
        on.pointerdown={studio.end_drag()}
      />
      <LifeBar mold={mold} planned={molds.wear_on(mold.id, bench.runs)}/>
    </div>
  </article>
}
