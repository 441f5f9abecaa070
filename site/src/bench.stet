// The runs that are being tried at the press for the chosen toy, and the ways to change them. They
// change nothing in the register until they're recorded.
import ./rules/molds { Mold, Run }
import ./rules/orders { Quantity }
import ./rules/parts { Tally }
import ./rules/plans { Plan }
import ./rules/toys { Toy }
import ./studio
import ./workspace { Setup, setups_of }

const usual_presses = 300

// The toy may have been removed since it was chosen.
pub live toy: Toy? = studio.book.toys.values().first_where(each => each.id == studio.bench.toy)
  else studio.book.toys.values().first()

pub live setups = if @toy is some(chosen) {
  studio.bench.setups_for(chosen, studio.book)
} else {
  List<Setup>()
}

pub live runs = @setups.map(setup => Run {
  mold: studio.book.molds[setup.mold],
  color: setup.color,
  presses: setup.presses,
})

pub live counts_stock = studio.bench.counts_stock
pub live stock = if @counts_stock { studio.book.stock } else { Tally() }

// A new run starts in a color that the chosen toy wants from that mold.
pub fn add_run(mold: Mold) {
  wanted = @toy?.recipe.keys() else []
  color = wanted.first_where(item => mold.has_cavity_for(item.part))?.color else :white
  id = (@setups.map(setup => setup.id).max() else 0) + 1
  keep(@setups + [Setup { id, mold: mold.id, color, presses: usual_presses }])
}

pub fn change_run(changed: Setup) { keep(with_run(changed)) }

// One move of a run's slider.
pub fn drag_run(changed: Setup) {
  studio.drag_runs(copy @toy else return, copy @setups, with_run(changed))
}

fn with_run(changed: Setup) -> List<Setup> {
  @setups.map(setup => if setup.id == changed.id { changed } else { setup })
}

pub fn remove_run(id: Int) { keep(@setups.filter(setup => setup.id != id)) }

// Replaces the runs with the fewest presses that yield this many of the chosen toy. Returns their
// plan, which says if a part can't be supplied or the search was cut short.
pub fn set_up_for(quantity: Quantity) -> Plan? {
  needs = try @toy?.needs(quantity)
  plan = plans.plan(studio.book.molds.values(), @stock, needs)
  keep(setups_of(plan))
  plan
}

fn keep(changed: List<Setup>) { studio.set_runs(copy @toy else return, changed) }
