// The runs that are being tried at the press, for each toy. They change nothing in the register
// until they're recorded, so they're saved apart from it. Each change to them is a step of Undo,
// but choosing a toy or counting the stock isn't.
import json { Json }
import storage
import ./rules/molds { Mold, MoldId, Run }
import ./rules/orders { Quantity }
import ./rules/parts { Color, Count, Tally }
import ./rules/plans { Plan }
import ./rules/toys { Toy, ToyId }
import ./studio

pub data Setup is Json { key id: Int, mold: MoldId, color: Color, presses: Count }

pub data Bench is Json {
  toy: ToyId? = none,
  setups: Map<ToyId, List<Setup>> = Map(),
  counts_stock: Bool = false,
}

pub const usual_quantity = 600
const usual_presses = 300

// Earlier versions of the page saved here. It's only read, and stands in until the next change.
live earlier = storage.slot("bench", Bench {})

live saved =
  storage.slot("bench", @earlier.value, area: :unsent, on.outside_change: hear_other_tab())

// The runs as this tab last knew them, to tell whether another has changed them or only chosen a
// toy.
var known_runs = @saved.value.setups

pub live contents = @saved.value

// The toy or a mold may have been removed since it was chosen.
pub live toy: Toy? = studio.book.toys.values().first_where(each => each.id == @saved.value.toy)
  else studio.book.toys.values().first()

pub live setups = if @toy is some(chosen) { setups_for(chosen) } else { List<Setup>() }

pub live runs = @setups.map(setup => Run {
  mold: studio.book.molds[setup.mold],
  color: setup.color,
  presses: setup.presses,
})

pub live counts_stock = @saved.value.counts_stock
pub live stock = if @counts_stock { studio.book.stock } else { Tally() }

fn setups_for(chosen: Toy) -> List<Setup> {
  kept = @saved.value.setups.get(chosen.id) else return first_setups(chosen)
  kept.filter(setup => studio.book.molds.has(setup.mold))
}

// A toy starts with the runs that it would take if no cavity were plugged. So they stay as they are
// while cavities are plugged and repaired, and show what the plugs cost.
fn first_setups(chosen: Toy) -> List<Setup> {
  whole_molds = studio.book.molds.values().map(mold => mold.fully_repaired())
  setups_of(plans.plan(whole_molds, Tally(), chosen.needs(usual_quantity)))
}

fn setups_of(plan: Plan) -> List<Setup> {
  in_order = plan.runs.sorted_by(run => Int(run.mold.id))
  List.filled_by(in_order.size, id => {
    run = in_order[id]
    Setup { id, mold: run.mold.id, color: run.color, presses: run.presses }
  })
}

fn keep(changed: List<Setup>, is_drag: Bool = false) {
  chosen = copy @toy else return
  read_again()
  was = setups_for(chosen)
  if are_alike(changed, was) { return }
  before = save(it => it.setups[chosen.id] = copy changed)
  studio.remember_runs(before, was, "Changed the runs for {chosen.name}.", is_drag)
}

// The ids only tell a toy's runs apart.
fn are_alike(some_setups: [Setup], others: [Setup]) -> Bool {
  some_setups.map(setup => Setup { ..setup, id: 0 })
    == others.map(setup => Setup { ..setup, id: 0 })
}

// Whether each toy has the runs that it would start with.
pub fn has_only_first_runs() -> Bool {
  studio.book.toys.all(
    (id, each) => not @saved.value.setups.has(id) or are_alike(setups_for(each), first_setups(each))
  )
}

pub fn forget_choices() { @saved.change(it => it = Bench { setups: it.setups }) }

// Another register may use the same ids for other toys and molds.
pub fn replace_all(other: Bench) { _ = save(it => it = copy other) }

pub fn replace_runs(other: Bench) { _ = save(it => it.setups = other.setups) }

// Returns what was saved before.
fn save(make_change: pure fn(edit Bench)) -> Bench {
  read_again()
  before = @saved.change(it => {
    was = copy it
    make_change(edit it)
    was
  })

  @known_runs = @saved.value.setups
  before
}

pub fn read_again() { @saved.read_again() }

fn hear_other_tab() {
  if @saved.value.setups != @known_runs { studio.forget_history() }
  @known_runs = @saved.value.setups
}

pub fn choose_toy(id: ToyId) { @saved.change(it => it.toy = id) }

pub fn count_stock(is_on: Bool) { @saved.change(it => it.counts_stock = is_on) }

// A new run starts in a color that the chosen toy wants from that mold.
pub fn add_run(mold: Mold) {
  wanted = @toy?.recipe.keys() else []
  color = wanted.first_where(item => mold.has_cavity_for(item.part))?.color else :white
  id = (@setups.map(setup => setup.id).max() else 0) + 1
  keep(@setups + [Setup { id, mold: mold.id, color, presses: usual_presses }])
}

pub fn change_run(changed: Setup, is_drag: Bool = false) {
  keep(@setups.map(setup => if setup.id == changed.id { changed } else { setup }), is_drag: is_drag)
}

pub fn remove_run(id: Int) { keep(@setups.filter(setup => setup.id != id)) }

// Replaces the runs with the fewest presses that yield this many of the chosen toy. Returns their
// plan, which says if a part can't be supplied or the search was cut short.
pub fn set_up_for(quantity: Quantity) -> Plan? {
  needs = try @toy?.needs(quantity)
  plan = plans.plan(studio.book.molds.values(), @stock, needs)
  keep(setups_of(plan))
  plan
}
