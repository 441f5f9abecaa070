// The register and the runs at the press, as this browser keeps them. Each change to either is a
// step of Undo, and goes through `save_if_changed`.
import json
import storage
import widgets/toasts
import ./history { History, Step }
import ./rules/register { Register }
import ./rules/toys { Toy, ToyId }
import ./sample
import ./workspace { Bench, NoChange, Saved, Scope, Setup, Workspace }

// Earlier versions of the page saved here. They're only read, and stand in until the next change.
live earlier = storage.slot("register", Saved { book: sample.studio, is_sample: true })
live earlier_bench = storage.slot("bench", Bench {})

live saved =
  storage.slot("register", @earlier.value, area: :unsent, on.outside_change: forget_steps())

live saved_bench =
  storage.slot("bench", @earlier_bench.value, area: :unsent, on.outside_change: hear_other_bench())

// The runs as this tab last knew them, to tell whether another has changed them or only chosen a
// toy.
var known_runs = @saved_bench.value.setups
var steps = History()

pub live book = @saved.value.book
pub live is_sample = @saved.value.is_sample
pub live is_unreadable = @saved.is_unreadable or (@saved.found is none and @earlier.is_unreadable)
pub live bench = @saved_bench.value
pub live can_undo = @steps.can_undo()
pub live can_redo = @steps.can_redo()

live current = Workspace { saved: @saved.value, bench: @bench, is_stand_in: @is_unreadable }

pub fn can_read(text: Str) -> Bool { json.try_decode<Saved>(text) is not none }

// A tab that was frozen hasn't heard what the others saved. Every step, Undo and Redo begins with
// this, so another file needs it only to decide something before it takes a step.
pub fn read_again() {
  @saved.read_again()
  @saved_bench.read_again()
}

// Undoing a step from before another tab's change would erase that tab's work.
fn forget_steps() {
  @steps = History()
  offer_undo.stop()
}

fn hear_other_bench() {
  if @bench.setups != @known_runs { forget_steps() }
  @known_runs = @bench.setups
}

// `summary` tells the clerk what was done.
pub fn change<E>(summary: Str, make_change: pure fn(edit Register) fails E) fails E {
  take_step(Step { summary, scope: :register }, it => make_change(edit it.saved.book))
}

pub fn keep_sample() {
  step = Step { summary: "The sample is now your register.", scope: :register }
  take_step(step, it => it.saved.is_sample = false)
}

pub fn replace_register(other: Register, is_the_sample: Bool) {
  fresh = Workspace { saved: Saved { book: other, is_sample: is_the_sample }, bench: Bench {} }
  step = Step { summary: "Replaced the register.", scope: :both }
  if not take_step(step, it => it = copy fresh) {
    // The choices at the press start afresh even so.
    @saved_bench.change(it => it = Bench { setups: it.setups })
  }
}

// These two choices aren't steps.
pub fn choose_toy(id: ToyId) { @saved_bench.change(it => it.toy = id) }

pub fn count_stock(is_on: Bool) { @saved_bench.change(it => it.counts_stock = is_on) }

pub fn set_runs(toy: Toy, setups: List<Setup>) {
  take_step(step_for_runs(toy), it => it.bench.setups[toy.id] = copy setups)
}

// One move of a slider, from the runs that were `shown`. It joins the step that the first move
// began, until `end_drag`.
pub fn drag_runs(toy: Toy, shown: List<Setup>, setups: List<Setup>) {
  step = step_for_runs(toy)
  before = save_if_changed(step.scope, it => it.bench.setups[toy.id] = copy setups) else return
  if @steps.is_dragging(step) { return @steps.move_drag(@current) }

  // A toy's first runs take a search to work out, which mustn't be done again at each move.
  var start = copy before
  if not start.bench.setups.has(toy.id) { start.bench.setups[toy.id] = copy shown }
  @steps.begin_drag(step, before, start)
  offer_undo.stop()
}

pub fn end_drag() { @steps.end_drag() }

fn step_for_runs(toy: Toy) -> Step {
  Step { summary: "Changed the runs for {toy.name}.", scope: :runs }
}

// Returns false if it changed nothing.
fn take_step<E>(step: Step, make_change: pure fn(edit Workspace) fails E) -> ignorable Bool
    fails E {
  before = save_if_changed(step.scope, make_change) else return false
  @steps.record(step, before)
  if step.scope is :runs { offer_undo.stop() } else { offer_undo(step.summary) }
  true
}

// Returns how things stood before, or none if it changed nothing. Then nothing is even saved, or
// the other tabs would hear of it and start Undo over.
fn save_if_changed<E>(scope: Scope, make_change: pure fn(edit Workspace) fails E) -> Workspace?
    fails E {
  read_again()
  known = copy @current
  made = (if scope is :runs {
    known.try_out(scope, make_change)
  } else {
    @saved.change(newest => {
      tried = Workspace { ..known, saved: copy newest }.try_out(scope, make_change)
      newest = tried.after.saved
      tried
    })
  }) catch NoChange(_) {
    return none
  }

  save_bench(made.after.bench, scope)
  made.before
}

// Saves as much of it as is in the scope.
fn save_bench(changed: Bench, scope: Scope) {
  match scope {
    :register => {}
    :runs => @saved_bench.change(it => it.setups = changed.setups)
    :both => @saved_bench.change(it => it = copy changed)
  }

  @known_runs = @bench.setups
}

// It's stopped once its step is no longer the latest, since its button would then take back a
// different one.
action offer_undo(summary: Text) {
  restart if running

  if await toasts.show_with_button(summary, "Undo", duration: 6s) { undo_change() }
}

pub fn undo_change() {
  read_again()
  if @steps.undo(@current) is some((step, before)) { restore(before, step, "Undid") }
}

pub fn redo_change() {
  read_again()
  if @steps.redo(@current) is some((step, after)) { restore(after, step, "Redid") }
}

// Brings back as much of a version as the step changed.
fn restore(take version: Workspace, step: Step, verb: Str) {
  offer_undo.stop()
  if step.scope is not :runs {
    // The runs at the press, or an open form, may still hold the id of a record that's undone.
    version.saved.book.skip_ids_of(@book)
    @saved.set(version.saved)
  }

  save_bench(version.bench, step.scope)
  toasts.show("{verb}: {step.summary}")
}
