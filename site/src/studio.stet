// The register as this browser keeps it, and the history that Undo and Redo go through. Every
// change to the register goes through `change`, and ./bench reports each change to the runs.
import json { Json }
import storage
import extra/undo
import widgets/toasts
import ./bench { Bench, Setup }
import ./rules/register { Register }
import ./sample

pub data Saved is Json { book: Register, is_sample: Bool }

fn Saved.looks_like(self, other: Saved) -> Bool {
  @is_sample == other.is_sample and @book.looks_like(other.book)
}

// Earlier versions of the page saved here. It's only read, and stands in until the next change.
live earlier = storage.slot("register", Saved { book: sample.studio, is_sample: true })

live saved =
  storage.slot("register", @earlier.value, area: :unsent, on.outside_change: forget_history())

// What a step changed. The runs at the press refer to one register's toys and molds, so replacing
// the register changes both.
type Scope = register | runs | both

data Step { summary: Text, scope: Scope }

// How things stood between two steps. `made_by` is none for the page as it was opened.
data Version { saved: Saved, bench: Bench, made_by: Step? }

var history = undo.History<Version>.new(max_steps: 100)

// The step that made things as they are now.
var latest: Step? = none

// A drag joins the history only when it ends, since it may come back to its first `runs`.
data Drag { step: Step, before: Version, runs: List<Setup> }

var drag: Drag? = none

pub live book = @saved.value.book
pub live is_sample = @saved.value.is_sample
pub live is_unreadable = @saved.is_unreadable or (@saved.found is none and @earlier.is_unreadable)
pub live can_undo = @drag is not none or @history.can_undo()
pub live can_redo = @drag is none and @history.can_redo()

pub fn can_read(text: Str) -> Bool { json.try_decode<Saved>(text) is not none }

// A tab that was frozen hasn't heard what the others saved.
pub fn read_again() { @saved.read_again() }

// `summary` tells the clerk what was done.
pub fn change<E>(summary: Str, make_change: pure fn(edit Register) fails E) fails E {
  change_saved(summary, it => make_change(edit it.book))
}

pub fn replace_register(other: Register, is_the_sample: Bool) {
  replacement = Saved { book: other, is_sample: is_the_sample }
  @saved.read_again()
  bench.read_again()
  if not @is_unreadable and replacement.looks_like(@saved.value) and bench.has_only_first_runs() {
    bench.forget_choices()
    return
  }

  before = save(it => it = copy replacement)
  remember_change(before, Step { summary: "Replaced the register.", scope: :both })
  bench.replace_all(Bench {})
}

pub fn keep_sample() {
  change_saved("The sample is now your register.", it => it.is_sample = false)
}

data NoChange {}

// What changes nothing isn't even saved, or the other tabs would hear of it and start Undo over.
fn change_saved<E>(summary: Str, make_change: pure fn(edit Saved) fails E) fails E {
  before = save(it => {
    was = copy it
    make_change(edit it)
    if it.looks_like(was) { fail NoChange {} }
  }) catch NoChange(_) {
    return
  }

  remember_change(before, Step { summary, scope: :register })
}

// Returns what was saved before.
fn save<E>(make_change: pure fn(edit Saved) fails E) -> Saved fails E {
  @saved.change(it => {
    was = copy it
    make_change(edit it)
    was
  })
}

fn remember_change(before: Saved, step: Step) {
  bench.read_again()
  remember(before, bench.contents, step)
  offer_undo(step.summary)
}

// `runs` are those that the chosen toy had `before`. Each move of a drag joins the step that the
// first began, until `end_drag`.
pub fn remember_runs(before: Bench, runs: List<Setup>, summary: Str, is_drag: Bool) {
  @saved.read_again()
  step = Step { summary, scope: :runs }
  if not is_drag {
    remember(@saved.value, before, step)
  } else if @drag?.step != step {
    close_step()
    version = Version { saved: @saved.value, bench: before, made_by: @latest }
    @drag = Drag { step, before: version, runs }
  } else if @drag?.runs == bench.setups {
    @drag = none
  }
}

pub fn end_drag() {
  ended = @drag.take() else return
  @history.record(ended.before)
  @latest = ended.step
}

fn remember(saved_before: Saved, bench_before: Bench, step: Step) {
  close_step()
  @history.record(Version { saved: saved_before, bench: bench_before, made_by: @latest })
  @latest = step
}

// A step that's no longer the latest can't be added to, and its toast's button would take back a
// different one.
fn close_step() {
  end_drag()
  offer_undo.stop()
}

action offer_undo(summary: Text) {
  restart if running

  if await toasts.show_with_button(summary, "Undo", duration: 6s) { undo_change() }
}

pub fn undo_change() {
  var version = current_version()
  step = @latest else return
  if @history.undo(edit version) { restore(version, step, "Undid") }
}

pub fn redo_change() {
  var version = current_version()
  if @history.redo(edit version) {
    restore(version, version.made_by else panic("no step made this version"), "Redid")
  }
}

fn current_version() -> Version {
  // A tab that was frozen hasn't heard what the others saved, and so still has its history.
  @saved.read_again()
  bench.read_again()
  end_drag()
  Version { saved: @saved.value, bench: bench.contents, made_by: @latest }
}

// Brings back as much of a version as the step changed.
fn restore(take version: Version, step: Step, verb: Str) {
  close_step()
  @latest = version.made_by
  if step.scope is not :runs {
    // The runs at the press, or an open form, may still hold the id of a record that's undone.
    version.saved.book.skip_ids_of(@book)
    @saved.set(version.saved)
  }

  match step.scope {
    :register => {}
    :runs => bench.replace_runs(version.bench)
    :both => bench.replace_all(version.bench)
  }

  toasts.show("{verb}: {step.summary}")
}

// Undoing a step from before another tab's change would erase that tab's work.
pub fn forget_history() {
  close_step()
  @history.clear()
}
