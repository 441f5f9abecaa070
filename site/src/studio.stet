// The register as this browser keeps it. Every change goes through `change`, and so can be undone.
import json { Json }
import storage
import extra/undo
import widgets/toasts
import ./bench { Bench }
import ./rules/parts { Item, Part, PartId }
import ./rules/register { Refusal, Register }
import ./rules/repairs
import ./sample

data Saved is Json { book: Register, is_sample: Bool }

// Earlier versions of the page saved here. It's only read, and stands in until the next change.
live earlier = storage.slot("register", Saved { book: sample.studio, is_sample: true })

// Undoing a step from before another tab's change would erase that tab's work.
live saved =
  storage.slot("register", @earlier.value, area: :unsent, on.outside_change: forget_history())

// The edition goes up when the register is replaced. The runs at the press refer to one edition's
// toys and molds, so they come back only with a step that's from another.
data Step { saved: Saved, edition: Int, bench: Bench }

var edition = 0
var history = undo.History<Step>.new(max_steps: 100)

pub live book = @saved.value.book
pub live is_sample = @saved.value.is_sample
pub live is_unreadable = @saved.is_unreadable or (@saved.found is none and @earlier.is_unreadable)
pub live jobs = @book.orders.values().map(order => repairs.job_for(@book, order))
pub live can_undo = @history.can_undo()
pub live can_redo = @history.can_redo()

pub fn can_read(text: Str) -> Bool { json.try_decode<Saved>(text) is not none }

// `summary` tells the clerk what was done.
pub fn change<E>(summary: Str, make_change: pure fn(edit Register) fails E) fails E {
  change_saved(summary, it => make_change(edit it.book))
}

// For a change that has no form in which to show a refusal. Returns whether it was made.
pub fn try_change(
  summary: Str,
  make_change: pure fn(edit Register) fails Refusal,
) -> ignorable Bool {
  change(summary, make_change) catch refusal {
    toasts.show(explain(refusal), kind: :error)
    return false
  }

  true
}

pub fn replace_register(other: Register, is_the_sample: Bool) {
  before = save(it => it = Saved { book: other, is_sample: is_the_sample })
  remember(before, "Replaced the register.")
  @edition += 1
  bench.replace_all(Bench {})
}

pub fn keep_sample() {
  change_saved("The sample is now your register.", it => it.is_sample = false)
}

fn change_saved<E>(summary: Str, make_change: pure fn(edit Saved) fails E) fails E {
  before = save(make_change)
  if before != @saved.value { remember(before, summary) }
}

// Returns what was saved before.
fn save<E>(make_change: pure fn(edit Saved) fails E) -> Saved fails E {
  @saved.change(it => {
    was = copy it
    make_change(edit it)
    was
  })
}

fn remember(before: Saved, summary: Str) {
  @history.record(Step { saved: before, edition: @edition, bench: bench.contents })
  offer_undo(summary)
}

// Only the latest change has a toast, so its button can't take back a different one.
action offer_undo(summary: Text) {
  restart if running

  if await toasts.show_with_button(summary, "Undo", duration: 6s) { step_back() }
}

pub fn undo_change() {
  offer_undo.stop()
  step_back()
}

fn step_back() { travel((edit steps, edit step) => steps.undo(edit step)) }

pub fn redo_change() { travel((edit steps, edit step) => steps.redo(edit step)) }

fn travel(take_step: fn(edit undo.History<Step>, edit Step) -> Bool) {
  // A tab that was frozen hasn't heard what the others saved, and so still has its history.
  @saved.read_again()

  var step = Step { saved: @saved.value, edition: @edition, bench: bench.contents }
  if not take_step(edit @history, edit step) { return }

  // The runs at the press, or an open form, may still hold the id of a record that's undone.
  step.saved.book.skip_ids_of(@book)
  @saved.set(step.saved)
  if step.edition != @edition {
    @edition = step.edition
    bench.replace_all(step.bench)
  }
}

fn forget_history() {
  offer_undo.stop()
  @history.clear()
}

pub fn explain(refusal: Refusal) -> Text {
  match refusal {
    :name_taken(name) => "The name “{name}” is already taken."
    :in_use(by) => "That can't be removed while “{by}” uses it."
    :outdated => "The register changed meanwhile, so nothing was saved. Look again, and retry."
    :too_many => "That would take a count past {parts.max_count.with_commas()}."
  }
}
