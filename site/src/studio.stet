// The register as this browser keeps it. Every change goes through `change`, and so can be undone.
import json { Json }
import storage
import extra/undo
import widgets/toasts
import ./rules/parts { Item, Part, PartId }
import ./rules/register { Refusal, Register }
import ./rules/repairs
import ./sample

data Saved is Json { book: Register, is_sample: Bool }

// Earlier versions of the page saved here. It's only read, and stands in until the next change.
live earlier = storage.slot("register", Saved { book: sample.studio, is_sample: true })

// Undoing a step from before another tab's change would erase that tab's work.
live saved =
  storage.slot("register", @earlier.value, area: :unsent, on.outside_change: forget_history())

var history = undo.History<Saved>.new(max_steps: 100)

pub live book = @saved.value.book
pub live is_sample = @saved.value.is_sample
pub live is_unreadable = @saved.is_unreadable or (@saved.found is none and @earlier.is_unreadable)
pub live jobs = @book.orders.values().map(order => repairs.job_for(@book, order))
pub live can_undo = @history.can_undo()
pub live can_redo = @history.can_redo()

// `summary` tells the clerk what was done.
pub fn change<E>(summary: Str, make_change: pure fn(edit Register) fails E) fails E {
  change_saved(summary, it => make_change(edit it.book))
}

// For a change that has no form in which to show a refusal. Returns whether it was made.
pub fn try_change(
  summary: Str,
  make_change: pure fn(edit Register) fails Refusal,
) -> ignorable Bool {
  change(summary, make_change) catch refusal {
    toasts.show(explain(refusal), kind: :error)
    return false
  }

  true
}

pub fn replace_register(other: Register, is_the_sample: Bool) {
  change_saved("Replaced the register.", it => it = Saved { book: other, is_sample: is_the_sample })
}

pub fn keep_sample() {
  change_saved("The sample is now your register.", it => it.is_sample = false)
}

fn change_saved<E>(summary: Str, make_change: pure fn(edit Saved) fails E) fails E {
  before = @saved.change(it => {
    was = copy it
    make_change(edit it)
    was
  })

  if before == @saved.value { return }
  @history.record(before)
  offer_undo(summary)
}

// Only the latest change has a toast, so its button can't take back a different one.
action offer_undo(summary: Text) {
  restart if running

  if await toasts.show_with_button(summary, "Undo", duration: 6s) { step_back() }
}

pub fn undo_change() {
  offer_undo.stop()
  step_back()
}

fn step_back() { travel((edit steps, edit value) => steps.undo(edit value)) }

pub fn redo_change() { travel((edit steps, edit value) => steps.redo(edit value)) }

fn travel(take_step: fn(edit undo.History<Saved>, edit Saved) -> Bool) {
  // A tab that was frozen hasn't heard what the others saved, and so still has its history.
  @saved.read_again()

  var value = copy @saved.value
  if not take_step(edit @history, edit value) { return }

  // The runs at the press, or an open form, may still hold the id of a record that's undone.
  value.book.skip_ids_of(@book)
  @saved.set(value)
}

fn forget_history() {
  offer_undo.stop()
  @history.clear()
}

pub fn explain(refusal: Refusal) -> Text {
  match refusal {
    :name_taken(name) => "The name “{name}” is already taken."
    :in_use(by) => "That can't be removed while “{by}” uses it."
    :outdated => "The register changed meanwhile, so nothing was saved. Look again, and retry."
    :too_many => "That would take a count past {parts.max_count.with_commas()}."
  }
}
