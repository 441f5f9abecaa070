// What the forms have in common.
import calls { CallError, Edit }
import editing { Draft }
import icons { Icon }
import unicode
import widgets/dialog
import ../clicks { is_repeat }
import ../refusals { explain, try_change }
import ../rules/parts { Name }
import ../rules/register { Refusal, Register }
import ../studio

// A click outside doesn't close it, so a stray one can't lose a half-filled form.
pub view FormDialog(title: Str, on.close, children: view()) {
  <dialog.AlertDialog class="form-dialog" aria-label={title} on.close={on.close()}>
    <h2>{title}</h2>
    children()
  </dialog.AlertDialog>
}

pub view NameField(edit name: Draft<Name>, hint: Str) {
  <label>
    "Name"
    <input autofocus autocomplete="off" placeholder={hint} value={edit @name}/>
  </label>
}

// A name that the clerk left alone stays exactly as it is, though a backup may have padded it.
pub fn name_to_save(typed: Name, saved: Name?) -> Name {
  if saved == typed { typed } else { unicode.trim(typed) }
}

pub view FormButtons(is_new: Bool, on.remove, on.cancel) {
  <footer>
    if not is_new {
      <button type="button" class="ghost remove" on.click={on.remove()}>
        <Icon name={icons.trash_2}/>"Remove"
      </button>
    }
    <button type="button" on.click={on.cancel()}>"Cancel"</button>
    // A form may stop once to show another tab's change, and a double click would save it unseen.
    <button class="primary" on.click={if is_repeat(event) { event.prevent_default() }}>
      "Save"
    </button>
  </footer>
}

// The next row takes this one's place, where a double click would remove it too.
pub view RemoveRowButton(label: Str, on.remove) {
  <button
    type="button"
    class="ghost icon small"
    aria-label={label}
    data-tip="Remove"
    on.click={if not is_repeat(event) { on.remove() }}
  >
    <Icon name={icons.x}/>
  </button>
}

pub view EditButton(name: Str, on.open) {
  <button class="ghost icon" aria-label="Edit {name}" data-tip="Edit" on.click={on.open()}>
    <Icon name={icons.pencil}/>
  </button>
}

// Lays a form's change over the record as it's now saved, and has `write` save that. `known` is
// none for a new record. If it's refused, the form shows why, and keeps what was typed.
pub fn store<Id: Copy, Details: Owned + Copy + Equal>(
  noun: Str,
  known: Id?,
  change: Edit<Details?>,
  details_of: pure fn(Register, Id?) -> Details?,
  write: pure fn(edit Register, Id?, Details) fails Refusal | CallError,
) {
  studio.change("Saved the {noun}.", book => {
    typed = change.over(details_of(book, known)) else fail calls.invalid("Enter a name.")
    write(edit book, known, typed)
  }) catch Refusal(refusal) {
    if refusal is :name_taken(_) { fail calls.invalid(explain(refusal), field: "name") }
    fail calls.invalid(explain(refusal))
  }
}

// Returns whether the record was removed.
pub fn remove<Id: Copy>(
  noun: Str,
  known: Id?,
  take_out: pure fn(edit Register, Id) fails Refusal,
) -> Bool {
  id = copy (known else return false)
  try_change("Removed the {noun}.", book => take_out(edit book, id))
}
