// What the forms have in common.
import calls { CallError }
import editing { Draft }
import icons { Icon }
import unicode
import widgets/dialog
import ../refusals { explain }
import ../rules/parts { Name }
import ../rules/register { Refusal, Register }
import ../studio

// A click outside doesn't close it, so a stray one can't lose a half-filled form.
pub view FormDialog(title: Str, on.close, children: view()) {
  <dialog.AlertDialog class="form-dialog" aria-label={title} on.close={on.close()}>
    <h2>{title}</h2>
    children()
  </dialog.AlertDialog>
}

pub view NameField(edit name: Draft<Name>, hint: Str) {
  <label>
    "Name"
    <input autofocus autocomplete="off" placeholder={hint} value={edit @name}/>
  </label>
}

// A name that the clerk left alone stays exactly as it is, though a backup may have padded it.
pub fn name_to_save(typed: Name, saved: Name?) -> Name {
  if saved == typed { typed } else { unicode.trim(typed) }
}

pub view FormButtons(is_new: Bool, on.remove, on.cancel) {
  <footer>
    if not is_new {
      <button type="button" class="ghost remove" on.click={on.remove()}>
        <Icon name={icons.trash_2}/>"Remove"
      </button>
    }
    <button type="button" on.click={on.cancel()}>"Cancel"</button>
    // A form may stop once to show another tab's change, and a double click would save it unseen.
    <button class="primary" on.click={if event.click_count > 1 { event.prevent_default() }}>
      "Save"
    </button>
  </footer>
}

pub view EditButton(name: Str, on.open) {
  <button class="ghost icon" aria-label="Edit {name}" data-tip="Edit" on.click={on.open()}>
    <Icon name={icons.pencil}/>
  </button>
}

// Makes a form's change. If that's refused, the form shows why, and keeps what was typed.
pub fn submit(summary: Str, make_change: pure fn(edit Register) fails Refusal | CallError) {
  studio.change(summary, make_change) catch Refusal(refusal) {
    if refusal is :name_taken(_) { fail calls.invalid(explain(refusal), field: "name") }
    fail calls.invalid(explain(refusal))
  }
}
