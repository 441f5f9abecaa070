// Adds or changes a mold, with the part that each cavity makes.
import calls { Edit }
import editing { Draft }
import icons { Icon }
import ../pieces/item_label { part_name, part_shape }
import ../pieces/part_picture { PartPicture }
import ../rules/cavity_edits { CavityEdit }
import ../rules/molds { Cavity, Life, Mold, MoldId, max_cavities }
import ../rules/parts { Count, Name, PartId }
import ../rules/register { Register }
import ../studio
import ./form_parts {
  FormButtons, FormDialog, NameField, RemoveRowButton, name_to_save, remove, store,
}
import ./part_picker { PartPicker, refuse_unpicked }

const both_changed = "This mold's cavities were changed elsewhere too, so nothing was saved. They're shown as they now are."

data Details { name: Name, life: Life, presses_done: Count }

pub view MoldForm(id: MoldId?, on.close) {
  var draft = Draft.of(details_of(studio.book, id)).preset((edit new) => if id is none {
    new.life.set(50_000)
    new.presses_done.set(0)
  })

  var unpicked = ""

  // The cavities aren't in the draft, which would take them and their plugs as one entry. They
  // follow the register until the clerk adds or removes one.
  var unsaved: CavityEdit? = none
  live saved = mold_in(studio.book, id)
  live cavity_edit = @unsaved else CavityEdit(@saved)

  // An edit that another tab has overtaken is shown on its own mold, until "Save" refuses it.
  live shown_on = if @cavity_edit.fits(@saved) { @saved } else { @cavity_edit.original }
  live cavities = @cavity_edit.cavities_for(@shown_on)

  fn change_cavities(make_change: fn(edit CavityEdit)) {
    var changed = copy @cavity_edit
    make_change(edit changed)
    @unsaved = if changed.changes_nothing() { none } else { changed }
  }

  fn add_cavity(part: PartId) {
    if @cavities.size < max_cavities { change_cavities(it => it.add(part)) }
  }

  fn save(change: Edit<Details?>) {
    // A tab that was frozen hasn't heard what the others saved.
    studio.read_again()
    if not @cavity_edit.fits(@saved) {
      @unsaved = none
      fail calls.invalid(both_changed)
    }

    // A full mold has no picker to clear.
    if @cavities.size < max_cavities { refuse_unpicked(@unpicked) }
    if @cavities.is_empty() { fail calls.invalid("Add at least one cavity.") }
    to_save = copy @cavity_edit
    store(
      "mold",
      id,
      change,
      details_of,
      (book, known, typed) => write(edit book, known, typed, to_save),
    )
    on.close()
  }

  <FormDialog title={if id is none { "New mold" } else { "Edit mold" }} on.close={on.close()}>
    <form edits={edit @draft} key={id} on.submit={save(form)}>
      <NameField name={edit @draft.name} hint="Frog body"/>
      <div class="life-fields">
        <label>
          "Rated life, in presses" <input inputmode="numeric" value={edit @draft.life}/>
        </label>
        <label>
          "Presses so far" <input inputmode="numeric" value={edit @draft.presses_done}/>
        </label>
      </div>
      <fieldset>
        <legend>"Cavities"</legend>
        <ol class="cavities" tabindex="-1">
          for at, cavity in @cavities key at {
            <CavityRow
              number={at + 1}
              cavity={cavity}
              is_full={@cavities.size >= max_cavities}
              on.repeat={add_cavity(cavity.part)}
              on.remove={change_cavities(it => it.remove(at))}
            />
          }
        </ol>
        if @cavities.size < max_cavities {
          <PartPicker label="Add a cavity" typed={edit @unpicked} on.pick={add_cavity(value)}/>
        } else {
          <small>"A mold can't have more than {max_cavities} cavities."</small>
        }
      </fieldset>
      <FormButtons
        is_new={id is none}
        on.remove={if remove("mold", id, Register.remove_mold) { on.close() }}
        on.cancel={on.close()}
      />
    </form>
  </FormDialog>
}

view CavityRow(number: Int, cavity: Cavity, is_full: Bool, on.repeat, on.remove) {
  <li>
    <small class="muted">"{number}"</small>
    <PartPicture shape={part_shape(cavity.part)}/>
    <span class="name">{part_name(cavity.part)}</span>
    if cavity.is_plugged() { <span class="badge warning">"Plugged"</span> }
    <button
      type="button"
      class="ghost icon small"
      aria-label="Add another like cavity {number}"
      data-tip="Add another"
      disabled={is_full}
      on.click={on.repeat()}
    >
      <Icon name={icons.copy_plus}/>
    </button>
    <RemoveRowButton label="Remove cavity {number}" on.remove={on.remove()}/>
  </li>
}

fn mold_in(book: Register, id: MoldId?) -> Mold? { book.molds.get(try id) }

fn details_of(book: Register, id: MoldId?) -> Details? {
  mold = try mold_in(book, id)
  Details { name: mold.name, life: mold.life, presses_done: mold.presses_done }
}

fn write(edit book: Register, known: MoldId?, typed: Details, cavity_edit: CavityEdit) {
  id = known else MoldId(book.next_id)
  name = name_to_save(typed.name, book.molds.get(id)?.name)
  book.revise_mold(id, name, typed.life, typed.presses_done, cavity_edit)
}
