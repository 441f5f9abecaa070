// Adds or changes a mold, with the part that each cavity makes.
import calls { Edit }
import editing { Draft }
import icons { Icon }
import unicode
import ../pieces/item_label { part_name, part_shape }
import ../pieces/part_picture { PartPicture }
import ../rules/molds { Cavity, Life, Mold, MoldId, max_cavities }
import ../rules/parts { Count, Name, PartId }
import ../rules/register { Register }
import ../studio
import ./form_parts { FormButtons, FormDialog, NameField, submit }
import ./part_picker { PartPicker, refuse_unpicked }

data Details { name: Name, life: Life, presses_done: Count, cavities: List<Cavity> }

pub view MoldForm(id: MoldId?, on.close) {
  var draft = Draft.of(details_of(studio.book, id)).preset((edit new) => if id is none {
    new.life.set(50_000)
    new.presses_done.set(0)
  })

  var unpicked = ""
  live cavities = @draft.cavities.filter_map(cavity => cavity.value())

  fn add_cavity(part: PartId) {
    if @cavities.size < max_cavities { @draft.cavities.push(Draft.of(Cavity { part })) }
  }

  fn save(change: Edit<Details?>) {
    // A full mold has no picker to clear.
    if @cavities.size < max_cavities { refuse_unpicked(@unpicked) }
    store(id, change)
    on.close()
  }

  fn remove() {
    known = copy (id else return)
    if studio.try_change("Removed the mold.", book => book.remove_mold(known)) { on.close() }
  }

  <FormDialog title={if id is none { "New mold" } else { "Edit mold" }} on.close={on.close()}>
    <form edits={edit @draft} key={id} on.submit={save(form)}>
      <NameField name={edit @draft.name} hint="Frog body"/>
      <div class="life-fields">
        <label>
          "Rated life, in presses" <input inputmode="numeric" value={edit @draft.life}/>
        </label>
        <label>
          "Presses so far" <input inputmode="numeric" value={edit @draft.presses_done}/>
        </label>
      </div>
      <fieldset>
        <legend>"Cavities"</legend>
        <ol class="cavities" tabindex="-1">
          for at, cavity in @cavities key at {
            <CavityRow
              number={at + 1}
              cavity={cavity}
              is_full={@cavities.size >= max_cavities}
              on.repeat={add_cavity(cavity.part)}
              on.remove={_ = @draft.cavities.remove(at)}
            />
          }
        </ol>
        if @cavities.size < max_cavities {
          <PartPicker label="Add a cavity" typed={edit @unpicked} on.pick={add_cavity(value)}/>
        } else {
          <small>"A mold can't have more than {max_cavities} cavities."</small>
        }
      </fieldset>
      <FormButtons is_new={id is none} on.remove={remove()} on.cancel={on.close()}/>
    </form>
  </FormDialog>
}

view CavityRow(number: Int, cavity: Cavity, is_full: Bool, on.repeat, on.remove) {
  <li>
    <small class="muted">"{number}"</small>
    <PartPicture shape={part_shape(cavity.part)}/>
    <span class="name">{part_name(cavity.part)}</span>
    if cavity.is_plugged() { <span class="badge warning">"Plugged"</span> }
    <button
      type="button"
      class="ghost icon small"
      aria-label="Add another like cavity {number}"
      data-tip="Add another"
      disabled={is_full}
      on.click={on.repeat()}
    >
      <Icon name={icons.copy_plus}/>
    </button>
    // The next cavity takes this one's place, where a double click would remove it too.
    <button
      type="button"
      class="ghost icon small"
      aria-label="Remove cavity {number}"
      data-tip="Remove"
      on.click={if event.click_count < 2 { on.remove() }}
    >
      <Icon name={icons.x}/>
    </button>
  </li>
}

fn details_of(book: Register, id: MoldId?) -> Details? {
  mold = try book.molds.get(try id)
  Details {
    name: mold.name,
    life: mold.life,
    presses_done: mold.presses_done,
    cavities: mold.cavities,
  }
}

fn store(known: MoldId?, change: Edit<Details?>) {
  submit("Saved the mold.", book => {
    typed = change.over(details_of(book, known)) else fail calls.invalid("Enter a name.")
    if typed.cavities.is_empty() { fail calls.invalid("Add at least one cavity.") }
    book.save_mold(Mold {
      id: known else MoldId(book.next_id),
      name: unicode.trim(typed.name),
      cavities: typed.cavities,
      life: typed.life,
      presses_done: typed.presses_done,
    })
  })
}
