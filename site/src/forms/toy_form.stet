// Adds or changes a toy, with the parts that go into one.
import calls { Edit }
import editing { Draft }
import ../pieces/color_select { ColorSelect }
import ../pieces/item_label { part_name, part_shape }
import ../pieces/part_picture { PartPicture }
import ../pieces/toy_picture { FigurePicture }
import ../rules/parts { Color, Item, Name, PartId }
import ../rules/register { Register }
import ../rules/toys { Figure, PerToy, Toy, ToyId }
import ../studio
import ./form_parts {
  FormButtons, FormDialog, NameField, RemoveRowButton, name_to_save, remove, store,
}
import ./part_picker { PartPicker, refuse_unpicked }

data Line { item: Item, count: PerToy }
data Details { name: Name, figure: Figure, lines: List<Line> }

pub view ToyForm(id: ToyId?, on.close) {
  var draft = Draft.of(details_of(studio.book, id))
    .preset((edit new) => if id is none { new.figure.set(:box) })
  var unpicked = ""
  live items = @draft.lines.filter_map(line => line.item.value())

  // The next part is often the same color as the last.
  fn add_line(part: PartId) {
    color = @items.last()?.color else Color.red
    @draft.lines.push(Draft.of(Line { item: Item { part, color }, count: 1 }))
  }

  fn save(change: Edit<Details?>) {
    refuse_unpicked(@unpicked)
    store("toy", id, change, details_of, write)
    on.close()
  }

  <FormDialog title={if id is none { "New toy" } else { "Edit toy" }} on.close={on.close()}>
    <form edits={edit @draft} key={id} on.submit={save(form)}>
      <NameField name={edit @draft.name} hint="Hopping Frog"/>
      <fieldset>
        <legend>"Picture"</legend>
        <div class="picture-choices">
          for choice in Figure.all {
            <button
              type="button"
              class="plain"
              aria-label={choice.name}
              aria-pressed={@draft.figure.value() == choice}
              on.click={@draft.figure.set(choice)}
            >
              <FigurePicture figure={choice} items={@items}/>
            </button>
          }
        </div>
      </fieldset>
      <fieldset>
        <legend>"Parts in one toy"</legend>
        <ul class="lines" tabindex="-1">
          for at in 0..@draft.lines.size {
            <LineFields
              number={at + 1}
              line={edit @draft.lines[at]}
              on.remove={_ = @draft.lines.remove(at)}
            />
          }
        </ul>
        <PartPicker label="Add a part" typed={edit @unpicked} on.pick={add_line(value)}/>
      </fieldset>
      <FormButtons
        is_new={id is none}
        on.remove={if remove("toy", id, Register.remove_toy) { on.close() }}
        on.cancel={on.close()}
      />
    </form>
  </FormDialog>
}

view LineFields(number: Int, edit line: Draft<Line>, on.remove) {
  item = @line.item.value() else return

  <li>
    <PartPicture shape={part_shape(item.part)} color={item.color}/>
    <span class="name">{part_name(item.part)}</span>
    <ColorSelect
      color={item.color}
      label="Color of part {number}"
      on.choose={@line.item.color.set(value)}
    />
    <input inputmode="numeric" aria-label="Count of part {number}" value={edit @line.count}/>
    <RemoveRowButton label="Remove part {number}" on.remove={on.remove()}/>
  </li>
}

fn details_of(book: Register, id: ToyId?) -> Details? {
  toy = try book.toys.get(try id)
  Details {
    name: toy.name,
    figure: toy.figure,
    lines: toy.recipe.map((item, count) => Line { item, count }),
  }
}

fn write(edit book: Register, known: ToyId?, typed: Details) {
  recipe = Map.of(typed.lines, line => (line.item, line.count))
  if recipe.is_empty() { fail calls.invalid("Add at least one part.") }
  if recipe.size < typed.lines.size {
    fail calls.invalid("A part is listed twice in one color. Keep one line, and raise its count.")
  }

  id = known else ToyId(book.next_id)
  name = name_to_save(typed.name, book.toys.get(id)?.name)
  book.save_toy(Toy { id, name, figure: typed.figure, recipe })
}
