// Adds or changes a part, with its stock in each color.
import calls { Edit }
import editing { Draft }
import ../pieces/item_label { Swatch }
import ../pieces/part_picture { PartPicture }
import ../rules/parts { Color, Count, Item, Name, Part, PartId, Shape, count_in }
import ../rules/register { Register }
import ../studio
import ./form_parts { FormButtons, FormDialog, NameField, name_to_save, remove, store }

data Shelf { key color: Color, count: Count? }
data Details { name: Name, shape: Shape, shelves: List<Shelf> }

pub view PartForm(id: PartId?, on.close) {
  var draft = Draft.of(details_of(studio.book, id)).preset((edit new) => if id is none {
    new.shape.set(:body)
    new.shelves.set(Color.all.map(color => Shelf { color, count: none }))
  })

  fn save(change: Edit<Details?>) {
    store("part", id, change, details_of, write)
    on.close()
  }

  <FormDialog title={if id is none { "New part" } else { "Edit part" }} on.close={on.close()}>
    <form edits={edit @draft} key={id} on.submit={save(form)}>
      <NameField name={edit @draft.name} hint="Frog leg"/>
      <fieldset>
        <legend>"Picture"</legend>
        <div class="picture-choices">
          for choice in Shape.all {
            <button
              type="button"
              class="plain"
              aria-label={choice.name}
              aria-pressed={@draft.shape.value() == choice}
              on.click={@draft.shape.set(choice)}
            >
              <PartPicture shape={choice}/>
            </button>
          }
        </div>
      </fieldset>
      <fieldset>
        <legend>"In stock"</legend>
        <div class="stock-fields">
          for at, shelf in @draft.shelves {
            color = shelf.color.value() else continue
            <label>
              <span><Swatch color={color}/>{color.label}</span>
              <input inputmode="numeric" placeholder="0" value={edit @draft.shelves[at].count}/>
            </label>
          }
        </div>
      </fieldset>
      <FormButtons
        is_new={id is none}
        on.remove={if remove("part", id, Register.remove_part) { on.close() }}
        on.cancel={on.close()}
      />
    </form>
  </FormDialog>
}

fn details_of(book: Register, id: PartId?) -> Details? {
  part = try book.parts.get(try id)
  shelves = Color.all.map(color => {
    count = count_in(book.stock, Item { part: part.id, color })
    Shelf { color, count: if count > 0 { Count.of(count) } else { none } }
  })

  Details { name: part.name, shape: part.shape, shelves }
}

fn write(edit book: Register, known: PartId?, typed: Details) {
  id = known else PartId(book.next_id)
  name = name_to_save(typed.name, book.parts.get(id)?.name)
  book.save_part(Part { id, name, shape: typed.shape })
  for shelf in typed.shelves {
    book.set_stock(Item { part: id, color: shelf.color }, shelf.count else 0)
  }
}
