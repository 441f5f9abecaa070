// Adds or changes an order, with a quantity for each toy.
import calls { Edit }
import editing { Draft }
import router
import ../pieces/toy_picture { ToyPicture }
import ../rules/orders { Order, OrderId, Quantity, max_quantity }
import ../rules/parts { Name }
import ../rules/register { Register }
import ../rules/toys { ToyId }
import ../studio
import ./form_parts { FormButtons, FormDialog, NameField, name_to_save, remove, store }

// A toy is left out of the order by a zero or a blank.
type Wanted = Int where 0 <= it <= max_quantity, "Enter a whole number up to 1,000,000."

data Line { key toy: ToyId, wanted: Wanted? }
data Details { name: Name, lines: List<Line> }

pub view OrderForm(id: OrderId?, on.close) {
  var draft = Draft.of(details_of(studio.book, id))
    .preset((edit new) => if id is none { new.lines.set(lines_of(studio.book, Map())) })

  fn save(change: Edit<Details?>) {
    store("order", id, change, details_of, write)
    on.close()
    if id is none and studio.book.orders.keys().last() is some(added) {
      router.push("/orders/{Int(added)}")
    }
  }

  <FormDialog title={if id is none { "New order" } else { "Edit order" }} on.close={on.close()}>
    <form edits={edit @draft} key={id} on.submit={save(form)}>
      <NameField name={edit @draft.name} hint="Who it's for"/>
      <fieldset>
        <legend>"How many of each toy"</legend>
        <div class="toys">
          for at, line in @draft.lines {
            toy = studio.book.toys.get(line.toy.value() else continue) else continue
            <label>
              <ToyPicture toy={toy}/>
              {toy.name}
              <input inputmode="numeric" placeholder="0" value={edit @draft.lines[at].wanted}/>
            </label>
          }
        </div>
      </fieldset>
      <FormButtons
        is_new={id is none}
        on.remove={if remove("order", id, Register.remove_order) { router.push("/orders") }}
        on.cancel={on.close()}
      />
    </form>
  </FormDialog>
}

fn lines_of(book: Register, quantities: Map<ToyId, Quantity>) -> List<Line> {
  book.toys.map((toy, _) => Line {
    toy,
    wanted: quantities.get(toy).map(quantity => Wanted(quantity)),
  })
}

fn details_of(book: Register, id: OrderId?) -> Details? {
  order = try book.orders.get(try id)
  Details { name: order.name, lines: lines_of(book, order.quantities) }
}

fn write(edit book: Register, known: OrderId?, typed: Details) {
  quantities =
    Map.of_pairs(typed.lines.filter_map(line => (line.toy, try Quantity.of(try line.wanted))))
  if quantities.is_empty() { fail calls.invalid("Order at least one toy.") }
  id = known else OrderId(book.next_id)
  name = name_to_save(typed.name, book.orders.get(id)?.name)
  book.save_order(Order { id, name, quantities })
}
