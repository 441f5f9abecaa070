// Every toy, with the parts that go into one.
import icons { Icon }
import ../forms/form_parts { EditButton }
import ../forms/toy_form { ToyForm }
import ../layout { Layout }
import ../pieces/item_label { ItemLabel }
import ../pieces/toy_picture { ToyPicture }
import ../rules/toys { Toy }
import ../studio

view Toys() at "/toys" in Layout {
  var is_adding = false

  <title>"Toys · Toy Mold Register"</title>
  <header>
    <hgroup>
      <h1>"Toys"</h1>
      <p>"The parts that go into one of each."</p>
    </hgroup>
    <button class="primary" on.click={@is_adding = true}><Icon name={icons.plus}/>"New toy"</button>
  </header>
  if @is_adding { <ToyForm id={none} on.close={@is_adding = false}/> }
  if studio.book.toys.is_empty() {
    <p class="empty">"There are no toys yet. Add one, and list the parts that go into it."</p>
  }
  <div class="cards toy-cards">
    for toy in studio.book.toys.values() { <ToyCard toy={toy}/> }
  </div>
}

view ToyCard(toy: Toy) {
  var is_editing = false

  from_stock = toy.whole_toys(studio.book.stock, [])

  <article class="card toy-card">
    <div class="stage"><ToyPicture toy={toy}/></div>
    <header>
      <hgroup>
        <h2>{toy.name}</h2>
        <p>
          if from_stock > 0 {
            "The stock builds {from_stock.with_commas()}"
          } else {
            "Needs molding first"
          }
        </p>
      </hgroup>
      <EditButton name={toy.name} on.open={@is_editing = true}/>
    </header>
    <ul class="recipe">
      for item, count in toy.recipe key item {
        <li><ItemLabel item={item}/> <strong>"× {count}"</strong></li>
      }
    </ul>
  </article>
  if @is_editing { <ToyForm id={toy.id} on.close={@is_editing = false}/> }
}
