// Every toy, with the parts that go into one.
import ../layout { Layout }
import ../pieces/item_label { ItemLabel }
import ../pieces/toy_picture { ToyPicture }
import ../rules/toys { Toy }
import ../studio

view Toys() at "/toys" in Layout {
  <title>"Toys · Toy Mold Register"</title>
  <header>
    <hgroup>
      <h1>"Toys"</h1>
      <p>"The parts that go into one of each."</p>
    </hgroup>
  </header>
  if studio.book.toys.is_empty() {
    <p class="empty">"There are no toys yet. Add one, and list the parts that go into it."</p>
  }
  <div class="cards toy-cards">
    for toy in studio.book.toys.values() { <ToyCard toy={toy}/> }
  </div>
}

view ToyCard(toy: Toy) {
  from_stock = toy.whole_toys(studio.book.stock, [])

  <article class="card toy-card">
    <div class="stage"><ToyPicture toy={toy}/></div>
    <header>
      <hgroup>
        <h2>{toy.name}</h2>
        <p>
          if from_stock > 0 {
            "The stock builds {from_stock.with_commas()}"
          } else {
            "Needs molding first"
          }
        </p>
      </hgroup>
    </header>
    <ul class="recipe">
      for item, count in toy.recipe key item {
        <li><ItemLabel item={item}/> <strong>"× {count}"</strong></li>
      }
    </ul>
  </article>
}
