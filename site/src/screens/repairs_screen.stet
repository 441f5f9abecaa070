// The repair list, over all the open orders.
import ../layout { Layout }
import ../pieces/repair_list { RepairList }
import ../rules/repairs
import ../studio

view Repairs() at "/repairs" in Layout {
  live ranking = repairs.ranked(studio.book, studio.jobs)
  live overhauls = repairs.overhauls(studio.book, studio.jobs, @ranking)

  <title>"Repairs · Toy Mold Register"</title>
  <header>
    <hgroup>
      <h1>"Repairs"</h1>
      <p>
        "Plugged cavities, ranked by the presses that each would save on the open orders. Any that holds up an order goes first."
      </p>
    </hgroup>
  </header>
  if @ranking.is_empty() {
    <p class="empty">"No cavity is plugged, so there's nothing to repair."</p>
  } else {
    <RepairList ranking={@ranking} overhauls={@overhauls}/>
  }
}
