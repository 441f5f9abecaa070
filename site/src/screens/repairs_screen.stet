// The repair list, over all the open orders.
import ../layout { Layout }
import ../pieces/repair_list { RepairList }
import ../ranking { ranking_for }

view Repairs() at "/repairs" in Layout {
  live list = ranking_for(none)

  <title>"Repairs · Toy Mold Register"</title>
  <header>
    <hgroup>
      <h1>"Repairs"</h1>
      <p>
        "Plugged cavities, ranked by the presses that each would save over the whole queue. Any that holds up an order goes first."
      </p>
    </hgroup>
  </header>
  if @list.latest.is_empty() and not @list.is_working {
    <p class="empty">"No cavity is plugged, so there's nothing to repair."</p>
  } else {
    <RepairList ranking={@list.latest} is_working={@list.is_working}/>
  }
}
