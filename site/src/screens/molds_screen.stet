// Every mold, with its cavities and the life that it has left.
import icons { Icon }
import ../forms/form_parts { EditButton }
import ../forms/mold_form { MoldForm }
import ../layout { Layout }
import ../pieces/life_bar { TodaysLifeBar }
import ../pieces/plate { Plate }
import ../pieces/working { Working }
import ../planning { queue_for }
import ../rules/molds { Mold }
import ../rules/queue { Load }
import ../studio
import ../words { presses }

view Molds() at "/molds" in Layout {
  var is_adding = false
  live planned = queue_for(none)

  <title>"Molds · Toy Mold Register"</title>
  <header>
    <hgroup>
      <h1>"Molds"</h1>
      <p>"Click a cavity to plug it after damage, and again once it's repaired."</p>
    </hgroup>
    <button class="primary" on.click={@is_adding = true}>
      <Icon name={icons.plus}/>"New mold"
    </button>
  </header>
  if @is_adding { <MoldForm id={none} on.close={@is_adding = false}/> }
  if studio.book.molds.is_empty() {
    <p class="empty">"There are no molds yet. Add one, and say which part each cavity makes."</p>
  }
  <div class="cards">
    for mold in studio.book.molds.values() {
      <MoldCard mold={mold} load={queue.load_on(mold, @planned.jobs else [])}/>
    }
  </div>
  if @planned.jobs is none { <Working what="queue"/> }
}

view MoldCard(mold: Mold, load: Load) {
  var is_editing = false

  working = mold.cavities.count(cavity => not cavity.is_plugged())

  <article class="card mold-card">
    <header>
      <hgroup>
        <h2>{mold.name}</h2>
        <p>"{working} of {mold.cavities.size.with_noun("cavity", "cavities")} working"</p>
      </hgroup>
      <EditButton name={mold.name} on.open={@is_editing = true}/>
    </header>
    <Plate mold={mold}/>
    <div>
      <TodaysLifeBar mold={mold} queued={load.presses}/>
      <p class="queued">
        if load.presses > 0 { <small>"{presses(load.presses)} queued"</small> }
        if load.outlasted_by is some(order) {
          <small class="danger">"Past its life at {order.name}"</small>
        }
      </p>
    </div>
  </article>
  if @is_editing { <MoldForm id={mold.id} on.close={@is_editing = false}/> }
}
