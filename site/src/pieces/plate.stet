// A mold's steel plate, with its cavities on either side of the runner that feeds them.
import ../clicks { is_repeat }
import ../refusals { try_change }
import ../rules/molds { Cavity, Mold }
import ../rules/parts { Color }
import ../studio
import ./part_picture { PartPicture }

// With a color, the plate is drawn full of that plastic. A click plugs or repairs a cavity.
pub view Plate(mold: Mold, color: Color? = none) {
  <div
    class="plate"
    role="group"
    aria-label="Cavities of {mold.name}"
    style.--plastic={color?.hex else "#8791a0"}
  >
    for pair in 0..mold.cavities.size.ceil_div(2) {
      <div class="pair">
        for at in pair * 2..min(pair * 2 + 2, mold.cavities.size) {
          <CavityButton mold={mold} at={at} color={color}/>
        }
      </div>
    }
  </div>
}

view CavityButton(mold: Mold, at: Int, color: Color?) {
  cavity = mold.cavities.get(at) else return
  part = studio.book.parts.get(cavity.part) else return
  verb = if cavity.is_plugged() { "Repair" } else { "Plug" }

  // A double click would take back its own first click, and lose the note of the damage.
  <button
    type="button"
    class="cavity plain"
    class.plugged={cavity.is_plugged()}
    aria-label="{verb} {mold.name} cavity {at + 1}, {part.name}"
    data-tip={tip(cavity, part.name)}
    on.click={
      if is_repeat(event) { return }
      if cavity.is_plugged() { repair(mold, at) } else { plug(mold, at) }
    }
  >
    <span class="cavity-number">"{at + 1}"</span>
    <PartPicture shape={part.shape} color={if cavity.is_plugged() { none } else { color }}/>
    <span class="cavity-name">
      if cavity.is_plugged() { "Plugged" } else { {part.name} }
    </span>
  </button>
}

fn tip(cavity: Cavity, part_name: Str) -> Text {
  match cavity.condition {
    :working => "{part_name}. Click to plug it."
    :plugged(damage) if damage.is_blank() => "{part_name}. Click to mark it repaired."
    :plugged(damage) => "{part_name}: {damage}. Click to mark it repaired."
  }
}

fn plug(mold: Mold, at: Size) {
  try_change(
    "Plugged {mold.name} cavity {at + 1}.",
    book => book.set_condition(mold.id, at, :plugged("")),
  )
}

pub fn repair(mold: Mold, at: Size) {
  try_change(
    "Repaired {mold.name} cavity {at + 1}.",
    book => book.set_condition(mold.id, at, :working),
  )
}
