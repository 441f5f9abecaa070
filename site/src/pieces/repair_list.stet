// The plugged cavities, with the most useful repair first.
import icons { Icon }
import ../refusals { try_change }
import ../rules/repairs { Effect, Overhaul, Ranking, Repair }
import ../studio
import ../words { presses }
import ./part_picture { PartPicture }
import ./plate
import ./working { Working }

// While a new list is being worked out, the earlier one's rows stay without their figures. So the
// clerk can go on noting damage and marking repairs.
pub view RepairList(ranking: Ranking, is_working: Bool) {
  most_saved = ranking.repairs.map(repair => repair.presses_saved()).max() else 0

  <ol class="card repairs" tabindex="-1" aria-busy={is_working}>
    for at, repair in ranking.repairs key (repair.mold.id, repair.cavity) {
      <RepairRow
        rank={at + 1}
        repair={repair}
        most_saved={most_saved}
        has_figures={not is_working}
      />
    }
  </ol>
  if is_working {
    <Working what="repairs"/>
  } else {
    if not ranking.is_exact() {
      <p class="alert">"So many molds share these parts that a saving may be a few presses off."</p>
    }
    for overhaul in ranking.overhauls key overhaul.mold.id { <OverhaulNote overhaul={overhaul}/> }
  }
}

view RepairRow(rank: Int, repair: Repair, most_saved: Int, has_figures: Bool) {
  // The repair's own copy of its mold may be from before a note or a repair.
  mold = studio.book.molds.get(repair.mold.id) else return
  cavity = mold.cavities.get(repair.cavity) else return
  :plugged(damage) = cavity.condition else return
  part = studio.book.parts.get(cavity.part) else return
  name = "{mold.name} cavity {repair.cavity + 1}"

  <li>
    <span class="rank">
      if has_figures { "{rank}" }
    </span>
    <PartPicture shape={part.shape}/>
    <div class="what">
      <h3>"{name} " <span class="muted">{part.name}</span></h3>
      <input
        aria-label="Damage to {name}"
        placeholder="Note the damage"
        maxlength="120"
        value={damage}
        on.change={note_damage(repair, value)}
      />
    </div>
    if has_figures {
      <div class="gain">
        <Gain repair={repair} most_saved={most_saved}/>
        <small class="effects">
          for effect in repair.effects key effect.order.id {
            <a href="/orders/{Int(effect.order.id)}">{describe(effect)}</a>
          }
        </small>
      </div>
    } else {
      <div class="skeleton"></div>
    }
    <button aria-label="Mark {name} repaired" on.click={plate.repair(mold, repair.cavity)}>
      <Icon name={icons.wrench}/>
      "Mark repaired"
    </button>
  </li>
}

view Gain(repair: Repair, most_saved: Int) {
  saved = repair.presses_saved()

  if repair.orders_held_up() > 0 {
    <strong class="danger">
      "Holds up {repair.orders_held_up().with_noun("order", "orders")}"
    </strong>
  } else if saved > 0 {
    <strong>"Saves {presses(saved)}"</strong>
    <span class="saving" style.width="{(100.0 * F64(saved) / F64(most_saved)).round_to(1)}%"></span>
  } else if saved < 0 {
    <strong class="warning">"Costs {presses(-saved)}"</strong>
  } else {
    <strong class="muted">"Saves no presses by itself"</strong>
  }
}

fn describe(effect: Effect) -> Text {
  match effect.gain {
    :saves(count) if count < 0 => "{(-count).with_commas()} more on {effect.order.name}"
    :saves(count) => "{count.with_commas()} on {effect.order.name}"
    :unblocked | :freed => "Makes {effect.order.name} possible"
    :blocked => "Makes {effect.order.name} impossible"
    :helped => "{effect.order.name} needs this and more"
  }
}

fn note_damage(repair: Repair, damage: Str) {
  try_change(
    "Noted the damage.",
    book => book.set_condition(repair.mold.id, repair.cavity, :plugged(damage.trim())),
  )
}

view OverhaulNote(overhaul: Overhaul) {
  mold = overhaul.mold

  <div class="card overhaul">
    <Icon name={icons.lightbulb}/>
    <p>
      "Repairing the {mold.plugged_cavities().size} plugged cavities of {mold.name} together saves "
      <strong>{presses(overhaul.presses_saved)}</strong>
      "."
    </p>
    <button aria-label="Mark all of {mold.name} repaired" on.click={repair_all(overhaul)}>
      <Icon name={icons.wrench}/>
      "Mark all repaired"
    </button>
  </div>
}

fn repair_all(overhaul: Overhaul) {
  try_change("Repaired all of {overhaul.mold.name}.", book => {
    for at in overhaul.mold.plugged_cavities() {
      book.set_condition(overhaul.mold.id, at, :working)
    }
  })
}
