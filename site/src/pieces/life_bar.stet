// How much of a mold's life is gone, and how much some planned presses would take.
import ../rules/molds { Mold }
import ../words { presses }

// With `tells_today`, the planned presses are only drawn, and the words give today's count.
pub view LifeBar(mold: Mold, planned: Int = 0, tells_today: Bool = false) {
  told = if tells_today { 0 } else { planned }
  left = mold.life_left() - planned
  scale = F64(max(mold.life, mold.presses_done + planned))

  <div class="life" class.overrun={left < 0}>
    <div class="life-track" aria-hidden="true">
      <span
        class="life-spent"
        style.width="{(100.0 * F64(mold.presses_done) / scale).round_to(1)}%"
      ></span>
      if planned > 0 {
        <span
          class="life-planned"
          style.width="{(100.0 * F64(planned) / scale).round_to(1)}%"
        ></span>
      }
    </div>
    <small class="life-words" class.past={told > mold.life_left()}>{describe(mold, told)}</small>
  </div>
}

fn describe(mold: Mold, planned: Int) -> Text {
  left = mold.life_left() - planned
  life = mold.life.with_commas()
  if planned == 0 {
    if left < 0 { return "{presses(-left)} past its life of {life}" }
    return "{left.with_commas()} of {presses(mold.life)} left"
  }

  used = "Uses {share(planned, mold.life)} of its life"
  if left < 0 {
    "{used}, and ends {presses(-left)} past it"
  } else {
    "{used}, leaving {presses(left)}"
  }
}

fn share(part: Int, whole: Int) -> Text {
  percent = 100.0 * F64(part) / F64(whole)
  if percent < 0.1 { "under 0.1%" } else { "{percent.to_fixed(1)}%" }
}
