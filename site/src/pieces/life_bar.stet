// How much of a mold's life is gone, and how much some planned presses would take.
import ../rules/molds { Mold }
import ../words { presses }

// Its words say what the planned presses would leave.
pub view LifeBar(mold: Mold, planned: Int) {
  words = if planned == 0 { describe_today(mold) } else { describe_after(mold, planned) }

  <Bar mold={mold} planned={planned} words={words} is_past={planned > mold.life_left()}/>
}

// It draws the queued presses too, but its words give today's count.
pub view TodaysLifeBar(mold: Mold, queued: Int) {
  <Bar mold={mold} planned={queued} words={describe_today(mold)} is_past={mold.life_left() < 0}/>
}

// `is_past` is whether the words tell of a mold past its life.
view Bar(mold: Mold, planned: Int, words: Str, is_past: Bool) {
  left = mold.life_left() - planned
  scale = F64(max(mold.life, mold.presses_done + planned))

  <div class="life" class.overrun={left < 0}>
    <div class="life-track" aria-hidden="true">
      <span
        class="life-spent"
        style.width="{(100.0 * F64(mold.presses_done) / scale).round_to(1)}%"
      ></span>
      if planned > 0 {
        <span
          class="life-planned"
          style.width="{(100.0 * F64(planned) / scale).round_to(1)}%"
        ></span>
      }
    </div>
    <small class="life-words" class.past={is_past}>{words}</small>
  </div>
}

fn describe_today(mold: Mold) -> Text {
  left = mold.life_left()
  if left < 0 {
    "{presses(-left)} past its life of {mold.life.with_commas()}"
  } else {
    "{left.with_commas()} of {presses(mold.life)} left"
  }
}

fn describe_after(mold: Mold, planned: Int) -> Text {
  left = mold.life_left() - planned
  used = "Uses {share(planned, mold.life)} of its life"
  if left < 0 {
    "{used}, and ends {presses(-left)} past it"
  } else {
    "{used}, leaving {presses(left)}"
  }
}

fn share(part: Int, whole: Int) -> Text {
  percent = 100.0 * F64(part) / F64(whole)
  if percent < 0.1 { "under 0.1%" } else { "{percent.to_fixed(1)}%" }
}
