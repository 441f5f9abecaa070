// Molds, their cavities, and what a run of presses makes.
import json { Json }
import ./parts { Amount, Color, Item, Name, PartId }

pub const max_cavities = 64

pub type Condition = working | plugged(damage: Text)
pub data Cavity { part: PartId, condition: Condition = :working }

pub type MoldId = distinct Int

// The number of presses that a mold is built to last.
pub type Life = Int where 1 <= it <= parts.max_count, "Enter a whole number from 1 to 999,999,999."

// A mold as the queue will leave it may have done more presses than the register can keep.
// `revision` changes whenever the clerk adds or removes a cavity. Without it, a form would take a
// cavity that replaced another for the same part to be that one, repaired.
pub data Mold {
  key id: MoldId,
  name: Name,
  cavities: List<Cavity>,
  life: Life,
  presses_done: Amount,
  revision: Int = 0,
} where 1 <= cavities.size <= max_cavities

pub Condition is Json
pub Cavity is Json
pub MoldId is Json
pub Mold is Json { revision as "cut" }

pub fn Cavity.is_plugged(self) -> Bool { @condition is :plugged(_) }

// How many of this part come out at each press.
pub fn Mold.working_cavities(self, part: PartId) -> Amount {
  claim (result > 0)
    == any cavity in @cavities { cavity.part == part and cavity.condition is :working }

  @cavities.count(cavity => cavity.part == part and not cavity.is_plugged())
}

// Their positions in `cavities`.
pub fn Mold.plugged_cavities(self) -> List<Size> {
  claim every at in 0..@cavities.size { result.has(at) == (@cavities[at].condition is :plugged(_)) }
  claim every at in result { at < @cavities.size }
  claim result.size == @cavities.count(cavity => cavity.condition is :plugged(_))

  var found = List<Size>()
  for at, cavity in @cavities {
    if cavity.is_plugged() { found.push(at) }
  }

  found
}

pub fn Mold.fully_repaired(self) -> Mold {
  claim result == Mold { ..self, cavities: result.cavities }
  claim result.cavities.size == @cavities.size
  claim every at, cavity in result.cavities {
    cavity.part == @cavities[at].part and cavity.condition is :working
  }

  Mold { ..self, cavities: @cavities.map(cavity => Cavity { part: cavity.part }) }
}

pub fn Mold.has_cavity_for(self, part: PartId) -> Bool {
  @cavities.any(cavity => cavity.part == part)
}

// Whether they have the same cavities, plugged in the same places. The notes of damage and the
// revision don't count, since they change nothing that a press makes.
pub fn Mold.has_same_cavities(self, other: Mold) -> Bool {
  claim result == are_alike_at_the_press(self, other)

  plain = @cavities.map(cavity => (cavity.part, cavity.is_plugged()))
  plain == other.cavities.map(cavity => (cavity.part, cavity.is_plugged()))
}

pub spec fn are_alike_at_the_press(one: Mold, other: Mold) -> Bool {
  one.cavities.size == other.cavities.size and every at, cavity in one.cavities {
    cavity.part == other.cavities[at].part
      and (cavity.condition is :working) == (other.cavities[at].condition is :working)
  }
}

// This is negative for a mold that has outlived its rating.
pub fn Mold.life_left(self) -> Int { @life - @presses_done }

// Some presses of one mold, all in one color.
pub data Run { mold: Mold, color: Color, presses: Amount }

// The rule that the claims go by: a press makes one part in each working cavity, in the run's
// color.
pub spec fn at_each_press(run: Run, item: Item) -> Int {
  claim result >= 0

  if item.color != run.color { return 0 }
  run.mold.cavities.count(cavity => cavity.part == item.part and cavity.condition is :working)
}

pub spec fn output(runs: [Run], item: Item) -> Int {
  runs.sum(run => run.presses * at_each_press(run, item))
}

pub fn Run.per_press(self, item: Item) -> Amount {
  claim result == at_each_press(self, item)

  if item.color == @color { @mold.working_cavities(item.part) } else { 0 }
}

pub fn Run.makes(self, item: Item) -> Amount {
  // A run never yields two colors.
  claim if result > 0 { item.color == @color }

  // A plugged cavity yields nothing.
  claim if @mold.cavities.all(
    cavity => cavity.part != item.part or cavity.condition is :plugged(_)
  ) {
    result == 0
  }

  @presses * @per_press(item)
}

// The item that each cavity is for, whether or not it's plugged.
pub fn Run.items(self) -> List<Item> {
  claim every item: Item { at_each_press(self, item) == 0 or result.has(item) }

  @mold.cavities.map(cavity => Item { part: cavity.part, color: @color })
}

pub fn made_by(runs: [Run], item: Item) -> Amount {
  claim result == output(runs, item)

  runs.sum(run => run.makes(item))
}

// Whether the press room would do the same for both. A plan lists its runs by the life that their
// molds have left, so neither that nor their sequence counts.
pub fn are_same_runs(some_runs: [Run], others: [Run]) -> Bool {
  claim result == (are_among(some_runs, others) and are_among(others, some_runs))

  some_runs.all(run => others.any(other => run.is_same_as(other)))
    and others.all(run => some_runs.any(other => run.is_same_as(other)))
}

pub spec fn are_among(runs: [Run], others: [Run]) -> Bool {
  every run in runs {
    any other in others {
      (run.mold.id, run.color, run.presses) == (other.mold.id, other.color, other.presses)
        and are_alike_at_the_press(run.mold, other.mold)
    }
  }
}

fn Run.is_same_as(self, other: Run) -> Bool {
  @mold.id == other.mold.id
    and @color == other.color
    and @presses == other.presses
    and @mold.has_same_cavities(other.mold)
}

pub fn presses_in(runs: [Run]) -> Amount { runs.sum(run => run.presses) }

// The same sum as `wear_on`, for the claims to go by. They're kept apart so that one slip can't
// change both.
pub spec fn presses_on(mold: MoldId, runs: [Run]) -> Int {
  runs.sum(run => if run.mold.id == mold { run.presses } else { 0 })
}

// The life that these runs take from one mold, whatever their colors.
pub fn wear_on(mold: MoldId, runs: [Run]) -> Amount {
  runs.sum(run => if run.mold.id == mold { run.presses } else { 0 })
}

// Each mold has aged by its own presses, and is otherwise as it was.
pub spec fn is_worn_by(runs: [Run], before: Map<MoldId, Mold>, after: Map<MoldId, Mold>) -> Bool {
  after.all((id, _) => before.has(id)) and every id, mold in before {
    after.get(id) is some(aged)
      and aged.presses_done == mold.presses_done + presses_on(id, runs)
      and aged == Mold { ..mold, presses_done: aged.presses_done }
  }
}

pub fn worn(before: Map<MoldId, Mold>, runs: [Run]) -> Map<MoldId, Mold> {
  claim is_worn_by(runs, before, result)
  claim every id, mold in result {
    before.get(id) is some(was) and identical(mold, Mold { ..was, presses_done: mold.presses_done })
  }

  var after = copy before
  for id, mold in before {
    after[id].presses_done = mold.presses_done + wear_on(id, runs)
  }

  after
}

// The molds that these runs would take past their rated life.
pub fn worn_out_by(runs: [Run]) -> List<Mold> {
  claim every mold in result {
    is_overrun(mold, runs) and any run in runs { run.mold == mold }
  }

  // No warning is missed, as long as the runs agree about each mold.
  claim every run in runs {
    if is_overrun(run.mold, runs)
        and runs.all(other => other.mold.id != run.mold.id or other.mold == run.mold) {
      result.has(run.mold)
    }
  }

  by_id = Map.of(runs, run => (run.mold.id, run.mold))
  by_id.values().filter(mold => wear_on(mold.id, runs) > max(0, mold.life_left()))
}

// The mold is pressed, and ends up past its life.
pub spec fn is_overrun(mold: Mold, runs: [Run]) -> Bool {
  presses = presses_on(mold.id, runs)
  presses > 0 and mold.presses_done + presses > mold.life
}
