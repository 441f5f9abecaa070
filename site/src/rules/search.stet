// Searches for the fewest presses that meet some demands, when several molds can make the same
// part. It's a branch and bound. Its presses aren't proved, so ./cover settles them.
import ./molds { MoldId }
import ./simplex { Tableau, tolerance }

// The search has to keep up with someone's typing, so it tries only this many branches in a group.
const usual_max_branches = 400

// Sparing one mold takes many searches, so each of them gets fewer.
const max_branches_to_spare = 50

// The number of one item that's wanted, and how many of it each run makes at a press.
pub data Demand { per_press: List<Int>, target: Int }

// `is_fewest` is false if the search stopped before it had ruled out a better answer.
pub data Found { presses: List<Int>, is_fewest: Bool }

// Each demand needs a run that makes its item.
pub fn fewest_presses(
  run_count: Size,
  demands: [Demand],
  max_branches: Int = usual_max_branches,
) -> Found {
  // One group that's cut short is enough, wherever it comes.
  claim result.is_fewest == every branch_and_bound returned best { best.is_fewest }

  var found = Found { presses: List.filled(run_count, 0), is_fewest: true }
  for group in linked_runs(run_count, demands) {
    best = branch_and_bound(tableau_for(group, demands), group.size, max_branches)
    for at, run in group { found.presses[run] = best.presses[at] }
    found.is_fewest = found.is_fewest and best.is_fewest
  }

  found
}

// The mold that a run wears. Its runs in other colors draw on the same life.
pub data Wear { mold: MoldId, life_left: Int }

// Moves presses that are past a mold's life to molds that have life to spare, wherever that adds no
// press. `presses` has to be the fewest that meet the demands.
pub fn spare_worn_molds(take presses: List<Int>, wear: [Wear], demands: [Demand]) -> List<Int> {
  for group in linked_runs(presses.size, demands) {
    if group.size == 1 { continue }
    for at, run in reverse group {
      allowed = life_for(run, presses, wear)
      if presses[run] <= allowed { continue }

      current = group.map(each => presses[each])
      ceilings = group.map(each => max(presses[each], life_for(each, presses, wear)))
      var as_short = tableau_for(group, demands)
      as_short.add_limit(List.filled(group.size, -1), -current.sum())
      for other, ceiling in ceilings {
        as_short = with_limit(as_short, group.size, other, -1, -ceiling)
      }

      for other, count in lowered(current, at, allowed, as_short) { presses[group[other]] = count }
    }
  }

  presses
}

// The presses that a run can have before its mold is past its life.
fn life_for(run: Int, presses: [Int], wear: [Wear]) -> Int {
  var left = wear[run].life_left
  for other, count in presses {
    if other != run and wear[other].mold == wear[run].mold { left -= count }
  }

  max(0, left)
}

// Takes one run's presses as far toward `goal` as the tableau's limits allow, by halving.
fn lowered(take presses: List<Int>, run: Size, goal: Int, take limits: Tableau) -> List<Int> {
  if limits.solve() is not :solved { return presses }

  // There's seldom a tie, so the first try is for one press fewer.
  var least = goal, ceiling = presses[run] - 1
  while least < presses[run] {
    trial = with_limit(limits, presses.size, run, -1, -ceiling)
    found = branch_and_bound(trial, presses.size, max_branches_to_spare).presses
    if found.sum() == presses.sum() and found[run] <= ceiling {
      presses = found
    } else {
      least = ceiling + 1
    }

    ceiling = (least + presses[run] - 1) / 2
  }

  presses
}

// Splits the runs into groups that share no demand, and so can each be searched alone.
fn linked_runs(run_count: Size, demands: [Demand]) -> List<List<Int>> {
  var groups = List.filled_by(run_count, run => List.filled(1, run))
  for demand in demands {
    linked = groups.filter(group => group.any(run => demand.per_press[run] > 0))
    groups.retain(group => not linked.has(group))
    groups.push(linked.flat_map(group => group).sorted())
  }

  groups
}

fn tableau_for(group: [Int], demands: [Demand]) -> Tableau {
  var tableau = Tableau(group.size)
  for demand in demands {
    weights = group.map(run => demand.per_press[run])

    // Parts that always come in fours have to be made in fours, which tightens the bound.
    var batch = 0
    for weight in weights { batch = batch.gcd(weight) }
    if batch > 0 {
      tableau.add_limit(weights.map(weight => weight / batch), demand.target.ceil_div(batch))
    }
  }

  tableau
}

fn branch_and_bound(take start: Tableau, run_count: Size, max_branches: Int) -> Found {
  claim if result.is_fewest {
    every Tableau.solve returned outcome { outcome is not :gave_up }
  }

  var best: List<Int>? = none, is_fewest = true
  var waiting = Deque<Tableau>()
  waiting.push_back(start)

  for _ in 0..max_branches {
    invariant if is_fewest {
      every Tableau.solve returned earlier { earlier is not :gave_up }
    }

    var branch = waiting.pop_front() else break

    // Solving can only raise a branch's total.
    if not beats(round_up(branch.total()), best) { continue }
    outcome = branch.solve()
    if outcome is :gave_up { is_fewest = false }
    if outcome is not :solved or not beats(round_up(branch.total()), best) { continue }

    presses = branch.presses()
    rounded = presses.map(round_up)
    if beats(rounded.sum(), best) { best = copy rounded }

    run = most_fractional(presses) else continue
    waiting.push_back(with_limit(branch, run_count, run, 1, rounded[run]))
    waiting.push_back(with_limit(branch, run_count, run, -1, 1 - rounded[run]))
  }

  Found {
    presses: best else List.filled(run_count, 0),
    is_fewest: is_fewest and waiting.is_empty(),
  }
}

fn beats(total: Int, best: List<Int>?) -> Bool {
  best is not some(presses) or total < presses.sum()
}

fn round_up(presses: F64) -> Int {
  max(0, (presses - tolerance).ceil().to_int() else panic("the presses are out of range"))
}

// The run that's furthest from a whole number of presses, unless they're all whole.
fn most_fractional(presses: [F64]) -> Size? {
  var furthest: Size? = none, distance = tolerance
  for run, count in presses {
    off = (count - count.round()).abs()
    if off > distance { (furthest, distance) = (run, off) }
  }

  furthest
}

// A weight of 1 puts a floor under the run's presses, and -1 puts a ceiling over them.
fn with_limit(
  take tableau: Tableau,
  run_count: Size,
  run: Size,
  weight: Int,
  least: Int,
) -> Tableau {
  tableau.add_limit(
    List.filled_by(run_count, other => if other == run { weight } else { 0 }),
    least,
  )
  tableau
}
