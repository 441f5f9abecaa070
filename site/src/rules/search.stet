// Searches for the fewest presses that meet some demands, when several molds can make the same
// part. It's a branch and bound. Its presses aren't proved, so ./cover settles them.
import ./simplex { Tableau, tolerance }

// The search has to keep up with someone's typing, so it tries only this many branches in a group.
const usual_max_branches = 400

// The number of one item that's wanted, and how many of it each run makes at a press.
pub data Demand { per_press: List<Int>, target: Int }

// `is_fewest` is false if the search stopped before it had ruled out a better answer.
pub data Found { presses: List<Int>, is_fewest: Bool }

// Each demand needs a run that makes its item.
pub fn fewest_presses(
  run_count: Size,
  demands: [Demand],
  max_branches: Int = usual_max_branches,
) -> Found {
  // One group that's cut short is enough, wherever it comes.
  claim result.is_fewest == every branch_and_bound returned best { best.is_fewest }

  var found = Found { presses: List.filled(run_count, 0), is_fewest: true }
  for group in linked_runs(run_count, demands) {
    best = branch_and_bound(tableau_for(group, demands), group.size, max_branches)
    for at, run in group { found.presses[run] = best.presses[at] }
    found.is_fewest = found.is_fewest and best.is_fewest
  }

  found
}

// Splits the runs into groups that share no demand, and so can each be searched alone.
pub fn linked_runs(run_count: Size, demands: [Demand]) -> List<List<Int>> {
  var groups = List.filled_by(run_count, run => List.filled(1, run))
  for demand in demands {
    linked = groups.filter(group => group.any(run => demand.per_press[run] > 0))
    groups.retain(group => not linked.has(group))
    groups.push(linked.flat_map(group => group).sorted())
  }

  groups
}

pub fn tableau_for(group: [Int], demands: [Demand]) -> Tableau {
  var tableau = Tableau(group.size)
  for demand in demands {
    weights = group.map(run => demand.per_press[run])

    // Parts that always come in fours have to be made in fours, which tightens the bound.
    var batch = 0
    for weight in weights { batch = batch.gcd(weight) }
    if batch > 0 {
      tableau.add_limit(weights.map(weight => weight / batch), demand.target.ceil_div(batch))
    }
  }

  tableau
}

fn branch_and_bound(take start: Tableau, run_count: Size, max_branches: Int) -> Found {
  claim if result.is_fewest {
    every Tableau.solve returned outcome { outcome is not :gave_up }
  }

  var best: List<Int>? = none, is_fewest = true
  var waiting = Deque<Tableau>()
  waiting.push_back(start)

  for _ in 0..max_branches {
    invariant if is_fewest {
      every Tableau.solve returned earlier { earlier is not :gave_up }
    }

    var branch = waiting.pop_front() else break

    // Solving can only raise a branch's total.
    if not beats(round_up(branch.total()), best) { continue }
    outcome = branch.solve()
    if outcome is :gave_up { is_fewest = false }
    if outcome is not :solved or not beats(round_up(branch.total()), best) { continue }

    presses = branch.presses()
    rounded = presses.map(round_up)
    if beats(rounded.sum(), best) { best = copy rounded }

    run = most_fractional(presses) else continue
    waiting.push_back(with_limit(branch, run_count, run, 1, rounded[run]))
    waiting.push_back(with_limit(branch, run_count, run, -1, 1 - rounded[run]))
  }

  Found {
    presses: best else List.filled(run_count, 0),
    is_fewest: is_fewest and waiting.is_empty(),
  }
}

fn beats(total: Int, best: List<Int>?) -> Bool {
  best is not some(presses) or total < presses.sum()
}

pub fn round_up(presses: F64) -> Int {
  max(0, (presses - tolerance).ceil().to_int() else panic("the presses are out of range"))
}

// The run that's furthest from a whole number of presses, unless they're all whole.
pub fn most_fractional(presses: [F64]) -> Size? {
  var furthest: Size? = none, distance = tolerance
  for run, count in presses {
    off = (count - count.round()).abs()
    if off > distance { (furthest, distance) = (run, off) }
  }

  furthest
}

// A weight of 1 puts a floor under the run's presses, and -1 puts a ceiling over them.
pub fn with_limit(
  take tableau: Tableau,
  run_count: Size,
  run: Size,
  weight: Int,
  least: Int,
) -> Tableau {
  tableau.add_limit(
    List.filled_by(run_count, other => if other == run { weight } else { 0 }),
    least,
  )
  tableau
}
