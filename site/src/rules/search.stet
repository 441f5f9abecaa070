// Searches for the fewest presses that meet some demands, when several molds can make the same
// part. It's a branch and bound. Its presses aren't proved, so ./cover settles them.
import ./branches { Branches, round_up }
import ./demands { Demand, linked_runs, tableau_for }
import ./simplex { Tableau }

// The search has to keep up with someone's typing, so it tries only this many branches in a group.
const usual_max_branches = 400

// `is_fewest` is false if the search stopped before it had ruled out a better answer.
pub data Found { presses: List<Int>, is_fewest: Bool }

// Each demand needs a run that makes its item.
pub fn fewest_presses(
  run_count: Size,
  demands: [Demand],
  max_branches: Int = usual_max_branches,
) -> Found {
  // One group that's cut short is enough, wherever it comes.
  claim result.is_fewest == every branch_and_bound returned best { best.is_fewest }

  var found = Found { presses: List.filled(run_count, 0), is_fewest: true }
  for group in linked_runs(run_count, demands) {
    best = branch_and_bound(tableau_for(group, demands), group.size, max_branches)
    for at, run in group { found.presses[run] = best.presses[at] }
    found.is_fewest = found.is_fewest and best.is_fewest
  }

  found
}

fn branch_and_bound(take start: Tableau, run_count: Size, max_branches: Int) -> Found {
  claim if result.is_fewest {
    every Tableau.solve returned outcome { outcome is not :gave_up }
  }

  var best: List<Int>? = none, open = Branches(start)
  for _ in 0..max_branches {
    invariant open.has_given_up or every Tableau.solve returned earlier { earlier is not :gave_up }

    var branch = open.next() else break

    // Solving can only raise a branch's total.
    if not beats(round_up(branch.total()), best) { continue }
    if not open.solve(edit branch) or not beats(round_up(branch.total()), best) { continue }

    presses = branch.presses()
    rounded = presses.map(round_up)
    if beats(rounded.sum(), best) { best = rounded }
    open.split(branch, presses)
  }

  Found { presses: best else List.filled(run_count, 0), is_fewest: open.are_all_tried() }
}

fn beats(total: Int, best: List<Int>?) -> Bool {
  best is not some(presses) or total < presses.sum()
}
