// The branches of a search for whole presses. A tableau's answer may split a press, and it's then
// tried again with that run rounded up, and with it rounded down.
import ./simplex { Tableau, tolerance }

// `has_given_up` is true once rounding has kept a branch from being solved or ruled out.
pub type Branches { waiting: Deque<Tableau>, pub readonly has_given_up: Bool = false }

pub fn Branches.new(take start: Tableau) -> Branches {
  var waiting = Deque<Tableau>()
  waiting.push_back(start)
  Branches { waiting }
}

pub fn Branches.next(edit self) -> Tableau? { @waiting.pop_front() }

// Returns whether the branch has an answer.
pub fn Branches.solve(edit self, edit branch: Tableau) -> Bool {
  outcome = branch.solve()
  if outcome is :gave_up { @has_given_up = true }
  outcome is :solved
}

// `presses` is the branch's answer. Returns false if they're all whole, which leaves none to split.
pub fn Branches.split(edit self, take branch: Tableau, presses: [F64]) -> ignorable Bool {
  run = most_fractional(presses) else return false
  above = round_up(presses[run])
  @waiting.push_back(with_limit(branch, presses.size, run, 1, above))
  @waiting.push_back(with_limit(branch, presses.size, run, -1, 1 - above))
  true
}

// Whether no branch is left that could have an answer.
pub fn Branches.are_all_tried(self) -> Bool { not @has_given_up and @waiting.is_empty() }

pub fn round_up(presses: F64) -> Int {
  max(0, (presses - tolerance).ceil().to_int() else panic("the presses are out of range"))
}

// The run that's furthest from a whole number of presses, unless they're all whole.
fn most_fractional(presses: [F64]) -> Size? {
  var furthest: Size? = none, distance = tolerance
  for run, count in presses {
    off = (count - count.round()).abs()
    if off > distance { (furthest, distance) = (run, off) }
  }

  furthest
}

// A weight of 1 puts a floor under the run's presses, and -1 puts a ceiling over them.
fn with_limit(
  take tableau: Tableau,
  run_count: Size,
  run: Size,
  weight: Int,
  least: Int,
) -> Tableau {
  weights = List.filled_by(run_count, other => if other == run { weight } else { 0 })
  tableau.add_limit(weights, least)
  tableau
}
