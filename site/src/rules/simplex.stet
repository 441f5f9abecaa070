// Finds the fewest presses as if a press could be split, by the dual simplex method. No plan in
// whole presses can do better, which tells the search when to stop.

// Floats that are closer than this are taken to be equal.
pub const tolerance = 0.000001

// In exact arithmetic the method always ends, but rounding could keep it going.
const max_pivots = 1000

// The search copies a tableau for each branch, and the copies share the rows that haven't changed.
type Row = Frozen<List<F64>>

// Each row is a quantity that can't be negative. It has the quantity's present value, and then how
// fast that changes with each of the quantities that are now held at zero. The first row is the
// total of the presses, the next have each run's presses, and the rest are the limits. `held` has,
// for each column, the row of the quantity that it holds at zero.
pub type Tableau { run_count: Size, rows: List<Row>, held: List<Size> }

pub type Outcome = solved | unsolvable | gave_up

pub fn Tableau.new(run_count: Size) -> Tableau {
  var rows = [List.filled_by(run_count + 1, column => if column == 0 { 0.0 } else { 1.0 })].list()
  for run in 1..=run_count {
    rows.push(List.filled_by(run_count + 1, column => if column == run { 1.0 } else { 0.0 }))
  }

  Tableau {
    run_count,
    rows: rows.map(row => Frozen.of(row)),
    held: List.filled_by(run_count + 1, column => column),
  }
}

pub fn Tableau.total(self) -> F64 { @rows[0][0] }

pub fn Tableau.presses(self) -> List<F64> { @rows[1..@run_count + 1].map(row => row[0]) }

// Asks that the runs' presses, each times its weight, add up to at least `least`.
pub fn Tableau.add_limit(edit self, weights: [Int], least: Int) {
  var limit = List.filled(@run_count + 1, 0.0)
  for run, weight in weights {
    if weight == 0 { continue }
    for column, rate in @rows[run + 1] { limit[column] += F64(weight) * rate }
  }

  limit[0] -= F64(least)
  @rows.push(Frozen.of(limit))
}

// Mends one broken limit at a time, in the way that adds the least to the total.
pub fn Tableau.solve(edit self) -> Outcome {
  for _ in 0..max_pivots {
    broken = @rows.find_where(row => row[0] < -tolerance) else return :solved
    @pivot(broken, @cheapest_column(@rows[broken]) else return :unsolvable)
  }

  :gave_up
}

// A tie goes to the column that holds the earliest row. That's Bland's rule, without which the
// method can go round in circles.
fn Tableau.cheapest_column(self, broken: [F64]) -> Size? {
  var cheapest: Size? = none, least_cost = 0.0
  for column in 1..broken.size {
    if broken[column] <= tolerance { continue }
    cost = @rows[0][column] / broken[column]
    is_better = cheapest is not some(other)
      or cost < least_cost - tolerance
      or (cost <= least_cost + tolerance and @held[column] < @held[other])
    if is_better { (cheapest, least_cost) = (column, cost) }
  }

  cheapest
}

// Holds the broken quantity at zero, in place of the one that had this column.
fn Tableau.pivot(edit self, broken_row: Size, column: Size) {
  broken = copy @rows[broken_row]
  @held[column] = broken_row
  for edit row in @rows {
    // Each mold makes few of the parts, so most rows don't depend on this column.
    if row[column] == 0.0 { continue }
    factor = row[column] / broken[column]
    var changed = copy row.value
    for other, rate in broken { changed[other] -= factor * rate }
    changed[column] = factor
    row = Frozen.of(changed)
  }
}

test "two molds share the work, in fractions of a press" {
  var tableau = Tableau(2)
  tableau.add_limit([3, 1], 6)
  tableau.add_limit([1, 3], 6)
  expect tableau.solve() == :solved
  expect tableau.presses().map(presses => presses.to_fixed(3)) == ["1.500", "1.500"]
  expect tableau.total().to_fixed(3) == "3.000"

  tableau.add_limit([-1, -1], -2)
  expect tableau.solve() == :unsolvable
}
