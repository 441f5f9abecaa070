// What an order asks of its runs, in the form that ./search and ./sparing both work on.
import ./simplex { Tableau }

// The number of one item that's wanted, and how many of it each run makes at a press.
pub data Demand { per_press: List<Int>, target: Int }

// Splits the runs into groups that share no demand, and so can each be searched alone.
pub fn linked_runs(run_count: Size, demands: [Demand]) -> List<List<Int>> {
  var groups = List.filled_by(run_count, run => List.filled(1, run))
  for demand in demands {
    linked = groups.filter(group => group.any(run => demand.per_press[run] > 0))
    groups.retain(group => not linked.has(group))
    groups.push(linked.flat_map(group => group).sorted())
  }

  groups
}

pub fn tableau_for(group: [Int], demands: [Demand]) -> Tableau {
  var tableau = Tableau(group.size)
  for demand in demands {
    weights = group.map(run => demand.per_press[run])

    // Parts that always come in fours have to be made in fours, which tightens the bound.
    var batch = 0
    for weight in weights { batch = batch.gcd(weight) }
    if batch > 0 {
      tableau.add_limit(weights.map(weight => weight / batch), demand.target.ceil_div(batch))
    }
  }

  tableau
}
