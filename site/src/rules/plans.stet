// Works out the runs that an order needs.
import ./cover
import ./demands { Demand }
import ./ledger { Ledger, is_ledger_of }
import ./molds { Mold, MoldId, Run, at_each_press, output }
import ./parts { Color, Item, PartId, Tally, count_in }
import ./search
import ./sparing { Spared, Wear }

// The plan for an impossible order still makes all that can be made. `is_fewest` is false if the
// search couldn't rule out a plan with fewer presses. Where it could, `in_doubt` has the molds for
// which it couldn't rule out a plan as short that spares them.
pub data Plan { runs: List<Run>, ledger: Ledger, is_fewest: Bool, in_doubt: Set<MoldId> }

// Whether it outlasts a mold that a longer search might have spared.
pub fn Plan.might_have_spared(self) -> Bool {
  molds.worn_out_by(@runs).any(mold => not @is_fewest or @in_doubt.has(mold.id))
}

pub fn Plan.presses(self) -> Int { molds.presses_in(@runs) }

pub fn Plan.is_impossible(self) -> Bool { @ledger.any((_, row) => row.missing > 0) }

pub fn Plan.missing_items(self) -> List<Item> {
  claim every item: Item {
    result.has(item) == (@ledger.get(item) is some(row) and row.missing > 0)
  }

  @ledger.filter_map((item, row) => if row.missing > 0 { item } else { none })
}

pub spec fn has_working_cavity(all_molds: [Mold], part: PartId) -> Bool {
  any mold in all_molds {
    any cavity in mold.cavities { cavity.part == part and cavity.condition is :working }
  }
}

pub proof fn wear_changes_no_cavity(
  runs: [Run],
  before: Map<MoldId, Mold>,
  after: Map<MoldId, Mold>,
) {
  require molds.is_worn_by(runs, before, after)
  claim every part: PartId {
    has_working_cavity(after.values(), part) == has_working_cavity(before.values(), part)
  }
}

// The item has neither enough stock nor a working cavity.
pub spec fn is_out_of_reach(item: Item, all_molds: [Mold], stock: Tally, needs: Tally) -> Bool {
  count_in(stock, item) < count_in(needs, item) and not has_working_cavity(all_molds, item.part)
}

pub fn is_within_reach(all_molds: [Mold], stock: Tally, needs: Tally) -> Bool {
  claim result == every item, _ in needs { not is_out_of_reach(item, all_molds, stock, needs) }

  needs.all(
    (item, needed) => count_in(stock, item) >= needed
      or all_molds.any(mold => mold.working_cavities(item.part) > 0)
  )
}

pub fn plan(all_molds: [Mold], stock: Tally, needs: Tally) -> Plan {
  claim is_ledger_of(result.ledger, stock, result.runs, needs)
  claim identical(result.ledger, ledger.draw_up(stock, result.runs, needs))
  claim result.is_impossible()
    == any item, _ in needs { is_out_of_reach(item, all_molds, stock, needs) }

  // The parts that it names as missing are just the ones that make it so.
  claim every item: Item {
    result.missing_items().has(item) == is_out_of_reach(item, all_molds, stock, needs)
  }

  // Nobody runs a plan and then finds that a part which could have been molded is short.
  claim every item, needed in needs {
    count_in(stock, item) + output(result.runs, item) >= needed
      or is_out_of_reach(item, all_molds, stock, needs)
  }

  // No mold is worn for nothing: with one press fewer in any run, some part would fall short.
  claim every run in result.runs {
    run.presses > 0 and any item, needed in needs {
      at_each_press(run, item) > 0
        and count_in(stock, item) + output(result.runs, item) - at_each_press(run, item) < needed
    }
  }

  // It uses only the molds that it was given, as they are.
  claim every run in result.runs {
    any mold in all_molds { identical(run.mold, mold) }
  }

  // It says so if the search was cut short, and only then.
  claim last search.fewest_presses returned searched and result.is_fewest == searched.is_fewest

  targets = moldable_shortages(all_molds, stock, needs)
  useful = useful_runs(all_molds, targets)
  demands = demands_on(useful, targets)
  found = search.fewest_presses(useful.size, demands)
  spared = if found.is_fewest {
    sparing.spare_worn_molds(found.presses, wear_of(useful), demands)
  } else {
    Spared { presses: found.presses }
  }

  runs = cover.settle(with_presses(useful, spared.presses), targets)

  // A part with no working cavity is made by none of the runs.
  prove every item: Item {
    has_working_cavity(all_molds, item.part) or output(runs, item) == 0
  }

  Plan {
    runs,
    ledger: ledger.draw_up(stock, runs, needs),
    is_fewest: found.is_fewest,
    in_doubt: spared.in_doubt,
  }
}

// What the stock doesn't cover, of the items that some mold can make.
fn moldable_shortages(all_molds: [Mold], stock: Tally, needs: Tally) -> Tally {
  claim every item: Item {
    short = count_in(needs, item) - count_in(stock, item)
    if short > 0 and has_working_cavity(all_molds, item.part) {
      result.get(item) == short
    } else {
      not result.has(item)
    }
  }

  var shortages = Tally()
  for item, needed in needs {
    short = needed - count_in(stock, item)
    if short > 0 and all_molds.any(mold => mold.working_cavities(item.part) > 0) {
      shortages[item] = short
    }
  }

  shortages
}

// An idle run for each mold in each color in which it makes a target. The search leans toward the
// earlier runs in a tie, so the molds with the most life left go first.
fn useful_runs(all_molds: [Mold], targets: Tally) -> List<Run> {
  claim every item, _ in targets {
    if has_working_cavity(all_molds, item.part) {
      any run in result { at_each_press(run, item) > 0 }
    }
  }

  claim every run in result {
    any mold in all_molds { identical(run.mold, mold) }
  }

  all_molds.sorted_by(mold => -mold.life_left()).flat_map(mold => useful_runs_of(mold, targets))
}

fn useful_runs_of(mold: Mold, targets: Tally) -> List<Run> {
  claim every item, _ in targets {
    if mold.working_cavities(item.part) > 0 {
      any run in result { at_each_press(run, item) > 0 }
    }
  }

  claim every run in result { identical(run.mold, mold) }

  Color.all
    .filter(
      color => targets.any(
        (item, _) => item.color == color and mold.working_cavities(item.part) > 0
      )
    )
    .map(color => Run { mold, color, presses: 0 })
}

fn demands_on(runs: [Run], targets: Tally) -> List<Demand> {
  targets.map((item, target) => Demand { per_press: runs.map(run => run.per_press(item)), target })
}

fn wear_of(runs: [Run]) -> List<Wear> {
  runs.map(run => Wear { mold: run.mold.id, life_left: run.mold.life_left() })
}

fn with_presses(runs: [Run], presses: [Int]) -> List<Run> {
  claim cover.has_same_setup(result, runs)

  List.filled_by(runs.size, at => Run { ..runs[at], presses: presses[at] })
}
