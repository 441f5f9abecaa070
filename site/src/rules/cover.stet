// Turns any guess at the presses into runs that make enough, and have no press to spare. So a
// mistake in the search that guesses can cost presses, but can't leave an order short.
import ./molds { Run, at_each_press, made_by, output }
import ./parts { Amount, Item, Tally }

// `targets` has the number of each item that the runs have to make.
pub spec fn covers(runs: [Run], targets: Tally) -> Bool {
  every item, target in targets { output(runs, item) >= target }
}

// With one press fewer in this run, some item would fall short.
pub spec fn is_tight(run: Run, runs: [Run], targets: Tally) -> Bool {
  any item, target in targets { output(runs, item) - at_each_press(run, item) < target }
}

// The runs differ only in their presses.
pub spec fn has_same_setup(runs: [Run], others: [Run]) -> Bool {
  runs.size == others.size and every at in 0..runs.size {
    identical(runs[at].mold, others[at].mold) and runs[at].color == others[at].color
  }
}

pub fn settle(take guess: List<Run>, targets: Tally) -> List<Run> {
  proved require every item, _ in targets {
    any run in guess { at_each_press(run, item) > 0 }
  }

  claim covers(result, targets)
  claim every run in result { run.presses > 0 and is_tight(run, result, targets) }
  claim every run in result {
    any other in guess { identical(run.mold, other.mold) }
  }

  var runs = copy guess
  top_up(edit runs, targets)
  trim(edit runs, targets)
  without_idle(runs)
}

fn top_up(edit runs: List<Run>, targets: Tally) {
  proved require every item, _ in targets {
    any run in runs { at_each_press(run, item) > 0 }
  }

  claim has_same_setup(runs, old runs)
  claim covers(runs, targets)

  for item, target in targets {
    invariant every done, count in targets { _rest.has(done) or output(runs, done) >= count }

    lacking = target - made_by(runs, item)
    if lacking <= 0 { continue }
    at = runs.find_where(run => run.per_press(item) > 0) else never
    set_presses(edit runs, at, runs[at].presses + lacking.ceil_div(runs[at].per_press(item)))
  }
}

fn trim(edit runs: List<Run>, targets: Tally) {
  proved require covers(runs, targets)
  claim has_same_setup(runs, old runs)
  claim covers(runs, targets)
  claim every run in runs { run.presses == 0 or is_tight(run, runs, targets) }

  for at in 0..runs.size {
    // Only spare presses are taken, so the runs make enough at every step.
    invariant has_same_setup(runs, old runs) and covers(runs, targets)

    // Trimming a later run only lowers the output, so a run that's tight stays tight.
    invariant every done in 0..at {
      runs[done].presses == 0 or is_tight(runs[done], runs, targets)
    }

    set_presses(edit runs, at, runs[at].presses - spare_presses(runs[at], runs, targets))
  }
}

// The most presses that this run can give up.
fn spare_presses(run: Run, runs: [Run], targets: Tally) -> Amount {
  proved require covers(runs, targets)
  claim result <= run.presses
  claim every item, target in targets {
    output(runs, item) - result * at_each_press(run, item) >= target
  }

  claim result == run.presses or any item, target in targets {
    output(runs, item) - (result + 1) * at_each_press(run, item) < target
  }

  var spare = run.presses
  for item, target in targets {
    per_press = run.per_press(item)
    if per_press > 0 {
      spare = min(spare, (made_by(runs, item) - target) / per_press)
    }
  }

  spare
}

fn set_presses(edit runs: List<Run>, at: Size, presses: Amount) {
  proved require at < runs.size
  claim identical(runs, (old runs).with_item_at(at, Run { ..old runs[at], presses }))
  claim every item: Item {
    output(runs, item)
      == output(old runs, item) + (presses - old runs[at].presses) * at_each_press(runs[at], item)
  }

  runs[at].presses = presses
}

fn without_idle(runs: [Run]) -> List<Run> {
  claim every item: Item { output(result, item) == output(runs, item) }
  claim every run in result {
    run.presses > 0 and any other in runs { identical(run, other) }
  }

  runs.filter(run => run.presses > 0)
}
