// What the browser keeps for the clerk, as plain values, and whether two of them look the same.
import json { Json }
import ./rules/molds { MoldId }
import ./rules/parts { Color, Count, Tally }
import ./rules/plans { Plan }
import ./rules/register { Register }
import ./rules/toys { Toy, ToyId }

pub data Saved is Json { book: Register, is_sample: Bool }

// A run that's being tried at the press.
pub data Setup is Json { key id: Int, mold: MoldId, color: Color, presses: Count }

// A toy has `setups` only once its runs have been changed.
pub data Bench is Json {
  toy: ToyId? = none,
  setups: Map<ToyId, List<Setup>> = Map(),
  counts_stock: Bool = false,
}

// `is_stand_in` is true while the register is shown in place of one that couldn't be read.
pub data Workspace { saved: Saved, bench: Bench, is_stand_in: Bool = false }

// What a change may touch. The runs refer to one register's toys and molds, so replacing the
// register changes both.
pub type Scope = register | runs | both

pub data Change { before: Workspace, after: Workspace }
pub data NoChange {}

// Makes a change on a copy. What changes nothing is no step, so that fails with `NoChange`.
pub fn Workspace.try_out<E>(
  take self,
  scope: Scope,
  make_change: pure fn(edit Workspace) fails E,
) -> Change fails E | NoChange {
  var after = copy self
  make_change(edit after)
  if after.looks_like(self, scope) { fail NoChange {} }
  Change { before: self, after }
}

// Whether the clerk would see no difference in that scope.
pub fn Workspace.looks_like(self, other: Workspace, scope: Scope) -> Bool {
  (scope is :runs or @has_same_register(other))
    and (scope is :register or @bench.has_same_runs(other.bench, @saved.book))
}

fn Workspace.has_same_register(self, other: Workspace) -> Bool {
  @is_stand_in == other.is_stand_in
    and @saved.is_sample == other.saved.is_sample
    and @saved.book.looks_like(other.saved.book)
}

// The chosen toy and "Count the stock too" don't count.
fn Bench.has_same_runs(self, other: Bench, book: Register) -> Bool {
  book.toys.all(
    (id, toy) => @setups.get(id) == other.setups.get(id)
      or without_ids(@setups_for(toy, book)) == without_ids(other.setups_for(toy, book))
  )
}

// The ids only tell a toy's runs apart.
fn without_ids(setups: [Setup]) -> List<Setup> { setups.map(setup => Setup { ..setup, id: 0 }) }

// A mold may have been removed since its run was set up.
pub fn Bench.setups_for(self, toy: Toy, book: Register) -> List<Setup> {
  kept = @setups.get(toy.id) else return first_setups(toy, book)
  kept.filter(setup => book.molds.has(setup.mold))
}

pub const usual_quantity = 600

// A toy starts with the runs that it would take if no cavity were plugged. So they stay as they are
// while cavities are plugged and repaired, and show what the plugs cost.
fn first_setups(toy: Toy, book: Register) -> List<Setup> {
  whole_molds = book.molds.values().map(mold => mold.fully_repaired())
  setups_of(plans.plan(whole_molds, Tally(), toy.needs(usual_quantity)))
}

pub fn setups_of(plan: Plan) -> List<Setup> {
  in_order = plan.runs.sorted_by(run => Int(run.mold.id))
  List.filled_by(in_order.size, id => {
    run = in_order[id]
    Setup { id, mold: run.mold.id, color: run.color, presses: run.presses }
  })
}
