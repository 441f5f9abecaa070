// Moves presses that are past a mold's life to other molds, wherever that adds no press and takes
// no other mold further past its own.
import ./branches { Branches, round_up }
import ./demands { Demand, linked_runs, tableau_for }
import ./molds { MoldId }
import ./simplex { Tableau }

// Sparing one mold takes many searches, so each of them gets few branches.
const max_branches_to_spare = 50

// A branch's work grows as the square of its runs. So the searches over several groups at once
// share this much, which keeps a large studio about as quick as searching each group alone does.
const max_joint_work = 300_000

// The mold that a run wears. Its runs in other colors draw on the same life.
pub data Wear { mold: MoldId, life_left: Int }

// `in_doubt` has the molds for which the search stopped before it had ruled out fewer presses.
pub data Spared { presses: List<Int>, in_doubt: Set<MoldId> = Set() }

// Runs that are linked by their demands, and so are all in one color.
type Group = List<Int>

// The branches that some searches have left between them.
type Budget = unlimited | branches(Int)

fn Budget.is_spent(self) -> Bool { self is :branches(left) and left <= 0 }

fn Budget.spend(edit self, count: Int) {
  if edit self is :branches(left) { left -= count }
}

// `presses` has to be the fewest that meet the demands. A plan as short then has as many presses in
// each group, since no group could make up for another.
pub fn spare_worn_molds(take presses: List<Int>, wear: [Wear], demands: [Demand]) -> Spared {
  var in_doubt = Set<MoldId>()
  for rivals in rival_groups(linked_runs(presses.size, demands), presses, wear) {
    var budget = Budget.unlimited
    if rivals.size > 1 {
      // Most of the sparing can be done a group at a time, which is far quicker. That settles no
      // doubt and raises none, since each mold that's still past its life is tried again below.
      for group in rivals {
        _ = spare_within([group], edit presses, wear, demands, :unlimited)
      }

      budget = :branches(max_joint_work / rivals.sum(group => group.size).pow(2))
    }

    for mold in spare_within(rivals, edit presses, wear, demands, budget) { in_doubt.add(mold) }
  }

  Spared { presses, in_doubt }
}

// Gathers the groups that may compete for a mold's life, directly or through others. A lone run has
// no choice of presses, and is left out.
fn rival_groups(groups: [Group], presses: [Int], wear: [Wear]) -> List<List<Group>> {
  // What each mold would have left if it did all the presses of all its groups.
  var at_worst = Map.of(wear, each => (each.mold, each.life_left))
  for group in groups {
    total = group.sum(run => presses[run])
    for run in group { at_worst[wear[run].mold] -= total }
  }

  var gathered = groups.filter(group => group.size > 1).map(group => List.filled(1, group))
  for mold, left in at_worst {
    if left >= 0 { continue }
    linked =
      gathered.filter(rivals => rivals.any(group => group.any(run => wear[run].mold == mold)))
    if linked.size < 2 { continue }
    gathered.retain(rivals => not linked.has(rivals))
    gathered.push(linked.flat_map(rivals => rivals))
  }

  gathered
}

// The most presses that some runs may have together. `runs` has their places among those that are
// being searched.
data Ceiling { runs: List<Int>, most: Int }

fn Ceiling.used_by(self, presses: [Int]) -> Int { @runs.sum(run => presses[run]) }

fn Ceiling.allows(self, presses: [Int]) -> Bool { @used_by(presses) <= @most }

// Spares each mold in turn as far as it can be, by changing only these groups' runs. No mold's turn
// makes room for an earlier one's, so once round is enough. Returns the molds that are in doubt.
fn spare_within(
  groups: [Group],
  edit all_presses: List<Int>,
  wear: [Wear],
  demands: [Demand],
  allowed: Budget,
) -> List<MoldId> {
  runs = groups.flat_map(group => group)
  lives = lives_in(runs, all_presses, wear)
  var presses = runs.map(run => all_presses[run]), in_doubt = List<MoldId>(), budget = allowed

  // These take long to work out, so they're kept until the presses change.
  var limits: Limits? = none
  for mold in lives.keys().reversed() {
    if lives[mold].allows(presses) { continue }
    if limits is none and not budget.is_spent() {
      limits = Limits(runs, demands, as_good_as(presses, groups, lives.values()))
      budget.spend(groups.size)
    }

    known = limits else {
      in_doubt.push(mold)
      continue
    }

    (fewer, is_least) = lowered(presses, lives[mold], known, edit budget)
    if not is_least { in_doubt.push(mold) }
    if fewer != presses { (presses, limits) = (fewer, none) }
  }

  for at, run in runs { all_presses[run] = presses[at] }
  in_doubt
}

// The presses that each mold can have in these runs before it's past its life.
fn lives_in(runs: [Int], all_presses: [Int], wear: [Wear]) -> Map<MoldId, Ceiling> {
  var lives = Map<MoldId, Ceiling>()
  for at, run in runs {
    edit life = lives.get_or_insert(wear[run].mold, Ceiling { runs: [], most: wear[run].life_left })
    life.runs.push(at)
    life.most += all_presses[run]
  }

  for run, count in all_presses {
    if edit lives.get(wear[run].mold) is some(life) { life.most -= count }
  }

  for _, edit life in lives { life.most = max(0, life.most) }
  lives
}

// No group has more presses than it does in these, and no mold goes further past its life.
fn as_good_as(presses: [Int], groups: [Group], lives: [Ceiling]) -> List<Ceiling> {
  var ceilings = List<Ceiling>(), start = 0
  for group in groups {
    ceilings.push(Ceiling {
      runs: List.filled_by(group.size, at => start + at),
      most: presses[start..start + group.size].sum(),
    })

    start += group.size
  }

  ceilings + lives.map(life => Ceiling { ..life, most: max(life.most, life.used_by(presses)) })
}

// Takes one mold's presses as far toward its life as the limits allow, by halving. Also returns
// whether fewer were ruled out.
fn lowered(
  take presses: List<Int>,
  life: Ceiling,
  limits: Limits,
  edit budget: Budget,
) -> (List<Int>, Bool) {
  var least = life.most, is_least = true

  // There's seldom a tie, so the first try is for one press fewer.
  var trial = Ceiling { ..life, most: life.used_by(presses) - 1 }
  while least < life.used_by(presses) {
    match limits.look_under(trial, edit budget) {
      :found(fewer) => presses = fewer
      :ruled_out => (least, is_least) = (trial.most + 1, true)
      :stopped => (least, is_least) = (trial.most + 1, false)
    }

    trial.most = (least + life.used_by(presses) - 1) / 2
  }

  (presses, is_least)
}

// The tableau has the demands and the ceilings, and is solved unless rounding got in the way.
type Limits { run_count: Size, ceilings: List<Ceiling>, tableau: Tableau, is_solved: Bool }

fn Limits.new(runs: [Int], demands: [Demand], take ceilings: List<Ceiling>) -> Limits {
  var tableau = tableau_for(runs, demands)
  for ceiling in ceilings { tableau = under(tableau, runs.size, ceiling) }
  is_solved = tableau.solve() is :solved
  Limits { run_count: runs.size, ceilings, tableau, is_solved }
}

type Answer = found(List<Int>) | ruled_out | stopped

// Looks for whole presses that keep to the limits, and to one more ceiling.
fn Limits.look_under(self, trial: Ceiling, edit budget: Budget) -> Answer {
  if not @is_solved or budget.is_spent() { return :stopped }

  var open = Branches(under(@tableau, @run_count, trial))
  for _ in 0..max_branches_to_spare {
    if budget.is_spent() { break }
    var branch = open.next() else break
    budget.spend(1)
    if not open.solve(edit branch) { continue }

    presses = branch.presses()
    rounded = presses.map(round_up)
    if trial.allows(rounded) and @ceilings.all(ceiling => ceiling.allows(rounded)) {
      return :found(rounded)
    }

    if not open.split(branch, presses) { return :stopped }
  }

  if open.are_all_tried() { :ruled_out } else { :stopped }
}

fn under(take tableau: Tableau, run_count: Size, ceiling: Ceiling) -> Tableau {
  var weights = List.filled(run_count, 0)
  for run in ceiling.runs { weights[run] = -1 }
  tableau.add_limit(weights, -ceiling.most)
  tableau
}
