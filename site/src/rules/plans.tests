import random
import sim
import ./fixtures { item, mold, tally }

// Each run as its mold's number, its color and its presses.
fn runs_of(found: Plan) -> List<(Int, Color, Int)> {
  found.runs.map(run => (Int(run.mold.id), run.color, Int(run.presses)))
}

test "the scarcest part sets a mold's presses, rounded up" {
  found = plan([mold(1, "aabbB")], Tally(), tally([(item('a'), 10), (item('b'), 21)]))
  expect runs_of(found) == [(1, :red, 11)]
  expect found.ledger.map((_, row) => row.surplus) == [12, 1]
}

test "each color takes a run of its own" {
  found = plan([mold(1, "ab")], Tally(), tally([(item('a'), 10), (item('b', color: :blue), 4)]))
  expect runs_of(found) == [(1, :red, 10), (1, :blue, 4)]
  expect found.ledger[item('b')].surplus == 10
  expect found.ledger[item('a', color: :blue)].surplus == 4
}

test "stock is used first, and can make up for a part with no working cavity" {
  needs = tally([(item('a'), 10), (item('b'), 5)])
  found = plan([mold(1, "aB")], tally([(item('a'), 7), (item('b'), 5)]), needs)
  expect runs_of(found) == [(1, :red, 3)] and not found.is_impossible()

  short = plan([mold(1, "aB")], tally([(item('b'), 4), (item('b', color: :blue), 9)]), needs)
  expect short.is_impossible() and short.missing_items() == [item('b')]
  expect runs_of(short) == [(1, :red, 10)]
}

test "a second mold takes over from a plugged cavity" {
  found = plan([mold(1, "aB"), mold(2, "bb")], Tally(), tally([(item('a'), 4), (item('b'), 4)]))
  expect runs_of(found) == [(1, :red, 4), (2, :red, 2)]
}

test "of two molds that are alike, the less worn one is run" {
  (worn, fresh) = (mold(1, "ab", presses_done: 990), mold(2, "ab"))
  expect runs_of(plan([worn, fresh], Tally(), tally([(item('a'), 50)]))) == [(2, :red, 50)]
  expect runs_of(plan([fresh, worn], Tally(), tally([(item('a'), 50)]))) == [(2, :red, 50)]
}

test "a worn-out mold doesn't make an order impossible" {
  expect not plan([mold(1, "a", presses_done: 5000)], Tally(), tally([(item('a'), 1)]))
    .is_impossible()
}

test "nothing needed takes no presses, even with no molds" {
  found = plan([], Tally(), Tally())
  expect found.runs.is_empty() and found.is_fewest and not found.is_impossible()
}

// The simplex method once went round in circles here, and the plan took 330 presses. These 230 fill
// every cavity with a part that's needed, so none can do better.
test "molds that tie at every step still get the fewest presses" {
  needs = tally([(item('a'), 320), (item('b'), 330), (item('c'), 230), (item('d'), 500)])
  found = plan([mold(1, "aaaabc"), mold(2, "bbbcdd"), mold(3, "acdddd")], Tally(), needs)
  expect runs_of(found) == [(1, :red, 60), (2, :red, 90), (3, :red, 80)] and found.is_fewest
}

test "a plan says when its search was cut short, even if its other colors were easy" {
  twins = fixtures.hard_to_search()
  hard = [(item('a'), 1002), (item('b'), 1002)].list()
  easy = [(item('a', color: :blue), 3)].list()
  for needs in [hard + easy, easy + hard] {
    found = plan(twins, Tally(), tally(needs))
    expect found.presses() == 503 and not found.is_fewest
  }

  expect plan(twins, Tally(), tally(easy)).is_fewest
}

test "a worn-out mold isn't run when a fresh one would take as few presses" {
  all_molds = [mold(1, "abc", presses_done: 5000), mold(2, "acbba"), mold(3, "aab")]
  found = plan(all_molds, Tally(), tally([(item('a'), 268), (item('b'), 158), (item('c'), 462)]))
  expect runs_of(found) == [(2, :red, 462)]
}

test "two molds that are alike share an order that would outlast either" {
  twins = [mold(1, "a", presses_done: 900), mold(2, "a", presses_done: 920)]
  found = plan(twins, Tally(), tally([(item('a'), 150)]))
  expect runs_of(found) == [(1, :red, 100), (2, :red, 50)]

  // The presses in both colors come out of the same life.
  in_two_colors = plan(twins, Tally(), tally([(item('a'), 90), (item('a', color: :blue), 90)]))
  expect in_two_colors.presses() == 180 and molds.worn_out_by(in_two_colors.runs).is_empty()
}

fn presses_past_life(all_molds: [Mold], presses: [Int]) -> List<Int> {
  List.filled_by(presses.size, at => max(0, presses[at] - max(0, all_molds[at].life_left())))
}

// Every way to share this many presses among this many molds.
fn sharings(presses: Int, mold_count: Int) -> List<List<Int>> {
  if mold_count == 1 { return [List.filled(1, presses)] }
  List
    .filled_by(presses + 1, first => first)
    .flat_map(first => sharings(presses - first, mold_count - 1).map(rest => rest + [first]))
}

// Each mold's presses, in every way to make what's needed with as many in each color as `found`.
fn wear_of_plans_as_short(found: Plan, all_molds: [Mold], needs: Tally) -> Set<List<Int>> {
  var ways = Set.of([List.filled(all_molds.size, 0)])
  for color in Set.of(needs.keys().map(needed => needed.color)) {
    in_color = needs.filter((needed, _) => needed.color == color)
    total = molds.presses_in(found.runs.filter(run => run.color == color))
    var next = Set<List<Int>>()
    for presses in sharings(total, all_molds.size) {
      runs =
        List.filled_by(presses.size, at => Run { mold: all_molds[at], color, presses: presses[at] })
      if in_color.any((needed, count) => molds.made_by(runs, needed) < count) { continue }
      for way in ways {
        next.add(List.filled_by(way.size, at => way[at] + presses[at]))
      }
    }

    ways = next
  }

  ways
}

fn expect_no_better_sharing(all_molds: [Mold], needs: Tally) {
  found = plan(all_molds, Tally(), needs)
  past = presses_past_life(all_molds, all_molds.map(each => molds.wear_on(each.id, found.runs)))
  for presses in wear_of_plans_as_short(found, all_molds, needs) {
    other = presses_past_life(all_molds, presses)
    is_worse_somewhere = List.filled_by(past.size, at => other[at] > past[at]).has(true)
    expect is_worse_somewhere or other == past
  }
}

test "in one color, no plan as short spares one mold's life without costing another's" (seed: u32) {
  var rng = random.new(seed)
  for _ in 0..10 {
    all_molds = List.filled_by(2 + rng.below(3), id => {
      letters = List.filled_by(1 + rng.below(5), _ => "abc"[rng.below(3)])
      mold(id, letters.utf8_lossy(), presses_done: 985 + rng.below(20))
    })

    var needs = tally("abc".bytes.map(letter => (item(letter), rng.below(10))))
    needs.retain((needed, _) => all_molds.any(each => each.has_cavity_for(needed.part)))
    expect_no_better_sharing(all_molds, needs)
  }
}

test "in several colors, no plan as short spares one mold's life without costing another's" (
  seed: u32,
) {
  var rng = random.new(seed)
  for _ in 0..20 {
    all_molds = List.filled_by(3 + rng.below(3), id => {
      letters = List.filled_by(1 + rng.below(3), _ => "abcd"[rng.below(4)])
      mold(id, letters.utf8_lossy(), presses_done: 992 + rng.below(10))
    })

    var needs = Tally()
    for _ in 0..2 + rng.below(5) {
      part = all_molds[rng.below(all_molds.size)].cavities[0].part
      needs[Item { part, color: Color.all[rng.below(3)] }] = 1 + rng.below(5)
    }

    expect_no_better_sharing(all_molds, needs)
  }
}

// The needs are just what some presses make, and each mold has just the life left for those. The
// molds are all as large, so no plan is shorter.
fn exactly_filled(edit rng: random.Rng, cavities: Int) -> (List<Mold>, Tally) {
  var all_molds = List<Mold>(), needs = Tally()
  for id in 0..3 + rng.below(4) {
    letters = List.filled_by(cavities, _ => "abcd"[rng.below(4)])
    var life = 1
    for color in Color.all[..3] {
      presses = rng.below(2) * rng.below(10_000_000)
      life += presses
      for letter in letters {
        needs.get_or_insert(item(letter, color: color), 0) += presses
      }
    }

    all_molds.push(Mold { ..mold(id, letters.utf8_lossy(), presses_done: 1), life })
  }

  (all_molds, needs)
}

test "molds with just the life for an order aren't outlasted without a word, even in the millions" (
  seed: u32,
) {
  var rng = random.new(seed)
  for _ in 0..20 {
    (all_molds, needs) = exactly_filled(edit rng, 1 + rng.below(64))
    found = plan(all_molds, Tally(), needs)
    expect found.might_have_spared() == not molds.worn_out_by(found.runs).is_empty()
  }
}

// Saying so wherever a mold is outlasted would pass the test above.
test "a plan on small molds seldom says that one might have been spared" {
  var rng = random.new(1), stopped = 0
  for _ in 0..300 {
    (all_molds, needs) = exactly_filled(edit rng, 1 + rng.below(8))
    worn = all_molds.map(each => Mold { ..each, presses_done: rng.below(2) * rng.below(1000) })
    if plan(worn, Tally(), needs).might_have_spared() { stopped += 1 }
  }

  expect stopped < 10
}

// Forty molds that each make two of twenty parts, with an order for all those in several colors.
fn megabytes_to_plan(color_count: Int) -> Int {
  var rng = random.new(1), needs = Tally()
  all_molds = List.filled_by(40, id => {
    letters = List.filled_by(2, _ => 'a' + u8(rng.below(20)))
    mold(id, letters.utf8_lossy(), presses_done: rng.below(1000))
  })

  for color in Color.all[..color_count] {
    for n in 0..20 {
      needs[item('a' + u8(n), color: color)] = rng.below(2000 / color_count)
    }
  }

  sim.bytes_allocated(() => { _ = plan(all_molds, Tally(), needs) }) / 1_000_000
}

test "forty worn molds are spared without undue work, in any number of colors" {
  expect megabytes_to_plan(each(1..=12)) < 60
}
