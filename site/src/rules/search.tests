import random

fn demand(per_press: [Int], target: Int) -> Demand { Demand { per_press: copy per_press, target } }

fn meets(presses: [Int], demands: [Demand]) -> Bool {
  demands.all(wanted => {
    var made = 0
    for run, count in presses { made += count * wanted.per_press[run] }
    made >= wanted.target
  })
}

// Whether some way of sharing `left` more presses among the remaining runs meets the demands.
fn can_meet(presses: List<Int>, left: Int, run_count: Int, demands: [Demand]) -> Bool {
  if presses.size == run_count - 1 { return meets(presses + [left], demands) }
  for count in 0..=left {
    if can_meet(presses + [count], left - count, run_count, demands) { return true }
  }

  false
}

fn random_demands(edit rng: random.Rng, run_count: Int, largest: Int) -> List<Demand> {
  var demands = List<Demand>()
  for _ in 0..=rng.below(6) {
    var per_press = List.filled_by(run_count, _ => max(0, rng.below(8) - 3))
    per_press[rng.below(run_count)] += 1
    demands.push(Demand { per_press, target: 1 + rng.below(largest) })
  }

  demands
}

test "two molds that each favor one part share the work" {
  found = fewest_presses(2, [demand([3, 1], 400), demand([1, 3], 400)])
  expect found == Found { presses: [100, 100], is_fewest: true }
}

test "the mold that makes the most at a press isn't always the one to run" {
  found = fewest_presses(3, [demand([3, 0, 2], 60), demand([0, 3, 2], 60)])
  expect found == Found { presses: [0, 0, 30], is_fewest: true }
}

test "whole presses can need more than the fractional answer, rounded up" {
  // Every two of four molds share a part. Half a press of each would do, but it takes three.
  pairs = [[1, 1, 0, 0], [1, 0, 1, 0], [1, 0, 0, 1], [0, 1, 1, 0], [0, 1, 0, 1], [0, 0, 1, 1]]
  found = fewest_presses(4, pairs.map(pair => demand(pair, 1)))
  expect found.presses.sum() == 3 and found.is_fewest
}

test "a search that's cut short says so, and still makes enough" {
  demands = [demand([3, 1], 6), demand([1, 3], 6)]
  found = fewest_presses(2, demands, max_branches: 1)
  expect not found.is_fewest and meets(found.presses, demands)
}

test "a search is cut short if one group's is, whether that's first, last or between the others" {
  at = each(0..3)
  var demands = [demand([0, 0, 2, 0], 5), demand([0, 0, 0, 2], 5)].list()
  demands.insert(at, demand([3, 1, 0, 0], 6))
  demands.insert(at, demand([1, 3, 0, 0], 6))
  expect not fewest_presses(4, demands, max_branches: 1).is_fewest
  expect fewest_presses(4, demands).is_fewest
}

test "a search that's given few branches never calls a worse answer the fewest" (seed: u32) {
  var rng = random.new(seed)
  for _ in 0..40 {
    run_count = 2 + rng.below(3)
    demands = random_demands(edit rng, run_count, 24)
    found = fewest_presses(run_count, demands, max_branches: 1 + rng.below(4))
    expect meets(found.presses, demands)
    if found.is_fewest {
      expect not can_meet([], found.presses.sum() - 1, run_count, demands)
    }
  }
}

test "trying every way to share one press fewer finds nothing better" (seed: u32) {
  var rng = random.new(seed)

  // Few cases need any branching, so each seed tries many.
  for _ in 0..40 {
    run_count = 1 + rng.below(4)
    demands = random_demands(edit rng, run_count, 24)
    found = fewest_presses(run_count, demands)
    expect found.is_fewest and meets(found.presses, demands)
    expect not can_meet([], found.presses.sum() - 1, run_count, demands)
  }
}

test "rounding never leaves a demand short, even in the millions" (seed: u32) {
  var rng = random.new(seed)
  run_count = 1 + rng.below(10)
  demands = random_demands(edit rng, run_count, 50_000_000)
  expect meets(fewest_presses(run_count, demands).presses, demands)
}

// The targets are just what some presses make. Every mold has as many cavities as the others, so
// fewer presses would make too few parts. That gives the answer at a size that can't be tried in
// full, and is full of ties.
test "an order that some presses fill exactly takes that many, even in the millions" (seed: u32) {
  var rng = random.new(seed)
  for _ in 0..40 {
    (run_count, part_count, cavities) = (2 + rng.below(7), 2 + rng.below(7), 1 + rng.below(64))
    exact = List.filled_by(run_count, _ => 1 + rng.below(10_000_000))
    var demands = List.filled(part_count, demand(List.filled(run_count, 0), 0))
    for run, presses in exact {
      for _ in 0..cavities {
        edit wanted = demands[rng.below(part_count)]
        wanted.per_press[run] += 1
        wanted.target += presses
      }
    }

    demands.retain(wanted => wanted.target > 0)
    found = fewest_presses(run_count, demands)
    expect meets(found.presses, demands)
    if found.is_fewest { expect found.presses.sum() == exact.sum() }

    // Even the first branch loses less than a press in each run, by rounding up.
    expect found.presses.sum() < exact.sum() + run_count
  }
}
