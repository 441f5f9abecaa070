import random
import ./fixtures { all_jobs, mold, order, studio, toy }

// Three families of molds, and a part that only stock supplies. The search in the first family is
// often cut short, and the second has twins that are nearly worn out, so they're often spared.
fn families(edit rng: random.Rng) -> Register {
  others = [mold(4, "cd"), mold(5, "cdD"), mold(6, "cC"), mold(7, "eF"), mold(8, "ffG")]
  all_molds = (fixtures.hard_to_search(third: "abbbA") + others).map(each_mold => Mold {
    ..each_mold,
    presses_done: rng.below(1000),
  })

  recipes = ["ab", "ab", "c", "cd", "ef", "gh", "h"]
  all_toys = List.filled_by(recipes.size, id => toy(id, recipes[id]))
  all_orders = List.filled_by(
    5,
    id => order(
      id,
      List.filled_by(1 + rng.below(3), _ => (rng.below(7), 200 + 2 * rng.below(100))),
    ),
  )

  var book = studio(all_molds, all_toys, all_orders)
  book.set_stock(fixtures.item('h'), rng.below(800))
  book
}

fn in_sequence(plan: Plan) -> Plan {
  Plan { ..plan, runs: plan.runs.sorted_by(run => (Int(run.mold.id), Int(run.color))) }
}

test "the plans are those of the whole queue, once the mold is really repaired" (seed: u32) {
  set_time_limit(120s)
  var rng = random.new(seed)
  book = if seed % 2 == 0 { families(edit rng) } else { fixtures.random_queue(edit rng) }
  jobs = all_jobs(book)
  for _, each_mold in book.molds {
    if each_mold.plugged_cavities().is_empty() { continue }
    var repaired = copy book
    repaired.save_mold(each_mold.fully_repaired())
    expect plans_with(each_mold.fully_repaired(), book, jobs).map(in_sequence)
      == all_jobs(repaired).map(job => in_sequence(job.plan))
  }
}

test "a repair that cuts a search short changes how another family's molds are spared" {
  twins = [mold(4, "c", presses_done: 900), mold(5, "c", presses_done: 920)].list()
  all_molds = twins + fixtures.hard_to_search(third: "aBBB")
  all_orders = [order(1, [(8, 1002), (9, 150)]), order(2, [(9, 10)])]
  var book = studio(all_molds, [toy(8, "ab"), toy(9, "c")], all_orders)
  jobs = all_jobs(book)
  found = plans_with(mold(3, "abbb"), book, jobs)
  expect jobs[0].plan.is_fewest and not found[0].is_fewest
  expect found[1].runs != jobs[1].plan.runs

  book.save_mold(mold(3, "abbb"))
  expect found.map(in_sequence) == all_jobs(book).map(job => in_sequence(job.plan))
}

test "a mold that might have been spared is still in doubt after another family's repair" {
  all_molds = fixtures.hard_to_spare() + [mold(5, "cC")]
  var book = studio(all_molds, [toy(9, "abc")], [order(1, [(9, 1000)])])
  found = plans_with(mold(5, "cc"), book, all_jobs(book))
  expect found[0].is_fewest and found[0].might_have_spared()

  book.save_mold(mold(5, "cc"))
  expect found.map(in_sequence) == all_jobs(book).map(job => in_sequence(job.plan))
}
