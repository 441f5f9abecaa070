import random
import ./fixtures {
  all_jobs, item, mold, order, plans_by_shipping, random_queue, some_day, studio, toy,
}
import ./parts { count_in, max_count }

test "an impossible order takes, makes and wears nothing for those behind it" {
  wanted = [order(1, [(9, 60)]), order(2, [(9, 60)]), order(3, [(9, 40)])]
  var book = studio([mold(1, "aB")], [toy(9, "ab")], wanted)
  book.set_stock(item('b'), 100)
  jobs = all_jobs(book)
  expect jobs.map(job => job.plan.is_impossible()) == [false, true, false]
  expect jobs.map(job => job.plan.presses()) == [60, 60, 40]
  expect jobs.map(job => job.plan.ledger[item('b')].stock) == [100, 40, 40]
  expect jobs.map(job => job.plan.runs[0].mold.presses_done) == [0, 60, 60]
}

test "a mold that the orders ahead wear out is spared" {
  wanted = [order(1, [(9, 900)]), order(2, [(9, 500)])]
  book = studio([mold(1, "a"), mold(2, "a", presses_done: 200)], [toy(9, "a")], wanted)
  expect all_jobs(book).map(job => job.plan.runs.map(run => Int(run.mold.id))) == [[1], [2]]
}

test "the queue counts on, past the largest number that the register keeps" {
  wanted = [order(1, [(9, 1_000_000)]), order(2, [(9, 1)])]
  var book = studio([mold(1, "abb", presses_done: max_count)], [toy(9, "a")], wanted)
  book.set_stock(item('b'), max_count)
  second = all_jobs(book)[1].plan
  expect second.runs[0].mold.presses_done == max_count + 1_000_000
  expect second.ledger[item('b')].stock == max_count + 2_000_000
}

test "each order has the plan that it gets once those ahead have shipped" (seed: u32) {
  var rng = random.new(seed)
  book = random_queue(edit rng)
  expect all_jobs(book).map(job => job.plan) == plans_by_shipping(book)
}

test "shipping the first possible order changes no plan behind it" (seed: u32) {
  var rng = random.new(seed)
  var book = random_queue(edit rng)
  before = all_jobs(book)
  expect book.next_to_ship() == before.first_where(job => not job.plan.is_impossible())?.order
  at = before.find_where(job => not job.plan.is_impossible()) else return
  book.ship(before[at].order, before[at].plan.runs, some_day())
  expect all_jobs(book)[at..] == before[at + 1..]
}

test "an order's plan is the same without the orders behind it" (seed: u32) {
  var rng = random.new(seed)
  var book = random_queue(edit rng)
  before = all_jobs(book)
  for at, job in reverse before {
    book.remove_order(job.order.id)
    expect all_jobs(book) == before[..at]
  }
}

test "no part is promised twice" (seed: u32) {
  var rng = random.new(seed)
  book = random_queue(edit rng)
  for letter in "abcde".bytes {
    for color in parts.Color.all[..3] {
      counted = item(letter, color: color)
      var left: Int = count_in(book.stock, counted)
      for job in all_jobs(book) {
        if job.plan.is_impossible() { continue }
        left += molds.made_by(job.plan.runs, counted)
        left -= count_in(job.order.needs(book.toys), counted)
        expect left >= 0 and (job.plan.ledger.get(counted)?.surplus else left) == left
      }
    }
  }
}
