import ./fixtures { item, mold, tally, toy }

fn red_run(layout: Str, presses: Int) -> Run { Run { mold: mold(1, layout), color: :red, presses } }

test "the scarcest part decides how many whole toys there are" {
  duck = toy(1, "abb")
  expect duck.whole_toys(Tally(), [red_run("aabbbb", 25)]) == 50
  expect duck.whole_toys(Tally(), [red_run("aabbbB", 25)]) == 37
  expect duck.whole_toys(Tally(), [red_run("AAbbbb", 25)]) == 0
  expect duck.whole_toys(Tally(), []) == 0
}

test "stock makes up for a plugged cavity, but only in the right color" {
  runs = [red_run("aabbbB", 25)]
  expect toy(1, "abb").whole_toys(tally([(item('b'), 5)]), runs) == 40
  expect toy(1, "abb").whole_toys(tally([(item('b', color: :blue), 5)]), runs) == 37
}

test "parts that don't make a whole toy are surplus" {
  found = toy(1, "abb").yield_from(Tally(), [red_run("aabbbBc", 25)])
  expect found.toys == 37
  expect found.ledger.map((_, row) => (row.used, row.surplus)) == [(37, 13), (74, 1), (0, 25)]
}

test "a plugged cavity costs toys only if its part is the scarcest" {
  expect toy(1, "abb").lost_to_plugs(Tally(), [red_run("aabbbB", 25)]) == 13
  expect toy(1, "ab").lost_to_plugs(Tally(), [red_run("aabbbB", 25)]) == 0
}
