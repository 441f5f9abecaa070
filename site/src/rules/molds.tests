import ./fixtures { item, mold }

test "a run makes a part for each working cavity at each press" {
  run = Run { mold: mold(1, "aaAbC"), color: :red, presses: 10 }
  expect run.makes(item('a')) == 20
  expect run.makes(item('b')) == 10
  expect run.makes(item('c')) == 0
  expect run.makes(item('d')) == 0
  expect run.makes(item('a', color: :blue)) == 0
}

test "runs add up by color, and wear adds up by mold" {
  runs = [
    Run { mold: mold(1, "aab"), color: :red, presses: 10 },
    Run { mold: mold(1, "aab"), color: :blue, presses: 7 },
    Run { mold: mold(2, "a"), color: :red, presses: 3 },
  ]

  expect made_by(runs, item('a')) == 23
  expect made_by(runs, item('a', color: :blue)) == 14
  expect wear_on(MoldId(1), runs) == 17
  expect presses_in(runs) == 20
}

test "a mold is worn out by all its colors together, but not by its last rated press" {
  tired = mold(1, "a", presses_done: 990)
  red = Run { mold: tired, color: :red, presses: 6 }
  expect worn_out_by([red, Run { mold: tired, color: :blue, presses: 4 }]).is_empty()
  expect worn_out_by([red, Run { mold: tired, color: :blue, presses: 5 }]) == [tired]
}
