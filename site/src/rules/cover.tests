import ./fixtures { item, mold, tally }

fn settled(guess: [Int]) -> List<Int> {
  runs = [
    Run { mold: mold(1, "aab"), color: :red, presses: guess[0] },
    Run { mold: mold(2, "bbC"), color: :red, presses: guess[1] },
  ]

  settle(runs, tally([(item('a'), 7), (item('b'), 10)])).map(run => run.presses)
}

test "a guess that's right is kept" { expect settled([4, 3]) == [4, 3] }

test "a guess that's too low is topped up, and an idle run is dropped" {
  expect settled([0, 0]) == [10]
}

test "a guess that's too high is trimmed" { expect settled([500, 500]) == [4, 3] }
