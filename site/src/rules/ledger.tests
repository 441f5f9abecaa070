import ./fixtures { item, mold, tally }

test "a ledger has what's needed and what comes along, and nothing else" {
  stock = tally([(item('a'), 5), (item('b'), 4), (item('z'), 9)])
  runs = [Run { mold: mold(1, "aabCD"), color: :red, presses: 10 }]
  ledger = draw_up(stock, runs, tally([(item('a'), 24), (item('c'), 3)]))

  expect ledger.keys() == [item('a'), item('c'), item('b')]
  expect ledger[item('a')] == Balance { stock: 5, made: 20, used: 24, surplus: 1, missing: 0 }
  expect ledger[item('b')] == Balance { stock: 4, made: 10, used: 0, surplus: 14, missing: 0 }
  expect ledger[item('c')] == Balance { stock: 0, made: 0, used: 0, surplus: 0, missing: 3 }
  expect ledger.values().map(row => row.new_surplus()) == [1, 0, 10]
}
