// Accounts for every part in a job: where it comes from, and where it goes.
import ./molds { Run, at_each_press, made_by, output }
import ./parts { Amount, Item, Tally, count_in }

// The account of one item. What's needed is either `used` or `missing`.
pub type Balance {
  pub readonly stock: Amount,
  pub readonly made: Amount,
  pub readonly used: Amount,
  pub readonly surplus: Amount,
  pub readonly missing: Amount,
}
  // Stock plus parts made equals parts used plus surplus, exactly.
  claim @stock + @made == @used + @surplus

  // An item is never both missing and left over.
  claim @missing == 0 or @surplus == 0

pub fn Balance.needed(self) -> Amount { @used + @missing }

// The surplus that the runs add to the shelves. Stock is used before new parts are.
pub fn Balance.new_surplus(self) -> Amount { min(@made, @surplus) }

pub type Ledger = Map<Item, Balance>

// What the ledger should say about one item. It has a row only if the item is needed or made.
pub spec fn is_row_for(row: Balance?, stock: Int, made: Int, needed: Int) -> Bool {
  balance = row else return made == 0 and needed == 0
  made + needed > 0
    and balance.stock == stock
    and balance.made == made
    and balance.used == min(needed, stock + made)
    and balance.used + balance.missing == needed
}

pub spec fn is_ledger_of(ledger: Ledger, stock: Tally, runs: [Run], needs: Tally) -> Bool {
  every item: Item {
    is_row_for(ledger.get(item), count_in(stock, item), output(runs, item), count_in(needs, item))
  }
}

pub fn draw_up(stock: Tally, runs: [Run], needs: Tally) -> Ledger {
  claim is_ledger_of(result, stock, runs, needs)

  items = needs.keys() + items_molded(runs)
  var ledger = Ledger()
  for at, item in items {
    invariant every other: Item {
      if ledger.has(other) or items[..at].has(other) {
        is_row_for(
          ledger.get(other),
          count_in(stock, other),
          output(runs, other),
          count_in(needs, other),
        )
      }
    }

    if ledger.has(item) { continue }
    (made, needed) = (made_by(runs, item), count_in(needs, item))
    if made + needed > 0 { ledger[item] = balance(count_in(stock, item), made, needed) }
  }

  ledger
}

// The stock once the job is done.
pub fn restocked(stock: Tally, rows: Ledger) -> Tally {
  claim every item: Item {
    result.get(item) == if rows.get(item) is some(row) { row.surplus } else { stock.get(item) }
  }

  var after = copy stock
  for item, row in rows { after[item] = row.surplus }
  after
}

// How many are missing of each item that falls short.
pub fn missing_from(rows: Ledger) -> Tally {
  claim every item: Item {
    result.get(item)
      == if rows.get(item) is some(row) and row.missing > 0 { row.missing } else { none }
  }

  var missing = Tally()
  for item, row in rows {
    if row.missing > 0 { missing[item] = row.missing }
  }

  missing
}

fn balance(stock: Amount, made: Amount, needed: Amount) -> Balance {
  used = min(needed, stock + made)
  Balance { stock, made, used, surplus: stock + made - used, missing: needed - used }
}

// The item of each cavity in each run, so it may have repeats.
fn items_molded(runs: [Run]) -> List<Item> {
  claim every item: Item { output(runs, item) == 0 or result.has(item) }

  runs.flat_map(run => run.items())
}
