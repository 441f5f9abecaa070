// Toys, the parts that they take, and how many whole ones a molding run yields.
import json { Json }
import ./ledger { Ledger, is_row_for }
import ./molds { Run, made_by, output }
import ./parts { Amount, Item, Name, Tally, count_in }

// A toy's figure only chooses its picture.
pub type Figure = duck | robot | frog | car | mouse | box

pub type ToyId = distinct Int
pub type PerToy = Int where 1 <= it <= 99, "Enter a whole number from 1 to 99."

// The recipe says how many of each item go into one toy.
pub data Toy { key id: ToyId, name: Name, figure: Figure, recipe: Map<Item, PerToy> }
  where recipe.size > 0

pub Figure is Json
pub ToyId is Json
pub Toy is Json

pub fn Toy.takes(self, item: Item) -> Amount {
  claim if @recipe.has(item) { result == @recipe[item] } else { result == 0 }

  @recipe.get(item) else 0
}

// Adds the parts for this many of the toy to `needs`.
pub fn Toy.add_needs(self, quantity: Amount, edit needs: Tally) {
  claim every item: Item {
    count_in(needs, item) == count_in(old needs, item) + quantity * @takes(item)
  }

  for item, per_toy in @recipe { needs[item] = count_in(needs, item) + quantity * per_toy }
}

pub fn Toy.needs(self, quantity: Amount) -> Tally {
  claim every item: Item { count_in(result, item) == quantity * @takes(item) }

  var needs = Tally()
  @add_needs(quantity, edit needs)
  needs
}

// How many whole toys can be built from the stock and what these runs make.
pub fn Toy.whole_toys(self, stock: Tally, runs: [Run]) -> Amount {
  // There are parts for that many, and not for one more.
  claim every item, per_toy in @recipe {
    result * per_toy <= count_in(stock, item) + output(runs, item)
  }

  claim any item, per_toy in @recipe {
    (result + 1) * per_toy > count_in(stock, item) + output(runs, item)
  }

  @enough_for(stock, runs).map(((_, toys)) => toys).min() else panic("a recipe is never empty")
}

// For each item in the recipe, how many toys there's enough of it for.
pub fn Toy.enough_for(self, stock: Tally, runs: [Run]) -> List<(Item, Amount)> {
  claim result.map(((item, _)) => item) == @recipe.keys()
  claim every line in result {
    (item, toys) = line
    toys * @takes(item) <= count_in(stock, item) + output(runs, item) < (toys + 1) * @takes(item)
  }

  @recipe.map((item, per_toy) => (item, (count_in(stock, item) + made_by(runs, item)) / per_toy))
}

// How many more whole toys the same presses would yield if no cavity were plugged.
pub fn Toy.lost_to_plugs(self, stock: Tally, runs: [Run]) -> Int {
  repaired = runs.map(run => Run { ..run, mold: run.mold.fully_repaired() })
  @whole_toys(stock, repaired) - @whole_toys(stock, runs)
}

// The whole toys that some runs yield, and what becomes of every part.
pub data Yield { toys: Amount, ledger: Ledger }

pub fn Toy.yield_from(self, stock: Tally, runs: [Run]) -> Yield {
  claim result.toys == @whole_toys(stock, runs)

  // Every part that the runs make or those toys take has a row, with the right figures.
  claim every item: Item {
    is_row_for(
      result.ledger.get(item),
      count_in(stock, item),
      output(runs, item),
      result.toys * (@recipe.get(item) else 0),
    )
  }

  // The ledger uses just the parts of those toys, and none is missing.
  claim every item, balance in result.ledger {
    balance.used == result.toys * @takes(item) and balance.missing == 0
  }

  toys = @whole_toys(stock, runs)
  Yield { toys, ledger: ledger.draw_up(stock, runs, @needs(toys)) }
}
