import random
import ./fixtures { item, mold, order, part, random_studio, some_day, studio, tally, toy }
import ./parts { Color }

fn small_studio() -> Register {
  studio([mold(1, "aabB")], [toy(2, "abb"), toy(3, "ac")], [order(4, [(2, 10)])])
}

test "an order needs the parts of all its toys together" {
  needs = order(5, [(2, 10), (3, 7)]).needs(small_studio().toys)
  expect needs == tally([(item('a'), 17), (item('b'), 20), (item('c'), 7)])
}

test "a part or a toy that's in use can't be removed" {
  var book = small_studio()
  expect book.remove_part(part('b')) fails :in_use("Mold 1")
  expect book.remove_part(part('c')) fails :in_use("Toy 3")
  expect book.remove_toy(ToyId(2)) fails :in_use("Order 4")
  expect book == small_studio()
}

test "a part's stock is removed with it" {
  var book = small_studio()
  book.set_stock(item('d'), 5)
  book.set_stock(item('a'), 6)
  book.remove_part(part('d'))
  expect book.stock == tally([(item('a'), 6)])
}

test "a name can't be used twice, whatever its capitals" {
  var book = small_studio()
  expect book.save_part(Part { id: PartId(500), name: "A", shape: :key }) fails :name_taken("A")
  expect book.save_mold(Mold { ..mold(9, "a"), name: "mold 1" }) fails :name_taken(_)
  expect book.save_toy(Toy { ..toy(9, "a"), name: "TOY 2" }) fails :name_taken(_)
  book.save_mold(mold(1, "a"))
}

test "a record that refers to something unknown is refused" {
  var book = small_studio()
  expect book.save_mold(mold(9, "z")) fails :outdated
  expect book.save_toy(toy(9, "z")) fails :outdated
  expect book.save_order(order(9, [(77, 1)])) fails :outdated
  expect book.set_condition(MoldId(1), 4, :working) fails :outdated
}

test "a register reads back, unless it has been made inconsistent" {
  text = json.encode(small_studio())
  expect json.try_decode<Register>(text) == small_studio()
  expect json.try_decode<Register>(text.replace(`"part":99`, `"part":55`)) is none
}

test "shipping wears the molds, and leaves the surplus as stock" {
  var book = small_studio()
  book.set_stock(item('b'), 3)
  book.set_stock(item('d'), 8)
  wanted = order(4, [(2, 10)])
  runs = book.plan_for(wanted).runs
  book.ship(wanted, runs, some_day())

  expect book.molds[MoldId(1)].presses_done == 17
  expect "abcd".bytes.map(letter => count_in(book.stock, item(letter))) == [24, 0, 0, 8]
  expect book.shipments.map(shipment => (shipment.toys, shipment.presses)) == [(10, 17)]
  expect book.ship(wanted, runs, some_day()) fails :outdated
}

test "only the first possible order ships, and it leaves the others open" {
  (first, second, third) = (order(4, [(3, 10)]), order(5, [(2, 10)]), order(6, [(2, 1)]))
  var book = studio([mold(1, "aabB")], [toy(2, "abb"), toy(3, "ac")], [first, second, third])
  for other in [first, third] {
    expect book.ship(other, book.plan_for(other).runs, some_day()) fails :outdated
  }

  book.ship(second, book.plan_for(second).runs, some_day())
  expect book.orders.values() == [first, third]
}

test "a plan that was made before a cavity was plugged or the stock changed can't be shipped" {
  var book = small_studio()
  book.set_stock(item('b'), 3)
  wanted = order(4, [(2, 10)])
  runs = book.plan_for(wanted).runs

  var plugged = copy book
  plugged.set_condition(MoldId(1), 2, :plugged(""))
  expect plugged.ship(wanted, runs, some_day()) fails :outdated

  book.set_stock(item('b'), each(2, 4))
  expect book.ship(wanted, runs, some_day()) fails :outdated
}

test "a run can't be recorded once its mold has been plugged, repaired or removed" {
  var book = small_studio()
  runs = [Run { mold: book.molds[MoldId(1)], color: :red, presses: 10 }]
  match each(0..3) {
    0 => book.set_condition(MoldId(1), 2, :plugged(""))
    1 => book.set_condition(MoldId(1), 3, :working)
    else => book.remove_mold(MoldId(1))
  }

  expect book.record_runs(runs) fails :outdated
  expect book.stock.is_empty()
}

test "runs that would overflow the stock or a mold's count are refused" {
  var book = studio([mold(1, "aa"), mold(2, "B", presses_done: max_count)], [], [])
  expect book.record_runs([
    Run { mold: mold(1, "aa"), color: :red, presses: 500_000_000 },
  ]) fails :too_many
  expect book.record_runs([
    Run { mold: book.molds[MoldId(2)], color: :red, presses: 1 },
  ]) fails :too_many
  expect book.stock.is_empty()
}

// How many more of an item have to be molded, or 0 if no mold can.
fn shortage(book: Register, wanted: Order, of: Item) -> Int {
  if book.molds.all((_, each_mold) => each_mold.working_cavities(of.part) == 0) { return 0 }
  needed = wanted.quantities.map((id, quantity) => quantity * book.toys[id].takes(of)).sum()
  max(0, needed - count_in(book.stock, of))
}

// Adds one press at a time, of every mold in turn, until some way leaves nothing short.
fn fewest_by_trying(book: Register, wanted: Order, color: Color) -> Int {
  ids = book.parts.keys()
  var ways = Set.of([ids.map(id => shortage(book, wanted, Item { part: id, color }))]), presses = 0
  while not ways.any(short => short.sum() == 0) {
    var next = Set<List<Int>>()
    for short in ways {
      for _, pressed in book.molds {
        next.add(
          List.filled_by(ids.size, at => max(0, short[at] - pressed.working_cavities(ids[at])))
        )
      }
    }

    (ways, presses) = (next, presses + 1)
  }

  presses
}

// This starts from the register, and so also covers choosing the molds and colors to search among.
test "an order's plan has as few presses in each color as trying every way does" (seed: u32) {
  var rng = random.new(seed)
  book = random_studio(edit rng, 3)
  for _, wanted in book.orders {
    found = book.plan_for(wanted)
    expect found.is_fewest
    fewest = Color.all.map(color => fewest_by_trying(book, wanted, color))
    expect Color.all.map(color => found.runs.sum(run => if run.color == color {
      run.presses
    } else {
      0
    })) == fewest

    expect found.presses() == fewest.sum()
  }
}

fn sequence(book: Register) -> List<Int> { book.orders.keys().map(id => Int(id)) }

test "an order moves to any place, and the others keep their sequence" {
  var book = studio([], [toy(9, "a")], [1, 2, 3, 4].map(id => order(id, [(9, id)])))
  book.move_order(OrderId(3), 1)
  expect sequence(book) == [3, 1, 2, 4]
  book.move_order(OrderId(1), 4)
  expect sequence(book) == [3, 2, 4, 1] and book.place_of(OrderId(4)) == 3
  expect book.move_order(OrderId(1), each(0, 5)) fails :outdated
  expect book.move_order(OrderId(7), 1) fails :outdated

  book.save_order(order(2, [(9, 50)]))
  book.save_order(order(0, [(9, 50)]))
  book.remove_order(OrderId(3))
  expect sequence(book) == [2, 4, 1, 0]
  expect sequence(json.decode<Register>(json.encode(book))) == [2, 4, 1, 0]
}

test "the register keeps no mold with more presses than it can count" {
  var book = studio([mold(1, "a", presses_done: max_count)], [], [])
  expect book.save_mold(mold(1, "a", presses_done: max_count + 1)) fails :too_many
  text = json.encode(book)
  expect json.try_decode<Register>(text) == book
  expect json.try_decode<Register>(text.replace("{max_count}", "{max_count + 1}")) is none
}
