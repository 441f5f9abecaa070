import random
import ./fixtures { all_jobs, item, mold, order, part, random_studio, some_day, studio, tally, toy }
import ./parts { Color }
import ./queue { Job }

fn small_studio() -> Register {
  studio([mold(1, "aabB")], [toy(2, "abb"), toy(3, "ac")], [order(4, [(2, 10)])])
}

test "an order needs the parts of all its toys together" {
  needs = order(5, [(2, 10), (3, 7)]).needs(small_studio().toys)
  expect needs == tally([(item('a'), 17), (item('b'), 20), (item('c'), 7)])
}

test "a part or a toy that's in use can't be removed" {
  var book = small_studio()
  expect book.remove_part(part('b')) fails :in_use("Mold 1")
  expect book.remove_part(part('c')) fails :in_use("Toy 3")
  expect book.remove_toy(ToyId(2)) fails :in_use("Order 4")
  expect book == small_studio()
}

test "a part's stock is removed with it" {
  var book = small_studio()
  book.set_stock(item('d'), 5)
  book.set_stock(item('a'), 6)
  book.remove_part(part('d'))
  expect book.stock == tally([(item('a'), 6)])
}

test "a name can't be used twice, whatever its capitals" {
  var book = small_studio()
  expect book.save_part(Part { id: PartId(500), name: "A", shape: :key }) fails :name_taken("A")
  expect book.save_mold(Mold { ..mold(9, "a"), name: "mold 1" }) fails :name_taken(_)
  expect book.save_toy(Toy { ..toy(9, "a"), name: "TOY 2" }) fails :name_taken(_)
  book.save_mold(mold(1, "a"))
}

// One of the ways to type a name with these words.
fn spelling(edit rng: random.Rng, words: [Text]) -> Text {
  var name = ""
  for at, word in words + [""] {
    is_between = 0 < at < words.size
    for _ in 0..rng.below(3) + (if is_between { 1 } else { 0 }) {
      name.add([" ", "\u{a0}", "\u{202f}"][rng.below(3)])
    }

    name.add(if rng.below(2) == 0 { copy word } else { word.upper_ascii() })
  }

  name
}

type Kind = part | mold | toy

fn save_named(edit book: Register, kind: Kind, id: Int, name: Name) {
  match kind {
    :part => book.save_part(Part { id: PartId(id), name, shape: :key })
    :mold => book.save_mold(Mold { ..mold(id, "a"), name })
    :toy => book.save_toy(Toy { ..toy(id, "a"), name })
  }
}

test "a name is taken just if another has the same words, however each was typed" (
  seed: u32,
  kind: Kind,
) {
  var rng = random.new(seed), book = small_studio()
  choices: List<List<Text>> = [["xy", "z"], ["x", "yz"], ["x", "y", "z"], ["xyz"]]
  (first, second) = (choices[rng.below(4)], choices[rng.below(4)])
  save_named(edit book, kind, 500, spelling(edit rng, first))
  name = spelling(edit rng, second)
  if kind is :part {
    expect (book.part_named(name) is not none) == (first == second)
  }

  if first == second {
    expect save_named(edit book, kind, 501, name) fails :name_taken(_)
    save_named(edit book, kind, 500, name)
  } else {
    save_named(edit book, kind, 501, name)
  }
}

test "twins that were saved earlier each keep their own name, but can't take the other's" {
  kind = each(Kind.all)
  var book = small_studio()
  save_named(edit book, kind, 500, "x y")
  save_named(edit book, kind, 501, "Other")
  book = json.decode<Register>(json.encode(book).replace("Other", "x  y"))
  save_named(edit book, kind, 500, "x y")
  save_named(edit book, kind, 501, "x  y")
  expect save_named(edit book, kind, 501, "x y") fails :name_taken(_)
  expect save_named(edit book, kind, 502, "x  y") fails :name_taken(_)
}

test "a record that refers to something unknown is refused" {
  var book = small_studio()
  expect book.save_mold(mold(9, "z")) fails :outdated
  expect book.save_toy(toy(9, "z")) fails :outdated
  expect book.save_order(order(9, [(77, 1)])) fails :outdated
  expect book.set_condition(MoldId(1), 4, :working) fails :outdated
}

test "a register reads back, unless it has been made inconsistent" {
  text = json.encode(small_studio())
  expect json.try_decode<Register>(text) == small_studio()
  expect json.try_decode<Register>(text.replace(`"part":99`, `"part":55`)) is none
}

test "a mold's revision is written as `cut`, as in the registers and backups that there are" {
  revised = Mold { ..mold(1, "a"), revision: 7 }
  text = json.encode(revised)
  expect text.ends_with(`"presses_done":0,"cut":7}`) and json.try_decode<Mold>(text) == revised
}

test "shipping wears the molds, and leaves the surplus as stock" {
  var book = small_studio()
  book.set_stock(item('b'), 3)
  book.set_stock(item('d'), 8)
  wanted = order(4, [(2, 10)])
  runs = book.plan_for(wanted).runs
  book.ship(wanted, runs, some_day())

  expect book.molds[MoldId(1)].presses_done == 17
  expect "abcd".bytes.map(letter => count_in(book.stock, item(letter))) == [24, 0, 0, 8]
  expect book.shipments.map(shipment => (shipment.toys, shipment.presses)) == [(10, 17)]
  expect book.ship(wanted, runs, some_day()) fails :outdated
}

test "only the first possible order ships, and it leaves the others open" {
  (first, second, third) = (order(4, [(3, 10)]), order(5, [(2, 10)]), order(6, [(2, 1)]))
  var book = studio([mold(1, "aabB")], [toy(2, "abb"), toy(3, "ac")], [first, second, third])
  for other in [first, third] {
    expect book.ship(other, book.plan_for(other).runs, some_day()) fails :outdated
  }

  book.ship(second, book.plan_for(second).runs, some_day())
  expect book.orders.values() == [first, third]
}

test "a plan that was made before a cavity was plugged or the stock changed can't be shipped" {
  var book = small_studio()
  book.set_stock(item('b'), 3)
  wanted = order(4, [(2, 10)])
  runs = book.plan_for(wanted).runs

  var plugged = copy book
  plugged.set_condition(MoldId(1), 2, :plugged(""))
  expect plugged.ship(wanted, runs, some_day()) fails :outdated

  book.set_stock(item('b'), each(2, 4))
  expect book.ship(wanted, runs, some_day()) fails :outdated
}

test "a run can't be recorded once its mold has been plugged, repaired or removed" {
  var book = small_studio()
  runs = [Run { mold: book.molds[MoldId(1)], color: :red, presses: 10 }]
  match each(0..3) {
    0 => book.set_condition(MoldId(1), 2, :plugged(""))
    1 => book.set_condition(MoldId(1), 3, :working)
    else => book.remove_mold(MoldId(1))
  }

  expect book.record_runs(runs) fails :outdated
  expect book.stock.is_empty()
}

test "runs that would overflow the stock or a mold's count are refused" {
  var book = studio([mold(1, "aa"), mold(2, "B", presses_done: max_count)], [], [])
  expect book.record_runs([
    Run { mold: mold(1, "aa"), color: :red, presses: 500_000_000 },
  ]) fails :too_many
  expect book.record_runs([
    Run { mold: book.molds[MoldId(2)], color: :red, presses: 1 },
  ]) fails :too_many
  expect book.stock.is_empty()
}

// How many more of an item have to be molded, or 0 if no mold can.
fn shortage(book: Register, wanted: Order, of: Item) -> Int {
  if book.molds.all((_, each_mold) => each_mold.working_cavities(of.part) == 0) { return 0 }
  needed = wanted.quantities.map((id, quantity) => quantity * book.toys[id].takes(of)).sum()
  max(0, needed - count_in(book.stock, of))
}

// Adds one press at a time, of every mold in turn, until some way leaves nothing short.
fn fewest_by_trying(book: Register, wanted: Order, color: Color) -> Int {
  ids = book.parts.keys()
  var ways = Set.of([ids.map(id => shortage(book, wanted, Item { part: id, color }))]), presses = 0
  while not ways.any(short => short.sum() == 0) {
    var next = Set<List<Int>>()
    for short in ways {
      for _, pressed in book.molds {
        next.add(
          List.filled_by(ids.size, at => max(0, short[at] - pressed.working_cavities(ids[at])))
        )
      }
    }

    (ways, presses) = (next, presses + 1)
  }

  presses
}

// This starts from the register, and so also covers choosing the molds and colors to search among.
test "an order's plan has as few presses in each color as trying every way does" (seed: u32) {
  var rng = random.new(seed)
  book = random_studio(edit rng, 3)
  for _, wanted in book.orders {
    found = book.plan_for(wanted)
    expect found.is_fewest
    fewest = Color.all.map(color => fewest_by_trying(book, wanted, color))
    expect Color.all.map(color => found.runs.sum(run => if run.color == color {
      run.presses
    } else {
      0
    })) == fewest

    expect found.presses() == fewest.sum()
  }
}

fn sequence(book: Register) -> List<Int> { book.orders.keys().map(id => Int(id)) }

test "an order moves to any place, and the others keep their sequence" {
  var book = studio([], [toy(9, "a")], [1, 2, 3, 4].map(id => order(id, [(9, id)])))
  book.move_order(OrderId(3), 1)
  expect sequence(book) == [3, 1, 2, 4]
  book.move_order(OrderId(1), 4)
  expect sequence(book) == [3, 2, 4, 1] and book.place_of(OrderId(4)) == 3
  expect book.move_order(OrderId(1), each(0, 5)) fails :outdated
  expect book.move_order(OrderId(7), 1) fails :outdated

  book.save_order(order(2, [(9, 50)]))
  book.save_order(order(0, [(9, 50)]))
  book.remove_order(OrderId(3))
  expect sequence(book) == [2, 4, 1, 0]
  expect sequence(json.decode<Register>(json.encode(book))) == [2, 4, 1, 0]
}

test "the register keeps no mold with more presses than it can count" {
  var book = studio([mold(1, "a", presses_done: max_count)], [], [])
  expect book.save_mold(mold(1, "a", presses_done: max_count + 1)) fails :too_many
  text = json.encode(book)
  expect json.try_decode<Register>(text) == book
  expect json.try_decode<Register>(text.replace("{max_count}", "{max_count + 1}")) is none
}

// One leaves 60 presses on the first mold and 60 c, so Two has 10 presses of that mold and 30 of
// the second.
fn rush_studio() -> Register {
  var book = studio(
    [mold(1, "acD"), mold(2, "b", presses_done: 30)],
    [toy(8, "a"), toy(9, "abbb")],
    fixtures.numbered([(8, 60), (9, 10), (8, 5)]),
  )
  book.set_stock(item('e'), 7)
  book
}

fn rush_as_agreed(edit book: Register, agreed: Job) {
  plan = all_jobs(book).first_where(job => job.order.id == agreed.order.id)?.plan
  book.rush(agreed.order, agreed.plan.runs, plan, some_day())
}

fn wear(book: Register) -> List<Int> { book.molds.map((_, each_mold) => each_mold.presses_done) }

test "a rush records its own runs, and not the wear or the surplus of the orders ahead" {
  var book = rush_studio()
  rush_as_agreed(edit book, all_jobs(book)[1])
  expect wear(book) == [10, 60] and sequence(book) == [1, 3]
  expect "abcde".bytes.map(letter => count_in(book.stock, item(letter))) == [0, 0, 10, 0, 7]
  expect book.shipments == [Shipment { name: "Two", day: some_day(), toys: 10, presses: 40 }]
}

test "a rush is refused if its order or its runs have changed, and says which" {
  var book = rush_studio()
  agreed = all_jobs(book)[1]
  change = each(0..10)
  match change {
    0 => book.remove_order(OrderId(2))
    1 => book.set_quantity(OrderId(2), ToyId(9), 11)
    2 => book.save_order(Order { ..agreed.order, name: "Deux" })
    3 => book.set_stock(item('b'), 1)
    4 => book.set_stock(item('b'), 30)
    5 => book.remove_mold(MoldId(2))
    6 => book.save_toy(toy(9, "abb"))

    // These keep the presses, but not what comes of them.
    7 => book.set_condition(MoldId(1), 1, :plugged(""))
    8 => book.set_condition(MoldId(1), 2, :working)
    else => book.save_mold(mold(3, "b"))
  }

  before = json.encode(book)
  match change {
    0 => expect rush_as_agreed(edit book, agreed) fails :order_closed
    1 | 2 => expect rush_as_agreed(edit book, agreed) fails :order_changed
    else => expect rush_as_agreed(edit book, agreed) fails :runs_changed
  }

  expect json.encode(book) == before
}

test "a change that leaves an order and its runs as they were doesn't stop its rush" {
  var book = rush_studio()
  agreed = all_jobs(book)[1]
  match each(0..7) {
    0 => book.move_order(OrderId(3), 1)
    1 => book.move_order(OrderId(2), 1)
    2 => book.set_quantity(OrderId(1), ToyId(8), 5)
    3 => book.set_stock(item('a'), 60)
    4 => book.set_condition(MoldId(1), 2, :plugged("Rust"))
    5 => book.save_mold(Mold { ..mold(1, "acD", presses_done: 4), name: "Renamed", life: 9000 })
    else => book.ship(all_jobs(book)[0].order, all_jobs(book)[0].plan.runs, some_day())
  }

  before = wear(book)
  rush_as_agreed(edit book, agreed)
  expect wear(book) == [before[0] + 10, before[1] + 30] and not book.orders.has(OrderId(2))
}

test "a rush can't use parts that the orders ahead have yet to make" {
  var book =
    studio([mold(1, "ab")], [toy(8, "a"), toy(9, "b")], fixtures.numbered([(8, 30), (9, 50)]))
  agreed = all_jobs(book)[1]
  expect agreed.plan.presses() == 20
  expect rush_as_agreed(edit book, agreed) fails :not_yet_made(_)

  // Once they're made, the same runs will do.
  book.ship(all_jobs(book)[0].order, all_jobs(book)[0].plan.runs, some_day())
  rush_as_agreed(edit book, agreed)
  expect wear(book) == [50]
}

test "an order that has become impossible in its place can't take the parts of those ahead" {
  var book = studio([mold(1, "aB")], [toy(9, "ab")], fixtures.numbered([(9, 60), (9, 40)]))
  book.set_stock(item('b'), 100)
  agreed = all_jobs(book)[1]
  book.set_stock(item('b'), 99)
  expect rush_as_agreed(edit book, agreed) fails :order_impossible
}

test "a rush that would overflow a mold's count is refused" {
  worn = mold(1, "a", presses_done: max_count - 5)
  var book = studio([worn], [toy(9, "a")], fixtures.numbered([(9, 60), (9, 6), (9, 5)]))
  expect rush_as_agreed(edit book, all_jobs(book)[1]) fails :too_many
  rush_as_agreed(edit book, all_jobs(book)[2])
  expect wear(book) == [max_count]
}

fn possible_ones(jobs: [Job]) -> List<OrderId> {
  jobs.filter(job => not job.plan.is_impossible()).map(job => job.order.id)
}

test "a rush ships if today's stock and its runs cover it, and makes no other order impossible" (
  seed: u32,
) {
  var rng = random.new(seed)
  book = fixtures.random_queue(edit rng)
  jobs = all_jobs(book)
  for job in jobs {
    if job.plan.is_impossible() { continue }
    var after = copy book
    if job.plan.ledger.any((of, row) => count_in(book.stock, of) + row.made < row.needed()) {
      expect rush_as_agreed(edit after, job) fails :not_yet_made(_)
      continue
    }

    rush_as_agreed(edit after, job)
    expect possible_ones(all_jobs(after)) == possible_ones(jobs).filter(id => id != job.order.id)
  }
}
