// What the tests of the rules share: short ways to write molds and counts, studios to try, and a
// slow model of the queue.
import random
import time
import ./molds { Cavity, Mold, MoldId }
import ./orders { Order, OrderId, Quantity }
import ./parts { Color, Item, Part, PartId, Tally }
import ./plans { Plan }
import ./queue { Job }
import ./register { Register }
import ./toys { PerToy, Toy, ToyId }

// A part is named by a letter.
pub fn part(letter: u8) -> PartId { PartId(Int(letter)) }

pub fn item(letter: u8, color: Color = :red) -> Item { Item { part: part(letter), color } }

// Each letter is a cavity for that part, and a capital is one that's plugged.
pub fn mold(id: Int, layout: Str, presses_done: Int = 0) -> Mold {
  cavities = layout.bytes.map(letter => match letter {
    'A'..='Z' => Cavity { part: part(letter + 32), condition: :plugged("Cracked") }
    else => Cavity { part: part(letter) }
  })

  Mold { id: MoldId(id), name: "Mold {id}", cavities, life: 1000, presses_done }
}

// New molds that are numbered from 1, with a life of 100,000.
pub fn new_molds(layouts: [Str]) -> List<Mold> {
  List.filled_by(layouts.size, at => Mold { ..mold(at + 1, layouts[at]), life: 100_000 })
}

pub fn tally(counts: [(Item, Int)]) -> Tally {
  var found = Tally()
  for (counted, count) in counts { found[counted] = count }
  found
}

// Each letter is one red part.
pub fn toy(id: Int, letters: Str) -> Toy {
  var recipe = Map<Item, PerToy>()
  for letter in letters.bytes {
    recipe[item(letter)] = letters.bytes.count(other => other == letter)
  }

  Toy { id: ToyId(id), name: "Toy {id}", figure: :duck, recipe }
}

pub fn order(id: Int, lines: [(Int, Int)]) -> Order {
  var quantities = Map<ToyId, Quantity>()
  for (toy_id, quantity) in lines { quantities[ToyId(toy_id)] = quantity }
  Order { id: OrderId(id), name: "Order {id}", quantities }
}

// The orders One, Two and so on, each for a quantity of one toy.
pub fn numbered(lines: [(Int, Int)]) -> List<Order> {
  names = ["One", "Two", "Three", "Four"]
  List.filled_by(lines.size, at => Order { ..order(at + 1, [lines[at]]), name: names[at] })
}

// A register with the parts a to h, and these records.
pub fn studio(all_molds: [Mold], all_toys: [Toy], all_orders: [Order]) -> Register {
  var book = Register()
  for letter in "abcdefgh".bytes {
    book.save_part(Part { id: part(letter), name: "{Char(letter)}", shape: :gear })
  }

  for each_mold in all_molds { book.save_mold(each_mold) }
  for each_toy in all_toys { book.save_toy(each_toy) }
  for each_order in all_orders { book.save_order(each_order) }
  book
}

pub fn some_day() -> time.Date { time.Date.parse("2027-01-08") else panic("it's a date") }

fn random_item(edit rng: random.Rng) -> Item {
  item("abcde"[rng.below(5)], color: Color.all[rng.below(3)])
}

// Up to five molds, with a third of their cavities plugged, three toys in three colors, up to three
// orders and some stock. With so few parts, molds often share one, directly or through a third.
pub fn random_studio(edit rng: random.Rng, largest_quantity: Int) -> Register {
  var book = studio([], [], [])
  for id in 0..=rng.below(5) {
    letters = List.filled_by(1 + rng.below(6), _ => "abcdeabcdeABCDE"[rng.below(15)])
    book.save_mold(mold(id, letters.utf8_lossy(), presses_done: rng.below(3) * 499))
  }

  for id in 0..3 {
    var recipe = Map<Item, PerToy>()
    for _ in 0..=rng.below(4) { recipe[random_item(edit rng)] = 1 + rng.below(3) }
    book.save_toy(Toy { ..toy(id, "a"), recipe })
  }

  for id in 0..=rng.below(3) {
    lines = List.filled_by(1 + rng.below(3), _ => (rng.below(3), 1 + rng.below(largest_quantity)))
    book.save_order(order(id, lines))
  }

  for _ in 0..rng.below(12) {
    book.set_stock(random_item(edit rng), rng.below(3 * largest_quantity))
  }

  book
}

// As above, with up to four more orders, and stock of the parts that no mold makes. So orders often
// compete for the last of a part.
pub fn random_queue(edit rng: random.Rng) -> Register {
  var book = random_studio(edit rng, 200)
  for id in 3..3 + rng.below(5) {
    book.save_order(order(id, [(rng.below(3), 1 + rng.below(200))]))
  }

  for id in book.parts.keys() {
    if book.molds.any((_, each_mold) => each_mold.working_cavities(id) > 0) { continue }
    for color in Color.all[..3] { book.set_stock(Item { part: id, color }, rng.below(1000)) }
  }

  book
}

// Each mold makes four parts out of half again as many as there are molds, so nearly all of them
// are linked. There are eight plugged cavities, and four orders in three colors.
pub fn tangled_studio(edit rng: random.Rng, mold_count: Int) -> Register {
  var book = Register()
  part_count = mold_count * 3 / 2
  for n in 0..part_count {
    book.save_part(Part { id: PartId(n), name: "Part {n}", shape: :gear })
  }

  for id in 0..mold_count {
    kinds = List.filled_by(4, _ => PartId(rng.below(part_count)))
    cavities = List.filled_by(16, _ => Cavity { part: kinds[rng.below(4)] })
    book.save_mold(Mold { ..mold(id, "a"), cavities, life: 50_000 })
    if id < 8 { book.set_condition(MoldId(id), 0, :plugged("")) }
  }

  for id in 0..4 {
    var recipe = Map<Item, PerToy>()
    for _ in 0..48 {
      needed = Item { part: PartId(rng.below(part_count)), color: Color.all[rng.below(3)] }
      recipe[needed] = 1 + rng.below(4)
    }

    book.save_toy(Toy { ..toy(id, "a"), recipe })
    book.save_order(order(id, [(id, 1 + rng.below(5000))]))
  }

  book
}

// Forty molds that are all linked, of which the first twenty have a plugged cavity. With twenty
// orders, ranking those takes about half a minute in a browser.
pub fn linked_studio(order_count: Int) -> Register {
  var book = Register(), recipe = Map<Item, PerToy>()
  for n in 1..=40 {
    book.save_part(Part { id: PartId(n), name: "P{n}", shape: :gear })
    recipe[Item { part: PartId(n), color: :red }] = 1
  }

  for n in 1..=40 {
    cavities = [(1, 6), (2, 5), (3, 3), (7, 2)].flat_map(
      ((factor, count)) => List.filled(count, Cavity { part: PartId(factor * n % 40 + 1) })
    )
    book.save_mold(Mold { id: MoldId(n), name: "M{n}", cavities, life: 1_000_000, presses_done: 0 })
    if n <= 20 { book.set_condition(MoldId(n), 0, :plugged("")) }
  }

  book.save_toy(Toy { ..toy(1, "a"), recipe })
  for n in 1..=order_count { book.save_order(order(n, [(1, 100 * n + 1)])) }
  book
}

// With a third mold of abbb, the search is cut short for 1,002 of toy ab, and not for 1,000. Half
// presses would make 1,002 in 501, and the twins have too many ways to share them for the search to
// rule that out in whole ones.
pub fn hard_to_search(third: Str = "abbb", presses_done: Int = 0) -> List<Mold> {
  [mold(1, "aaab"), mold(2, "aaab"), mold(3, third, presses_done: presses_done)]
}

// The fewest presses for 1,000 of toy ab are soon found, and outlast the last mold. But the twins
// have too many ways to share the rest for the search to rule out sparing it.
pub fn hard_to_spare() -> List<Mold> {
  [
    mold(1, "bb", presses_done: 600),
    mold(2, "aa", presses_done: 300),
    mold(3, "bb", presses_done: 100),
    mold(4, "aaab", presses_done: 700),
  ]
}

pub fn all_jobs(book: Register) -> List<Job> { queue.jobs_for(book, book.orders.values()) }

// A slow model of the queue, in which each possible order is really shipped before the next is
// planned.
pub fn plans_by_shipping(take book: Register) -> List<Plan> {
  var found = List<Plan>()
  for wanted in book.orders.values() {
    plan = book.plan_for(wanted)
    if not plan.is_impossible() { book.ship(wanted, plan.runs, some_day()) }
    found.push(plan)
  }

  found
}

// Sixty molds, of which every third also makes its neighbor's parts, with forty plugged cavities.
pub fn large_studio() -> Register {
  var rng = random.new(1), large = Register()
  for n in 0..180 {
    large.save_part(Part { id: PartId(n), name: "Part {n}", shape: :gear })
  }

  for n in 0..60 {
    kinds = if n % 3 == 0 { 6 } else { 3 }
    cavities = List.filled_by(16, at => Cavity { part: PartId(n * 3 + at % kinds) })
    large.save_mold(Mold {
      id: MoldId(n),
      name: "Mold {n}",
      cavities,
      life: 50_000,
      presses_done: 0,
    })

    if n < 40 { large.set_condition(MoldId(n), rng.below(16), :plugged("")) }
  }

  for n in 0..30 {
    items =
      List.filled_by(15, _ => Item { part: PartId(rng.below(180)), color: Color.all[rng.below(4)] })
    recipe = Map.of(items, item => (item, PerToy(1 + rng.below(99))))
    large.save_toy(Toy { id: ToyId(n), name: "Toy {n}", figure: :frog, recipe })
  }

  for n in 0..30 {
    quantities =
      Map.of([0, 1, 2, 3], _ => (ToyId(rng.below(30)), Quantity(1 + rng.below(1_000_000))))
    large.save_order(Order { id: OrderId(n), name: "Order {n}", quantities })
  }

  large
}
