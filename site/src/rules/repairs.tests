import json
import random
import sim
import ./fixtures {
  all_jobs, item, mold, numbered, order, plans_by_shipping, random_queue, random_studio, studio,
  tangled_studio, toy,
}
import ./molds { MoldId }

// Each repair as its mold's number, its cavity's position and what it gains.
fn ranking(book: Register) -> List<(Int, Int, List<Gain>)> {
  ranked(book, all_jobs(book)).map(
    repair => (Int(repair.mold.id), Int(repair.cavity), repair.effects.map(effect => effect.gain))
  )
}

test "the cavity that saves the most presses, over all the orders, is first" {
  orders = [order(8, [(5, 120)]), order(9, [(5, 12)])]
  book = studio([mold(1, "aaaA"), mold(2, "bBccC")], [toy(5, "abc")], orders)
  expect ranking(book)
    == [(2, 1, [:saves(60), :saves(6)]), (1, 3, [:saves(10), :saves(1)]), (2, 4, [])]
}

test "a cavity that holds up an order goes before one that saves presses" {
  orders = [order(8, [(5, 100)]), order(9, [(6, 1)])]
  book = studio([mold(1, "aA"), mold(2, "B"), mold(3, "C")], [toy(5, "ab"), toy(6, "bc")], orders)
  expect ranking(book) == [(2, 0, [:unblocked, :helped]), (3, 0, [:helped]), (1, 1, [:saves(50)])]
}

test "a cavity saves nothing if the stock covers its part" {
  var book = studio([mold(1, "aA")], [toy(5, "a")], [order(8, [(5, 100)])])
  book.set_stock(item('a'), 100)
  expect ranking(book) == [(1, 1, [])]
}

test "two cavities that save nothing alone can save presses together" {
  book = studio([mold(1, "aAbB"), mold(2, "ccCC")], [toy(5, "abc")], [order(8, [(5, 120)])])
  jobs = all_jobs(book)
  expect ranking(book) == [(2, 2, [:saves(20)]), (2, 3, [:saves(20)]), (1, 1, []), (1, 3, [])]
  found = overhauls(book, jobs, ranked(book, jobs))
  expect found.map(each => (each.mold.id, each.presses_saved)) == [(MoldId(1), 60)]
}

type Letter = a | b | c | plugged_a | plugged_b | plugged_c

fn layout(letters: [Letter]) -> Text {
  letters.map(letter => "{Char("abcABC"[Int(letter)])}").join("")
}

test "making a repair changes an order's plan just as the list said" (
  first: [Letter; 5],
  second: [Letter; 3],
  third: [Letter; 2],
  quantity: u8,
) {
  wanted = order(8, [(5, Int(quantity) + 1)])
  book = studio(
    [mold(1, layout(first)), mold(2, layout(second)), mold(3, layout(third))],
    [toy(5, "abbc")],
    [wanted],
  )
  before = book.plan_for(wanted)
  for repair in ranked(book, all_jobs(book)) {
    var repaired = copy book
    repaired.set_condition(repair.mold.id, repair.cavity, :working)
    after = repaired.plan_for(wanted)
    match repair.effects.first()?.gain {
      some(:unblocked) => expect before.is_impossible() and not after.is_impossible()
      some(:helped) =>
        expect after.is_impossible() and after.missing_items() != before.missing_items()
      else => {
        expect after.missing_items() == before.missing_items()
        expect before.presses() - after.presses() == repair.presses_saved()
      }
    }
  }
}

test "a repair can cost presses, and then goes below one that saves none" {
  all_molds = [mold(1, "abc"), mold(2, "aaB"), mold(3, "D")]
  book = studio(all_molds, [toy(8, "aab"), toy(9, "c")], numbered([(8, 100), (9, 100)]))
  expect ranking(book) == [(3, 0, []), (2, 2, [:saves(50), :saves(-100)])]
}

test "an order that a repair frees or blocks isn't held up by its cavity" {
  all_toys = [toy(7, "ab"), toy(8, "bc"), toy(9, "c")]
  var book = studio([mold(1, "A")], all_toys, numbered([(7, 10), (8, 10), (9, 10)]))
  for letter in "bc".bytes { book.set_stock(item(letter), 10) }
  expect ranking(book) == [(1, 0, [:unblocked, :blocked, :freed])]
  expect rank(book, none).repairs[0].orders_held_up() == 1
  expect [1, 2, 3].map(id => rank(book, OrderId(id)).repairs[0].is_useful()) == [true, false, false]
}

// Either repair alone takes the presses from the mold that also makes Two's part.
test "cavities that cost less together than apart aren't said to save" {
  all_molds = [mold(1, "abc"), mold(2, "aaBB")]
  book = studio(all_molds, [toy(8, "aab"), toy(9, "c")], numbered([(8, 100), (9, 100)]))
  found = rank(book, none)
  expect found.repairs.map(repair => repair.presses_saved()) == [-50, -50]
  expect found.overhauls.is_empty()
}

// What becomes of each order when these cavities are really repaired, and the queue is really
// shipped.
fn observed_effects(book: Register, id: MoldId, cavities: [Size], only: OrderId?) -> List<Effect> {
  var repaired = copy book
  for at in cavities { repaired.set_condition(id, at, :working) }
  (without, with_repair) = (plans_by_shipping(book), plans_by_shipping(repaired))

  var effects = List<Effect>()
  for place, wanted in book.orders.values() {
    if only is not none and only != wanted.id { continue }
    (before, after) = (without[place], with_repair[place])
    is_held_up = cavities.any(
      at => before.missing_items().any(short => short.part == book.molds[id].cavities[at].part)
    )

    gain: Gain = if before.missing_items() == after.missing_items() {
      if before.presses() == after.presses() { continue }
      :saves(before.presses() - after.presses())
    } else if not after.is_impossible() {
      if is_held_up { :unblocked } else { :freed }
    } else if not before.is_impossible() {
      :blocked
    } else if is_held_up {
      :helped
    } else {
      continue
    }

    effects.push(Effect { order: wanted, gain })
  }

  effects
}

// The orders that are held up, and the presses that are saved on the others.
fn worth(effects: [Effect]) -> (Int, Int) {
  var held_up = 0, saved = 0
  for effect in effects {
    match effect.gain {
      :saves(presses) => saved += presses
      :unblocked | :helped => held_up += 1
      :freed | :blocked => {}
    }
  }

  (held_up, saved)
}

fn expect_true_to_planning_again(book: Register, only: OrderId? = none) {
  Ranking { repairs, overhauls: together_list } = rank(book, only)
  for repair in repairs {
    expect repair.effects == observed_effects(book, repair.mold.id, [repair.cavity], only)
    expect (repair.orders_held_up(), repair.presses_saved()) == worth(repair.effects)
  }

  var expected = List<(Mold, Int)>()
  for id, each_mold in book.molds {
    together = worth(observed_effects(book, id, each_mold.plugged_cavities(), only)).1
    apart = repairs.filter(repair => repair.mold.id == id).sum(repair => worth(repair.effects).1)
    if together > apart and together > 0 { expected.push((each_mold, together)) }
  }

  expect together_list.map(each => (each.mold, each.presses_saved))
    == expected.sorted_by(((_, saved)) => -saved)
}

test "with several colors, toys, orders and stock, each repair does just what the list said" (
  seed: u32,
) {
  var rng = random.new(seed)
  for _ in 0..10 { expect_true_to_planning_again(random_studio(edit rng, 200)) }
}

test "where orders compete for parts, a repair does what the whole list and an order's own said" (
  seed: u32,
) {
  var rng = random.new(seed)
  book = random_queue(edit rng)
  expect_true_to_planning_again(book)
  expect_true_to_planning_again(book, only: book.orders.key_at(rng.below(book.orders.size)))
}

// Eight large molds share six parts, and the stock leaves just what some presses would make once
// the one plugged cavity is repaired. Few plans fit that well, so the search often stops first.
fn crowded_studio(seed: u32) -> Register {
  var rng = random.new(seed)
  var book = studio([], [toy(8, "abcdef")], [order(9, [(8, 100_000)])])
  for letter in "abcdef".bytes { book.set_stock(item(letter), 100_000) }
  for id in 0..8 {
    (letters, presses) = (List.filled_by(48, _ => "abcdef"[rng.below(6)]), 100 + rng.below(100))
    book.save_mold(mold(id, letters.utf8_lossy()))
    for letter in letters {
      book.set_stock(item(letter), book.stock[item(letter)] - presses)
    }
  }

  book.set_condition(MoldId(rng.below(8)), 0, :plugged(""))
  book
}

test "the list is true to planning again even where the search is cut short" (seed: u32) {
  expect_true_to_planning_again(crowded_studio(seed))
}

test "a saving is marked as exact just when neither plan's search was cut short" (seed: u32) {
  var book = crowded_studio(seed)
  before = all_jobs(book)
  repair = ranked(book, before)[0]
  book.set_condition(repair.mold.id, repair.cavity, :working)
  expect repair.is_exact == (before[0].plan.is_fewest and all_jobs(book)[0].plan.is_fewest)
}

// The search for toy 7 is cut short at 1,002. No mold makes e.
test "a figure isn't exact if it rests on a cut-short search of a possible order ahead" {
  all_molds = fixtures.hard_to_search() + [mold(4, "cC"), mold(5, "D")]
  all_toys = [toy(7, "ab"), toy(8, "abe"), toy(9, "ac")]
  (lines, only, is_exact) = each(
    ([(7, 1002), (9, 10)], 2, false),
    ([(7, 1000), (9, 10)], 2, true),
    ([(8, 1002), (9, 10)], 2, true),
    ([(9, 10), (7, 1002)], 1, true),
  )

  found = rank(studio(all_molds, all_toys, numbered(lines)), OrderId(only)).repairs
  expect found.map(repair => (repair.presses_saved(), repair.is_exact))
    == [(5, is_exact), (0, true)]
}

// The list once planned the repaired mold first, and so missed the press that this repair saves.
test "the list plans the molds in the order that the register does" {
  book = crowded_studio(4)
  expect_true_to_planning_again(book)
  expect ranking(book).map(((_, _, gains)) => gains) == [[:saves(1)]]
}

// Nearly all of the search's time goes on the rows that it copies, and bytes don't vary by machine.
fn megabytes_to_rank(book: Register) -> Int {
  jobs = all_jobs(book)
  sim.bytes_allocated(() => { _ = ranked(book, jobs) }) / 1_000_000
}

test "thirty molds that share their parts are ranked without undue work" {
  var rng = random.new(1)
  expect megabytes_to_rank(tangled_studio(edit rng, 30)) < 150
}

// A few studios are far harder than the rest, so the limit is on their sum.
test "the work of ranking stays in bounds over many such studios" {
  set_time_limit(120s)
  var rng = random.new(2), megabytes = 0
  for _ in 0..20 {
    megabytes += megabytes_to_rank(tangled_studio(edit rng, 10 + rng.below(30)))
  }

  expect megabytes < 1100
}

test "a note of the damage changes no figure, and is all that's left out of a list's basis" (
  seed: u32,
) {
  var rng = random.new(seed)
  book = random_studio(edit rng, 200)
  plain = book.without_damage_notes()
  expect json.encode(plain) == json.encode(book).replace("Cracked", "")
  expect ranking(plain) == ranking(book)
}
