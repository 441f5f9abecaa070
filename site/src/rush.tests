// Shipping an order out of its turn. planning.tests has the rushes that wait for a large queue.
import json
import random
import test_tabs { BrowserTab, css, open_tab, wait }
import ./helpers {
  click_move, listed, open_studio, save_elsewhere, statuses, stored_book, stored_wear, summaries,
}
import ./rules/fixtures { item, mold, new_molds, numbered, toy }
import ./rules/orders { OrderId }
import ./rules/parts { Item, count_in }
import ./rules/register { Register }
import ./rules/toys { ToyId }

with test_tabs

fn three_orders() -> Register {
  wanted = numbered([(8, 100), (9, 30), (8, 20)])
  fixtures.studio([mold(1, "aa"), mold(2, "b")], [toy(8, "a"), toy(9, "b")], wanted)
}

fn click_ship_now(tab: BrowserTab) {
  tab.click("Ship now")
  tab.click("Ship")
  wait(1s)
}

fn stock(tab: BrowserTab) -> parts.Tally {
  var counts = stored_book(tab).stock
  counts.retain((_, count) => count > 0)
  counts
}

test "a later order ships out of its turn after a yes, and that's saved" {
  tab = open_studio("/orders/1", three_orders())
  expect not tab.is_visible("Ship now")
  tab.visit("/orders/2")
  tab.click("Ship now")
  expect tab.is_visible("Ship Two now?")
  expect tab.is_visible("This records 30 presses on the molds and builds 30 toys.")
  tab.click("Cancel")
  expect json.encode(stored_book(tab)) == json.encode(three_orders())
  expect tab.is_disabled("Undo last change")

  tab.click("Ship now")
  tab.double_click("Ship")
  expect tab.is_visible("Shipped Two out of turn.") and tab.address() == "/orders"
  for _ in 0..2 {
    expect listed(tab) == ["One", "Three"] and tab.texts(css(".place")) == ["Place 1", "Place 2"]
    expect summaries(tab) == ["50 presses in 1 run", "10 presses in 1 run"]
    expect tab.is_visible("60 presses for 2 orders") and tab.count(css(".shipments li")) == 1
    expect tab.has_text(css(".shipments"), "Two")
    expect tab.has_text(css(".shipments"), "30 toys, 30 presses")
    expect stored_wear(tab) == [0, 30] and stock(tab).is_empty()
    tab.reload()
  }
}

test "a rush is one step of Undo, which brings the order back to its place" {
  tab = open_studio("/orders/2", three_orders())
  click_ship_now(tab)
  tab.press("ctrl+z")
  expect tab.is_visible("Undid: Shipped Two out of turn.") and tab.is_disabled("Undo last change")
  expect listed(tab) == ["One", "Two", "Three"] and stored_wear(tab) == [0, 0]
  expect tab.count(css(".shipments li")) == 0
  tab.press("ctrl+shift+z")
  expect listed(tab) == ["One", "Three"]
    and stored_wear(tab) == [0, 30]
    and tab.count(css(".shipments li")) == 1
}

test "a rush makes what its screen showed, and leaves the stock for the order ahead" {
  var book = fixtures.studio([mold(1, "a")], [toy(9, "a")], numbered([(9, 50), (9, 30)]))
  book.set_stock(item('a'), 50)
  tab = open_studio("/orders", book)
  expect summaries(tab) == ["All from stock", "30 presses in 1 run"]
  tab.click("Two")
  click_ship_now(tab)
  expect stored_wear(tab) == [30]
    and stock(tab) == book.stock
    and summaries(tab) == ["All from stock"]
}

test "the sample's queue is planned again on what a rush leaves" {
  tab = open_tab("/orders")
  var expected = stock(tab)
  tab.click("New order")
  tab.type("Name", "Spring Fair")
  tab.type("Rocket Racer", "100")
  tab.click("Save")
  expect tab.has_text(css("hgroup"), "Place 4 of 4") and tab.texts(css(".totals dd"))[0] == "260"
  expect tab.texts(css(".mold-card h3")) == ["Clockwork", "Racer body", "Running gear"]
  expect tab.texts(css(".color-chip")) == ["50 in red", "60 in white", "50 in red", "100 in black"]

  click_ship_now(tab)
  expected[Item { part: parts.PartId(6), color: :white }] = 200
  expected[Item { part: parts.PartId(5), color: :red }] = 250
  expect stock(tab) == expected
  expect summaries(tab)[..2].map(words => words.cut(' ').0) == ["865", "1,338"]
  expect stored_wear(tab) == [18_240, 9_615, 61_590, 12_050, 7_300, 31_900, 4_170, 20_010, 14_770]
  tab.click("Molds")
  expect tab.is_visible("10 presses past its life of 20,000")
}

test "an impossible order can't be rushed, and one behind it can" {
  var book = fixtures.studio([mold(1, "aB")], [toy(9, "ab")], numbered([(9, 60), (9, 60), (9, 40)]))
  book.set_stock(item('b'), 100)
  tab = open_studio("/orders/2", book)
  expect tab.texts(css("h1")) == ["Two Impossible"] and not tab.is_visible("Ship now")
  tab.visit("/orders/3")
  click_ship_now(tab)
  expect stored_wear(tab) == [40] and stock(tab) == fixtures.tally([(item('b'), 60)])
  expect statuses(tab) == ["Ready", "Impossible"] and summaries(tab)[0] == "60 presses in 1 run"
}

test "a rush can use up the mold life that an order ahead was to have" {
  wanted = numbered([(9, 60), (9, 50)])
  book = fixtures.studio([mold(1, "a", presses_done: 900)], [toy(9, "a")], wanted)
  tab = open_studio("/orders", book)
  expect statuses(tab) == ["Ready", "Outlasts a mold"]
  tab.click("Two")
  click_ship_now(tab)
  expect listed(tab) == ["One"] and statuses(tab) == ["Outlasts a mold"]
  tab.click("Molds")
  expect tab.is_visible("50 of 1,000 presses left")
}

test "two orders can share a name, and a rush ships just the one that's open" {
  book = fixtures.studio(new_molds(["a"]), [toy(9, "a")], numbered([(9, 10), (9, 20)]))
  tab = open_studio("/orders/2", book)
  tab.click("Edit")
  tab.type("Name", "One")
  tab.click("Save")
  expect tab.texts(css("h1")) == ["One Ready"]
  expect tab.is_visible("Uses under 0.1% of its life, leaving 99,970 presses")

  click_ship_now(tab)
  expect tab.has_text(css(".shipments"), "20 toys, 20 presses")
  expect listed(tab) == ["One"] and summaries(tab) == ["10 presses in 1 run"]
}

test "a rush can take the stock that an order ahead was promised" {
  wanted = numbered([(8, 50), (9, 50), (8, 50)])
  var book = fixtures.studio(new_molds(["aa", "ab"]), [toy(8, "a"), toy(9, "b")], wanted)
  book.set_stock(item('a'), 50)
  tab = open_studio("/orders", book)
  expect summaries(tab) == ["All from stock", "50 presses in 1 run", "All from stock"]
  expect tab.is_visible("50 presses for 3 orders")

  tab.click("Three")
  tab.click("Ship now")
  expect tab.is_visible("This records 0 presses on the molds and builds 50 toys.")
  tab.click("Ship")
  expect listed(tab) == ["One", "Two"]
  expect summaries(tab) == ["25 presses in 1 run", "50 presses in 1 run"]
  expect tab.is_visible("75 presses for 2 orders")
}

fn shortfall(tab: BrowserTab) -> List<Text> { tab.texts(css(".shortfall")) }

// The Museum's runs count on the 350 white gears that Harbor leaves, and today there are 250.
test "an order that counts on the surplus of one ahead says what's lacking, before any click" {
  tab = open_tab("/orders/42")
  expect tab.texts(css(".totals dd"))[0] == "1,278" and tab.is_disabled("Ship now")
  expect shortfall(tab) == ["Lacking to ship it now: 100 of Drive gear, white."]

  tab.click("Move to the front")
  expect tab.texts(css(".totals dd"))[0] == "1,298" and shortfall(tab).is_empty()
  tab.click("Mold and ship")
  tab.click("Ship")
  expect tab.has_text(css(".shipments"), "600 toys, 1,298 presses")
}

fn count_red(tab: BrowserTab, part: Str, count: Int) {
  tab.click("Edit {part}")
  tab.type("Red", "{count}")
  tab.click("Save")
}

test "what's lacking follows another tab, and a shortfall behind the question is still refused" {
  book = fixtures.studio([mold(1, "ab")], [toy(8, "a"), toy(9, "b")], numbered([(8, 50), (9, 30)]))
  (tab, other) = (open_studio("/orders/2", book), open_tab("/stock"))
  expect shortfall(tab) == ["Lacking to ship it now: 30 of b, red."]
  count_red(other, "b", 29)
  expect shortfall(tab) == ["Lacking to ship it now: 1 of b, red."] and tab.is_disabled("Ship now")
  count_red(other, "b", 30)
  expect shortfall(tab).is_empty()

  tab.click("Ship now")
  expect tab.is_visible("This records 0 presses on the molds and builds 30 toys.")
  count_red(other, "b", 29)
  before = json.encode(stored_book(tab))
  tab.click("Ship")
  wait(15s)
  expect tab.is_visible(
    "The order counts on parts that the orders ahead have yet to make (1 of b, red), so nothing was saved. Move it to the front to plan it on today's stock."
  )
  expect json.encode(stored_book(tab)) == before and tab.address() == "/orders/2"
}

test "a rush's shortfall names up to three kinds of part, and otherwise counts the rest" {
  (letters, words) = each(
    ("bcd", "5 of b, red; 5 of c, red; 5 of d, red"),
    ("bcde", "5 of b, red; 5 of c, red; and 2 other kinds"),
  )
  wanted = numbered([(8, 30), (9, 5)])
  book = fixtures.studio([mold(1, "abcde")], [toy(8, "a"), toy(9, letters)], wanted)
  var stocked = copy book
  for letter in letters.bytes { stocked.set_stock(item(letter), 5) }
  tab = open_studio("/orders/2", stocked)
  ask_to_rush(tab, book, true)
  expect tab.has_text(css(".toasts"), "({words})")
  expect shortfall(tab) == ["Lacking to ship it now: {words}."]
}

test "Ship now can be pressed just where a yes would ship the order" {
  set_time_limit(120s)
  var rng = random.new(each(0..10))
  book = fixtures.random_queue(edit rng)
  tab = open_studio("/orders", book)
  for job in fixtures.all_jobs(book) {
    tab.visit("/orders/{Int(job.order.id)}")
    wait(1s)
    if not tab.is_visible("Ship now") { continue }
    is_covered =
      job.plan.ledger.all((of, row) => count_in(book.stock, of) + row.made >= row.needed())
    expect tab.is_enabled("Ship now") == is_covered and shortfall(tab).is_empty() == is_covered
    if is_covered {
      click_ship_now(tab)
      expect not stored_book(tab).orders.has(job.order.id)
      tab.press("ctrl+z")
    }
  }
}

test "a quantity that's still being typed is the one that's rushed" {
  tab = open_studio("/orders/2", three_orders())
  tab.type("Toy 9", "22")
  click_ship_now(tab)
  expect tab.has_text(css(".shipments"), "22 toys, 22 presses")
}

// Another tab saves a change while the question is open. A tab that's frozen doesn't hear it.
fn ask_to_rush(tab: BrowserTab, changed: Register, is_heard: Bool) {
  tab.click("Ship now")
  save_elsewhere(tab, changed, is_heard)
  tab.click("Ship")
}

test "a rush is refused if another tab changes its runs while the question is open" {
  (tab, other) = (open_studio("/orders/2", three_orders()), open_tab("/stock"))
  tab.click("Ship now")
  other.click("Edit b")
  other.type("Red", "10")
  other.click("Save")
  tab.click("Ship")
  expect tab.is_visible(
    "The order's runs changed meanwhile, so nothing was saved. Look again, and retry."
  )
  expect tab.texts(css(".totals dd"))[0] == "20" and stored_wear(tab) == [0, 0]
  expect stored_book(tab).orders.size == 3 and tab.is_disabled("Undo last change")
}

test "a rush goes ahead if another tab only moves an order, and Undo keeps that move" {
  (tab, other) = (open_studio("/orders/2", three_orders()), open_tab("/orders"))
  tab.click("Ship now")
  click_move(other, 3, "Move to the front")
  tab.click("Ship")
  expect listed(tab) == ["Three", "One"] and stored_wear(tab) == [0, 30]
  tab.press("ctrl+z")
  expect listed(tab) == ["Three", "One", "Two"] and stored_wear(tab) == [0, 0]
}

test "each refusal of a rush says why, even in a tab that didn't hear of the change" {
  var book = fixtures.studio([mold(1, "aB")], [toy(9, "ab")], numbered([(9, 60), (9, 40)]))
  book.set_stock(item('b'), 100)
  tab = open_studio("/orders/2", book)
  (change, reason) = each(
    (0, "That order was shipped or removed meanwhile, so nothing was saved."),
    (1, "The order changed meanwhile, so nothing was saved. Look again, and retry."),
    (2, "The order became impossible meanwhile, so nothing was saved."),
    (3, "The order's runs changed meanwhile, so nothing was saved. Look again, and retry."),
  )
  match change {
    0 => book.remove_order(OrderId(2))
    1 => book.set_quantity(OrderId(2), ToyId(9), 39)
    2 => book.set_stock(item('b'), 99)
    else => book.set_stock(item('a'), 61)
  }

  ask_to_rush(tab, book, each(true, false))
  expect tab.is_visible(reason) and json.encode(stored_book(tab)) == json.encode(book)
}

test "a rush keeps a change that its tab didn't hear of, and so does its Undo" {
  var book = three_orders()
  tab = open_studio("/orders/2", book)
  book.set_stock(item('c'), 5)
  ask_to_rush(tab, book, false)
  expect stored_wear(tab) == [0, 30] and stock(tab) == book.stock
  wait(1s)
  tab.press("ctrl+z")
  expect json.encode(stored_book(tab)) == json.encode(book)
}

test "two tabs can rush an order each, but can't both rush the same one" {
  is_same = each(true, false)
  one = open_studio("/orders/2", three_orders())
  two = open_tab(if is_same { "/orders/2" } else { "/orders/3" })
  for button in ["Ship now", "Ship"] {
    one.click(button)
    two.click(button)
  }

  expect two.has_text(css(".toasts"), "was shipped or removed") == is_same
  expect stored_wear(two) == [if is_same { 0 } else { 10 }, 30]
}
