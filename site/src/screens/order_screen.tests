import json
import random
import test_tabs { BrowserTab, css, open_tab, wait }
import ../helpers {
  click_move, harbor, listed, museum, open_studio, pip, save_elsewhere, statuses, stored_book,
  summaries,
}
import ../rules/fixtures { item, mold, numbered, toy }
import ../rules/register { Register }

with test_tabs

// The figures here were worked out by hand from sample.stet.
test "each order is summed up in the list" {
  tab = open_tab("/orders")
  expect tab.texts(css(".order-card hgroup p"))
    == ["925 presses in 3 runs", "1,278 presses in 7 runs", "Short of Mouse tail, pink"]
  expect tab.is_visible("2,203 presses for 2 orders")
  expect tab.texts(css(".badge")) == ["Ready", "Outlasts a mold", "Impossible"]
  expect tab.texts(css(".order-card:nth-child(2) li"))
    == ["450 × Marching Robot", "150 × Rocket Racer"]
}

test "an order shows its presses, its surplus and the mold life that it uses" {
  tab = open_tab("/orders")
  tab.click("Harbor Toy Shop")
  expect tab.texts(css(".totals dd"))
    == ["925", "in 3 runs", "6,190", "for 6,000 needed", "795", "795 newly molded"]
  expect tab.texts(css(".mold-card h3")) == ["Duck body", "Beaks and feet", "Clockwork"]
  expect tab.texts(css(".color-chip")) == ["380 in yellow", "285 in orange", "260 in white"]
  expect tab.texts(css(".life-words")) == [
    "Uses 0.8% of its life, leaving 31,380 presses",
    "Uses 0.6% of its life, leaving 40,100 presses",
    "Uses 0.3% of its life, leaving 38,260 presses",
  ]
  expect tab.texts(css("tbody td")).chunks(6).map(cells => cells[..5].join(" ")) == [
    "Duck shell, yellow 60 1,140 1,200 0",
    "Duck wing, yellow 45 1,520 1,200 365",
    "Duck beak, orange 30 570 600 0",
    "Duck foot, orange 140 1,140 1,200 80",
    "Drive gear, white 250 1,300 1,200 350",
    "Winding key, white 80 520 600 0",
  ]
  expect tab.texts(css(".equation")) == ["605 in stock + 6,190 made = 6,000 used + 795 surplus"]

  // The wings' bar is the longest, at 1,565.
  wings = "tbody tr:has(.share-surplus[style='width: 23.3%;'])"
  expect tab.texts(css("{wings} .part-cell")) == ["Duck wing, yellow"]
  expect tab.attribute(css("{wings} .share-used"), "style") == "width: 76.7%;"
}

test "a mold that runs in two colors wears by both, and shows one at a time" {
  tab = open_tab("/orders/42")
  first_gear = css(".mold-card:first-child .pair:first-child .cavity:first-child path")
  expect tab.texts(css(".press-count"))[0] == "378 presses"
  expect tab.texts(css(".life-words"))[0] == "Uses 0.4% of its life, leaving 37,882 presses"
  expect tab.is_visible("After 260 presses for the orders ahead")
  expect tab.attribute(first_gear, "fill") == Color.red.hex
  tab.click("320 in white")
  expect tab.attribute(first_gear, "fill") == Color.white.hex
  expect tab.texts(css(".part-cell")).last() == "Drive gear, red all surplus"
}

test "a mold that would pass its life is a warning" {
  tab = open_tab("/orders/42")
  expect tab.is_visible("Running gear: 150 presses needed, but it's rated for only 90 more.")
  expect tab.is_visible("Uses 0.8% of its life, and ends 60 presses past it")
}

test "an order is impossible until the stock is enough or the cavity is repaired" {
  tab = open_tab("/orders/43")
  expect tab.is_visible(
    "Mouse tail, pink: 300 needed, 180 in stock, and every cavity for it is plugged."
  )
  expect tab.is_visible("120 missing")
  expect tab.texts(css(".totals dd"))[..4]
    == ["575", "for what can be made", "3,545", "for 3,600 needed"]
  tab.type("Scurrying Mouse", "180")
  tab.press("enter")
  expect tab.texts(css("h1 .badge")) == ["Outlasts a mold"]
  tab.type("Scurrying Mouse", "181")
  tab.press("enter")
  expect tab.texts(css("h1 .badge")) == ["Impossible"]
  tab.click("Repair Mouse cavity 4, Mouse tail")
  expect tab.texts(css("h1 .badge")) == ["Outlasts a mold"]
}

test "stock that's left over is surplus, but isn't newly molded" {
  tab = open_tab("/orders/41")
  tab.type("Waddling Duck", "10")
  tab.press("enter")
  expect tab.texts(css(".totals dd"))
    == ["0", "in 0 runs", "0", "for 100 needed", "505", "0 newly molded"]
  expect tab.is_visible("No mold has to run.")
}

test "a quantity that isn't allowed changes nothing" {
  tab = open_tab("/orders/41")
  for entry in ["0", "-4", "", "2.5", "1000001"] {
    tab.type("Waddling Duck", entry)
    tab.press("enter")
    expect tab.texts(css(".totals dd"))[0] == "925"
  }

  tab.reload()
  expect tab.value("Waddling Duck") == "600"
}

test "shipping wears the molds, and leaves the surplus for the next order" {
  tab = open_tab("/orders/41")
  tab.click("Mold and ship")
  expect tab.is_visible(
    "This records 925 presses on the molds, builds 600 toys and leaves 795 surplus parts in stock."
  )
  tab.double_click("Ship")
  expect tab.texts(css(".order-card h2")) == ["Science Museum", "Pip and Penny"]
  expect tab.count(css(".shipments li")) == 1
    and tab.has_text(css(".shipments"), "600 toys, 925 presses")

  tab.visit("/orders/43")
  expect tab.texts(css("tbody td")).chunks(6).list()[7][..2] == ["Duck wing, yellow", "365"]
  tab.visit("/molds")
  expect tab.texts(css(".life-words"))[0] == "31,380 of 50,000 presses left"
  tab.visit("/orders/41")
  expect tab.is_visible("This order isn't open. It may have been shipped or removed.")
}

test "a shipment can be declined or undone, and an impossible order can't be shipped" {
  tab = open_tab("/orders/41")
  tab.click("Mold and ship")
  tab.click("Cancel")
  expect tab.is_disabled("Undo last change")
  tab.click("Mold and ship")
  tab.click("Ship")
  tab.click("Undo")
  expect tab.texts(css(".order-card hgroup p"))[0] == "925 presses in 3 runs"
  tab.click("Pip and Penny")
  expect tab.is_disabled("Mold and ship")
}

test "two tabs can't both ship an order" {
  (one, two) = (open_tab("/orders/41"), open_tab("/orders/41"))
  one.click("Mold and ship")
  two.click("Mold and ship")
  one.click("Ship")
  two.click("Ship")
  expect two.has_text(css(".toasts"), "nothing was saved")
  two.visit("/molds")
  expect two.texts(css(".life-words"))[0] == "31,380 of 50,000 presses left"
}

test "a quantity that's still being typed is the one that's shipped" {
  tab = open_tab("/orders/41")
  tab.type("Waddling Duck", "22")
  tab.click("Mold and ship")
  tab.click("Ship")
  expect tab.has_text(css(".shipments"), "22 toys, 0 presses")
}

test "a life bar is drawn to scale, and stretches when the life is passed" {
  tab = open_tab("/orders/42")
  expect tab.attribute(css(".mold-card:first-child .life-spent"), "style") == "width: 61.7%;"
  expect tab.attribute(css(".mold-card:first-child .life-planned"), "style") == "width: 0.4%;"
  expect tab.attribute(css(".overrun .life-spent"), "style") == "width: 99.3%;"
}

const other_stock = "The stock here is what's left after the orders ahead, and not today's."

test "an order says so only where it doesn't go by today's counts" {
  tab = open_tab("/orders/41")
  expect tab.is_visible("Place 1 of 3") and not tab.has_text(css("main"), "orders ahead")

  // Harbor leaves 350 gears, and wears Clockwork but not Running gear.
  tab.visit("/orders/42")
  expect tab.is_visible("Place 2 of 3, planned on what's left after the orders ahead")
  expect tab.is_visible(other_stock)
  expect tab.texts(css("tbody td"))
    .chunks(6)
    .any(cells => cells[..2] == ["Drive gear, white", "350"])
  expect tab.texts(css(".mold-card:has(.life + small) h3")) == ["Clockwork"]

  tab.visit("/orders/43")
  expect tab.is_visible(
    "Running gear: 120 presses needed, but it's rated for only 0 more after the orders ahead."
  )
  expect tab.is_visible("Uses 0.6% of its life, and ends 180 presses past it")
  tab.visit("/orders")
  expect tab.texts(css(".order-card:has(small) h2")) == ["Science Museum", "Pip and Penny"]
}

test "a later order says which ships first, and can be moved to the front" {
  tab = open_tab("/orders/42")
  expect tab.is_disabled("Mold and ship") and tab.is_visible("Harbor Toy Shop ships first.")
  tab.click("Move to the front")
  expect tab.is_visible("Moved Science Museum to place 1.")
  expect tab.texts(css(".totals dd"))[0] == "1,298" and tab.is_enabled("Mold and ship")
  expect not tab.has_text(css("main"), "ships first")

  tab.press("ctrl+z")
  expect tab.is_visible("Undid: Moved Science Museum to place 1.")
  expect tab.texts(css(".totals dd"))[0] == "1,278" and tab.is_disabled("Mold and ship")
  tab.visit("/orders/43")
  expect not tab.has_text(css("main"), "ships first")
}

test "an order ships from behind an impossible one, unless it loses its turn meanwhile" {
  (tab, other) = (open_tab("/orders"), open_tab("/orders"))
  click_move(tab, 3, "Move to the front")
  tab.click(harbor)
  tab.click("Mold and ship")
  keeps_turn = each(true, false)
  click_move(
    other,
    if keeps_turn { 1 } else { 3 },
    if keeps_turn { "Move later" } else { "Move to the front" },
  )
  before = json.encode(stored_book(tab))
  tab.click("Ship")
  expect tab.has_text(css(".toasts"), "nothing was saved") == not keeps_turn
  expect (json.encode(stored_book(tab)) == before) == not keeps_turn
  expect stored_book(tab).shipments.map(each => each.presses).sum()
    == if keeps_turn { 925 } else { 0 }
}

// The runs, mold life, parts and status of an order.
fn order_figures(tab: BrowserTab, name: Str) -> List<Text> {
  tab.click(name)
  shown = tab.texts(css("h1, .totals dd, .color-chip, .life-words, tbody td"))
  tab.click("Orders")
  wait(1s)
  shown
}

test "each order ships with the presses that were shown, and those behind stay as they were" {
  set_time_limit(120s)
  tab = open_tab("/molds")
  tab.click("Repair Mouse cavity 4, Mouse tail")
  tab.click("Orders")
  expect summaries(tab).map(words => words.cut(' ').0) == ["925", "1,278", "695"]
  expect tab.is_visible("2,898 presses for 3 orders")

  names = [harbor, museum, pip]
  before = names.map(name => order_figures(tab, name))
  for at, name in names {
    tab.click(name)
    tab.click("Mold and ship")
    tab.click("Ship")
    wait(1s)
    expect names[at + 1..].map(behind => order_figures(tab, behind)) == before[at + 1..]
  }

  expect stored_book(tab).shipments.map(each => each.presses) == [925, 1278, 695]
  tab.click("Molds")
  expect tab.is_visible("37,767 of 100,000 presses left")
  expect tab.is_visible("180 presses past its life of 20,000")
}

fn three_orders() -> Register {
  wanted = numbered([(8, 100), (9, 30), (8, 20)])
  fixtures.studio([mold(1, "aa"), mold(2, "b")], [toy(8, "a"), toy(9, "b")], wanted)
}

fn click_ship_now(tab: BrowserTab) {
  tab.click("Ship now")
  tab.click("Ship")
  wait(1s)
}

fn wear(tab: BrowserTab) -> List<Int> { stored_book(tab).molds.map((_, each) => each.presses_done) }

fn stock(tab: BrowserTab) -> parts.Tally {
  var counts = stored_book(tab).stock
  counts.retain((_, count) => count > 0)
  counts
}

test "a later order ships out of its turn after a yes, and that's saved" {
  tab = open_studio("/orders/1", three_orders())
  expect not tab.is_visible("Ship now")
  tab.visit("/orders/2")
  tab.click("Ship now")
  expect tab.is_visible("Ship Two now?")
  expect tab.is_visible("This records 30 presses on the molds and builds 30 toys.")
  tab.click("Cancel")
  expect json.encode(stored_book(tab)) == json.encode(three_orders())
  expect tab.is_disabled("Undo last change")

  tab.click("Ship now")
  tab.double_click("Ship")
  expect tab.is_visible("Shipped Two out of turn.") and tab.address() == "/orders"
  for _ in 0..2 {
    expect listed(tab) == ["One", "Three"] and tab.texts(css(".place")) == ["Place 1", "Place 2"]
    expect summaries(tab) == ["50 presses in 1 run", "10 presses in 1 run"]
    expect tab.is_visible("60 presses for 2 orders") and tab.count(css(".shipments li")) == 1
    expect tab.has_text(css(".shipments"), "Two")
    expect tab.has_text(css(".shipments"), "30 toys, 30 presses")
    expect wear(tab) == [0, 30] and stock(tab).is_empty()
    tab.reload()
  }
}

test "a rush is one step of Undo, which brings the order back to its place" {
  tab = open_studio("/orders/2", three_orders())
  click_ship_now(tab)
  tab.press("ctrl+z")
  expect tab.is_visible("Undid: Shipped Two out of turn.") and tab.is_disabled("Undo last change")
  expect listed(tab) == ["One", "Two", "Three"] and wear(tab) == [0, 0]
  expect tab.count(css(".shipments li")) == 0
  tab.press("ctrl+shift+z")
  expect listed(tab) == ["One", "Three"]
    and wear(tab) == [0, 30]
    and tab.count(css(".shipments li")) == 1
}

test "a rush makes what its screen showed, and leaves the stock for the order ahead" {
  var book = fixtures.studio([mold(1, "a")], [toy(9, "a")], numbered([(9, 50), (9, 30)]))
  book.set_stock(item('a'), 50)
  tab = open_studio("/orders", book)
  expect summaries(tab) == ["All from stock", "30 presses in 1 run"]
  tab.click("Two")
  click_ship_now(tab)
  expect wear(tab) == [30] and stock(tab) == book.stock and summaries(tab) == ["All from stock"]
}

test "the sample's queue is planned again on what a rush leaves" {
  tab = open_tab("/orders")
  var expected = stock(tab)
  tab.click("New order")
  tab.type("Name", "Spring Fair")
  tab.type("Rocket Racer", "100")
  tab.click("Save")
  expect tab.has_text(css("hgroup"), "Place 4 of 4") and tab.texts(css(".totals dd"))[0] == "260"
  expect tab.texts(css(".mold-card h3")) == ["Clockwork", "Racer body", "Running gear"]
  expect tab.texts(css(".color-chip")) == ["50 in red", "60 in white", "50 in red", "100 in black"]

  click_ship_now(tab)
  expected[Item { part: parts.PartId(6), color: :white }] = 200
  expected[Item { part: parts.PartId(5), color: :red }] = 250
  expect stock(tab) == expected
  expect summaries(tab)[..2].map(words => words.cut(' ').0) == ["865", "1,338"]
  expect wear(tab) == [18_240, 9_615, 61_590, 12_050, 7_300, 31_900, 4_170, 20_010, 14_770]
  tab.click("Molds")
  expect tab.is_visible("10 presses past its life of 20,000")
}

test "an impossible order can't be rushed, and one behind it can" {
  var book = fixtures.studio([mold(1, "aB")], [toy(9, "ab")], numbered([(9, 60), (9, 60), (9, 40)]))
  book.set_stock(item('b'), 100)
  tab = open_studio("/orders/2", book)
  expect tab.texts(css("h1")) == ["Two Impossible"] and not tab.is_visible("Ship now")
  tab.visit("/orders/3")
  click_ship_now(tab)
  expect wear(tab) == [40] and stock(tab) == fixtures.tally([(item('b'), 60)])
  expect statuses(tab) == ["Ready", "Impossible"] and summaries(tab)[0] == "60 presses in 1 run"
}

test "a rush can use up the mold life that an order ahead was to have" {
  wanted = numbered([(9, 60), (9, 50)])
  book = fixtures.studio([mold(1, "a", presses_done: 900)], [toy(9, "a")], wanted)
  tab = open_studio("/orders", book)
  expect statuses(tab) == ["Ready", "Outlasts a mold"]
  tab.click("Two")
  click_ship_now(tab)
  expect listed(tab) == ["One"] and statuses(tab) == ["Outlasts a mold"]
  tab.click("Molds")
  expect tab.is_visible("50 of 1,000 presses left")
}

fn shortfall(tab: BrowserTab) -> List<Text> { tab.texts(css(".shortfall")) }

// The Museum's runs count on the 350 white gears that Harbor leaves, and today there are 250.
test "an order that counts on the surplus of one ahead says what's lacking, before any click" {
  tab = open_tab("/orders/42")
  expect tab.texts(css(".totals dd"))[0] == "1,278" and tab.is_disabled("Ship now")
  expect shortfall(tab) == ["Lacking to ship it now: 100 of Drive gear, white."]

  tab.click("Move to the front")
  expect tab.texts(css(".totals dd"))[0] == "1,298" and shortfall(tab).is_empty()
  tab.click("Mold and ship")
  tab.click("Ship")
  expect tab.has_text(css(".shipments"), "600 toys, 1,298 presses")
}

fn count_red(tab: BrowserTab, part: Str, count: Int) {
  tab.click("Edit {part}")
  tab.type("Red", "{count}")
  tab.click("Save")
}

test "what's lacking follows another tab, and a shortfall behind the question is still refused" {
  book = fixtures.studio([mold(1, "ab")], [toy(8, "a"), toy(9, "b")], numbered([(8, 50), (9, 30)]))
  (tab, other) = (open_studio("/orders/2", book), open_tab("/stock"))
  expect shortfall(tab) == ["Lacking to ship it now: 30 of b, red."]
  count_red(other, "b", 29)
  expect shortfall(tab) == ["Lacking to ship it now: 1 of b, red."] and tab.is_disabled("Ship now")
  count_red(other, "b", 30)
  expect shortfall(tab).is_empty()

  tab.click("Ship now")
  expect tab.is_visible("This records 0 presses on the molds and builds 30 toys.")
  count_red(other, "b", 29)
  before = json.encode(stored_book(tab))
  tab.click("Ship")
  wait(15s)
  expect tab.is_visible(
    "The order counts on parts that the orders ahead have yet to make (1 of b, red), so nothing was saved. Move it to the front to plan it on today's stock."
  )
  expect json.encode(stored_book(tab)) == before and tab.address() == "/orders/2"
}

test "the notice and the refusal name up to three kinds of part, and otherwise count the rest" {
  (letters, words) = each(
    ("bcd", "5 of b, red; 5 of c, red; 5 of d, red"),
    ("bcde", "5 of b, red; 5 of c, red; and 2 other kinds"),
  )
  wanted = numbered([(8, 30), (9, 5)])
  book = fixtures.studio([mold(1, "abcde")], [toy(8, "a"), toy(9, letters)], wanted)
  var stocked = copy book
  for letter in letters.bytes { stocked.set_stock(item(letter), 5) }
  tab = open_studio("/orders/2", stocked)
  ask_to_rush(tab, book, true)
  expect tab.has_text(css(".toasts"), "({words})")
  expect shortfall(tab) == ["Lacking to ship it now: {words}."]
}

test "Ship now can be pressed just where a yes would ship the order" {
  set_time_limit(120s)
  var rng = random.new(each(0..10))
  book = fixtures.random_queue(edit rng)
  tab = open_studio("/orders", book)
  for job in fixtures.all_jobs(book) {
    tab.visit("/orders/{Int(job.order.id)}")
    wait(1s)
    if not tab.is_visible("Ship now") { continue }
    is_covered =
      job.plan.ledger.all((of, row) => count_in(book.stock, of) + row.made >= row.needed())
    expect tab.is_enabled("Ship now") == is_covered and shortfall(tab).is_empty() == is_covered
    if is_covered {
      click_ship_now(tab)
      expect not stored_book(tab).orders.has(job.order.id)
      tab.press("ctrl+z")
    }
  }
}

test "a quantity that's still being typed is the one that's rushed" {
  tab = open_studio("/orders/2", three_orders())
  tab.type("Toy 9", "22")
  click_ship_now(tab)
  expect tab.has_text(css(".shipments"), "22 toys, 22 presses")
}

// Another tab saves a change while the question is open. A tab that's frozen doesn't hear it.
fn ask_to_rush(tab: BrowserTab, changed: Register, is_heard: Bool) {
  tab.click("Ship now")
  save_elsewhere(tab, changed, is_heard)
  tab.click("Ship")
}

test "a rush is refused if another tab changes its runs while the question is open" {
  (tab, other) = (open_studio("/orders/2", three_orders()), open_tab("/stock"))
  tab.click("Ship now")
  other.click("Edit b")
  other.type("Red", "10")
  other.click("Save")
  tab.click("Ship")
  expect tab.is_visible(
    "The order's runs changed meanwhile, so nothing was saved. Look again, and retry."
  )
  expect tab.texts(css(".totals dd"))[0] == "20" and wear(tab) == [0, 0]
  expect stored_book(tab).orders.size == 3 and tab.is_disabled("Undo last change")
}

test "a rush goes ahead if another tab only moves an order, and Undo keeps that move" {
  (tab, other) = (open_studio("/orders/2", three_orders()), open_tab("/orders"))
  tab.click("Ship now")
  click_move(other, 3, "Move to the front")
  tab.click("Ship")
  expect listed(tab) == ["Three", "One"] and wear(tab) == [0, 30]
  tab.press("ctrl+z")
  expect listed(tab) == ["Three", "One", "Two"] and wear(tab) == [0, 0]
}

test "each refusal of a rush says why, even in a tab that didn't hear of the change" {
  var book = fixtures.studio([mold(1, "aB")], [toy(9, "ab")], numbered([(9, 60), (9, 40)]))
  book.set_stock(item('b'), 100)
  tab = open_studio("/orders/2", book)
  (change, reason) = each(
    (0, "That order was shipped or removed meanwhile, so nothing was saved."),
    (1, "The order changed meanwhile, so nothing was saved. Look again, and retry."),
    (2, "The order became impossible meanwhile, so nothing was saved."),
    (3, "The order's runs changed meanwhile, so nothing was saved. Look again, and retry."),
  )
  match change {
    0 => book.remove_order(OrderId(2))
    1 => book.set_quantity(OrderId(2), ToyId(9), 39)
    2 => book.set_stock(item('b'), 99)
    else => book.set_stock(item('a'), 61)
  }

  ask_to_rush(tab, book, each(true, false))
  expect tab.is_visible(reason) and json.encode(stored_book(tab)) == json.encode(book)
}

test "a rush keeps a change that its tab didn't hear of, and so does its Undo" {
  var book = three_orders()
  tab = open_studio("/orders/2", book)
  book.set_stock(item('c'), 5)
  ask_to_rush(tab, book, false)
  expect wear(tab) == [0, 30] and stock(tab) == book.stock
  wait(1s)
  tab.press("ctrl+z")
  expect json.encode(stored_book(tab)) == json.encode(book)
}

test "two tabs can rush an order each, but can't both rush the same one" {
  is_same = each(true, false)
  one = open_studio("/orders/2", three_orders())
  two = open_tab(if is_same { "/orders/2" } else { "/orders/3" })
  for button in ["Ship now", "Ship"] {
    one.click(button)
    two.click(button)
  }

  expect two.has_text(css(".toasts"), "was shipped or removed") == is_same
  expect wear(two) == [if is_same { 0 } else { 10 }, 30]
}

// Both colors could use the second mold, which has 100 presses left.
fn two_color_studio(third_has_done: Int) -> Register {
  all_molds = [
    mold(1, "a", presses_done: 850),
    mold(2, "ab", presses_done: 900),
    mold(3, "b", presses_done: third_has_done),
  ]

  var two_tone = toy(9, "aa")
  two_tone.recipe[item('b', color: :blue)] = 1
  fixtures.studio(all_molds, [two_tone], numbered([(9, 100)]))
}

test "an order in two colors takes no mold further past its life than it has to" {
  (third_has_done, status, past_life) =
    each((910, "Ready", 0), (950, "Ready", 0), (951, "Outlasts a mold", 1))
  tab = open_studio("/orders/1", two_color_studio(third_has_done))
  expect tab.texts(css("h1 .badge")) == [status] and tab.texts(css(".totals dd"))[0] == "300"
  expect not tab.has_text(css("main"), "might have been spared")
  tab.click("Mold and ship")
  tab.click("Ship")
  expect wear(tab).sum(done => max(0, done - 1000)) == past_life
}

test "where just one plan spares every mold, an order and the press both get it" {
  tab = open_studio("/orders/1", two_color_studio(950))
  expect tab.texts(css(".mold-card h3")) == ["Mold 1", "Mold 2", "Mold 3"]
  expect tab.texts(css(".color-chip")) == ["150 in red", "50 in red", "50 in blue", "50 in blue"]

  tab.click("Press")
  tab.type("Toys wanted", "100")
  tab.click("Set up the runs")
  expect tab.texts(css(".run h2")) == ["Mold 1", "Mold 2", "Mold 2", "Mold 3"]
  expect [1, 2, 3, 4].map(
    run => (tab.value("Presses in run {run}"), tab.value("Color of run {run}"))
  ) == [("150", "red"), ("50", "red"), ("50", "blue"), ("50", "blue")]
}

const maybe_spared = "The search stopped early, so a mold might have been spared."

test "a plan that outlasts a mold says so if the search for a way to spare it stopped" {
  (quantity, presses_done, is_said) = each((1002, 900, true), (1002, 0, false), (1000, 900, false))
  twins = fixtures.hard_to_search(presses_done: presses_done)
  book = fixtures.studio(twins, [toy(9, "ab")], numbered([(9, quantity)]))
  tab = open_studio("/orders/1", book)
  expect tab.texts(css("h1 .badge")) == [if presses_done > 0 { "Outlasts a mold" } else { "Ready" }]
  expect tab.is_visible(maybe_spared) == is_said

  tab.click("Press")
  tab.type("Toys wanted", "{quantity}")
  tab.click("Set up the runs")
  expect tab.is_visible(maybe_spared) == is_said
}

test "it says so too where only the sparing was cut short" {
  book = fixtures.studio(fixtures.hard_to_spare(), [toy(9, "ab")], numbered([(9, 1000)]))
  tab = open_studio("/orders/1", book)
  expect tab.is_visible(maybe_spared) and not tab.is_visible(cut_short_notice)
  tab.click("Press")
  tab.type("Toys wanted", "1000")
  tab.click("Set up the runs")
  expect tab.is_visible(maybe_spared) and not tab.is_visible(cut_short_notice)
}
