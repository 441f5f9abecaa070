import json
import test_tabs { BrowserTab, css, open_tab, wait }
import ./helpers { click_move, harbor, museum, open_studio, pip, stored_book, summaries }
import ./rules/fixtures { item, new_molds, numbered, toy }

with test_tabs

test "shipping wears the molds, and leaves the surplus for the next order" {
  tab = open_tab("/orders/41")
  tab.click("Mold and ship")
  expect tab.is_visible(
    "This records 925 presses on the molds, builds 600 toys and leaves 795 surplus parts in stock."
  )
  tab.double_click("Ship")
  expect tab.texts(css(".order-card h2")) == ["Science Museum", "Pip and Penny"]
  expect tab.count(css(".shipments li")) == 1
    and tab.has_text(css(".shipments"), "600 toys, 925 presses")

  tab.visit("/orders/43")
  expect tab.texts(css("tbody td")).chunks(6).list()[7][..2] == ["Duck wing, yellow", "365"]
  tab.visit("/molds")
  expect tab.texts(css(".life-words"))[0] == "31,380 of 50,000 presses left"
  tab.visit("/orders/41")
  expect tab.is_visible("This order isn't open. It may have been shipped or removed.")
}

test "a shipment can be declined or undone, and an impossible order can't be shipped" {
  tab = open_tab("/orders/41")
  tab.click("Mold and ship")
  tab.click("Cancel")
  expect tab.is_disabled("Undo last change")
  tab.click("Mold and ship")
  tab.click("Ship")
  tab.click("Undo")
  expect tab.texts(css(".order-card hgroup p"))[0] == "925 presses in 3 runs"
  tab.click("Pip and Penny")
  expect tab.is_disabled("Mold and ship")
}

test "two tabs can't both ship an order" {
  (one, two) = (open_tab("/orders/41"), open_tab("/orders/41"))
  one.click("Mold and ship")
  two.click("Mold and ship")
  one.click("Ship")
  two.click("Ship")
  expect two.has_text(css(".toasts"), "nothing was saved")
  two.visit("/molds")
  expect two.texts(css(".life-words"))[0] == "31,380 of 50,000 presses left"
}

test "a quantity that's still being typed is the one that's shipped" {
  tab = open_tab("/orders/41")
  tab.type("Waddling Duck", "22")
  tab.click("Mold and ship")
  tab.click("Ship")
  expect tab.has_text(css(".shipments"), "22 toys, 0 presses")
}

test "an order ships from behind an impossible one, unless it loses its turn meanwhile" {
  (tab, other) = (open_tab("/orders"), open_tab("/orders"))
  click_move(tab, 3, "Move to the front")
  tab.click(harbor)
  tab.click("Mold and ship")
  keeps_turn = each(true, false)
  click_move(
    other,
    if keeps_turn { 1 } else { 3 },
    if keeps_turn { "Move later" } else { "Move to the front" },
  )
  before = json.encode(stored_book(tab))
  tab.click("Ship")
  expect tab.has_text(css(".toasts"), "nothing was saved") == not keeps_turn
  expect (json.encode(stored_book(tab)) == before) == not keeps_turn
  expect stored_book(tab).shipments.map(each => each.presses).sum()
    == if keeps_turn { 925 } else { 0 }
}

// The runs, mold life, parts and status of an order.
fn order_figures(tab: BrowserTab, name: Str) -> List<Text> {
  tab.click(name)
  shown = tab.texts(css("h1, .totals dd, .color-chip, .life-words, tbody td"))
  tab.click("Orders")
  wait(1s)
  shown
}

test "each order ships with the presses that were shown, and those behind stay as they were" {
  set_time_limit(120s)
  tab = open_tab("/molds")
  tab.click("Repair Mouse cavity 4, Mouse tail")
  tab.click("Orders")
  expect summaries(tab).map(words => words.cut(' ').0) == ["925", "1,278", "695"]
  expect tab.is_visible("2,898 presses for 3 orders")

  names = [harbor, museum, pip]
  before = names.map(name => order_figures(tab, name))
  for at, name in names {
    tab.click(name)
    tab.click("Mold and ship")
    tab.click("Ship")
    wait(1s)
    expect names[at + 1..].map(behind => order_figures(tab, behind)) == before[at + 1..]
  }

  expect stored_book(tab).shipments.map(each => each.presses) == [925, 1278, 695]
  tab.click("Molds")
  expect tab.is_visible("37,767 of 100,000 presses left")
  expect tab.is_visible("180 presses past its life of 20,000")
}

test "a shipment can take a count up to 999,999,999, and is refused past it" {
  var book = fixtures.studio(new_molds(["ab"]), [toy(9, "a")], numbered([(9, 10)]))
  book.set_stock(item('b'), 999_999_990)
  tab = open_studio("/orders/1", book)
  tab.click("Mold and ship")
  tab.click("Ship")
  expect tab.is_visible("That would take a count past 999,999,999.")
  expect json.encode(stored_book(tab)) == json.encode(book) and tab.is_disabled("Undo last change")

  wait(1s)
  tab.type("Toy 9", "9")
  tab.click("Mold and ship")
  tab.click("Ship")
  expect tab.has_text(css(".shipments"), "9 toys, 9 presses")
  expect stored_book(tab).stock[item('b')] == 999_999_999
}
