import test_tabs { BrowserTab, css, open_tab, wait }

with test_tabs

test "a new order needs a toy, and opens once it's saved" {
  tab = open_tab("/orders")
  tab.click("New order")
  tab.type("Name", "Fair")
  tab.type("Rocket Racer", "0")
  tab.click("Save")
  expect tab.is_visible("Order at least one toy.")

  tab.type("Waddling Duck", "22")
  tab.click("Save")
  expect tab.texts(css("h1")) == ["Fair Ready"]
  tab.click("All orders")
  expect tab.texts(css(".order-card hgroup p")).last() == "All from stock"
  expect tab.texts(css(".order-card:last-child li")) == ["22 × Waddling Duck"]
}

test "a toy can be taken out of an order, and the order removed" {
  tab = open_tab("/orders/43")
  tab.click("Edit")
  tab.type(css("dialog .toys label:last-child input"), "")
  tab.click("Save")
  expect tab.texts(css("h1")) == ["Pip and Penny Ready"]
    and tab.texts(css(".totals dd"))[0] == "125"

  tab.click("Edit")
  tab.click("Remove")
  expect tab.texts(css(".order-card h2")) == ["Harbor Toy Shop", "Science Museum"]
}

test "a form that's left half filled changes nothing, and starts afresh" {
  tab = open_tab("/orders")
  tab.click("New order")
  tab.type("Name", "Fair")
  tab.press("escape")
  tab.click("New order")
  expect tab.value("Name") == "" and tab.count(css(".order-card")) == 3
}

pub const harbor = "Harbor Toy Shop"
pub const museum = "Science Museum"
pub const pip = "Pip and Penny"

pub fn listed(tab: BrowserTab) -> List<Text> { tab.texts(css(".order-card h2")) }

// The wait keeps a click where another card's button has just been from counting as a double one.
pub fn click_move(tab: BrowserTab, place: Int, button: Str) {
  wait(1s)
  tab.click(css(".order-card:nth-child({place}) button", text: button))
}

test "an order is moved earlier, later or to the front, unless that would do nothing" {
  tab = open_tab("/orders")
  click_move(tab, 3, "Move earlier")
  expect listed(tab) == [harbor, pip, museum] and tab.is_visible("Moved Pip and Penny to place 2.")
  click_move(tab, 1, "Move later")
  expect listed(tab) == [pip, harbor, museum]
  expect tab.is_visible("Moved Harbor Toy Shop to place 2.")
  click_move(tab, 3, "Move to the front")
  expect listed(tab) == [museum, pip, harbor] and tab.is_visible("Moved Science Museum to place 1.")

  expect tab.texts(css(".place")) == ["Place 1", "Place 2", "Place 3"]
  expect [1, 2, 3].map(place => tab.texts(css(".order-card:nth-child({place}) :disabled")))
    == [["Move earlier", "Move to the front"], [], ["Move later"]]
}

test "a move is a step of Undo, and is saved" {
  tab = open_tab("/orders")
  click_move(tab, 2, "Move to the front")
  tab.press("ctrl+z")
  expect tab.is_visible("Undid: Moved Science Museum to place 1.")
  expect listed(tab) == [harbor, museum, pip] and listed(open_tab("/orders")) == listed(tab)
  tab.press("ctrl+shift+z")
  tab.reload()
  expect listed(tab) == [museum, harbor, pip]
}

test "another tab's move shows here, and can't be erased by Undo" {
  (one, two) = (open_tab("/orders"), open_tab("/orders"))
  click_move(one, 2, "Move earlier")
  click_move(two, 3, "Move to the front")
  wait(1s)
  expect listed(one) == [pip, museum, harbor] and one.is_disabled("Undo last change")
}

test "a double click moves one order by one place" {
  tab = open_tab("/orders")
  tab.double_click(css(".order-card:first-child button", text: "Move later"))
  expect listed(tab) == [museum, harbor, pip]
}
