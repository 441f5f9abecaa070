import test_tabs { css, open_tab, wait }
import ../helpers {
  click_move, download_backup, harbor, listed, museum, open_backup, open_studio, pip, statuses,
  summaries,
}
import ../rules/fixtures { item, mold, toy }

with test_tabs

test "a new order needs a toy, and opens once it's saved" {
  tab = open_tab("/orders")
  tab.click("New order")
  tab.type("Name", "Fair")
  tab.type("Rocket Racer", "0")
  tab.click("Save")
  expect tab.is_visible("Order at least one toy.")

  tab.type("Waddling Duck", "22")
  tab.click("Save")
  expect tab.texts(css("h1")) == ["Fair Ready"]
  tab.click("All orders")
  expect summaries(tab).last() == "35 presses in 3 runs"
  expect tab.texts(css(".order-card:last-child li")) == ["22 × Waddling Duck"]
  click_move(tab, 4, "Move to the front")
  expect summaries(tab)[0] == "All from stock"
}

test "a toy can be taken out of an order, and the order removed" {
  tab = open_tab("/orders/43")
  tab.click("Edit")
  tab.type(css("dialog .toys label:last-child input"), "")
  tab.click("Save")
  expect tab.texts(css("h1")) == ["Pip and Penny Ready"]
    and tab.texts(css(".totals dd"))[0] == "188"

  tab.click("Edit")
  tab.click("Remove")
  expect tab.texts(css(".order-card h2")) == ["Harbor Toy Shop", "Science Museum"]
}

test "a form that's left half filled changes nothing, and starts afresh" {
  tab = open_tab("/orders")
  tab.click("New order")
  tab.type("Name", "Fair")
  tab.press("escape")
  tab.click("New order")
  expect tab.value("Name") == "" and tab.count(css(".order-card")) == 3
}

test "an order is moved earlier, later or to the front, unless that would do nothing" {
  tab = open_tab("/orders")
  click_move(tab, 3, "Move earlier")
  expect listed(tab) == [harbor, pip, museum] and tab.is_visible("Moved Pip and Penny to place 2.")
  click_move(tab, 1, "Move later")
  expect listed(tab) == [pip, harbor, museum]
  expect tab.is_visible("Moved Harbor Toy Shop to place 2.")
  click_move(tab, 3, "Move to the front")
  expect listed(tab) == [museum, pip, harbor] and tab.is_visible("Moved Science Museum to place 1.")

  expect tab.texts(css(".place")) == ["Place 1", "Place 2", "Place 3"]
  expect [1, 2, 3].map(place => tab.texts(css(".order-card:nth-child({place}) :disabled")))
    == [["Move earlier", "Move to the front"], [], ["Move later"]]
}

test "a move is a step of Undo, and is saved" {
  tab = open_tab("/orders")
  click_move(tab, 2, "Move to the front")
  tab.press("ctrl+z")
  expect tab.is_visible("Undid: Moved Science Museum to place 1.")
  expect listed(tab) == [harbor, museum, pip] and listed(open_tab("/orders")) == listed(tab)
  tab.press("ctrl+shift+z")
  tab.reload()
  expect listed(tab) == [museum, harbor, pip]
}

test "another tab's move shows here, and can't be erased by Undo" {
  (one, two) = (open_tab("/orders"), open_tab("/orders"))
  click_move(one, 2, "Move earlier")
  click_move(two, 3, "Move to the front")
  wait(1s)
  expect listed(one) == [pip, museum, harbor] and one.is_disabled("Undo last change")
}

test "a double click moves one order by one place" {
  tab = open_tab("/orders")
  tab.double_click(css(".order-card:first-child button", text: "Move later"))
  expect listed(tab) == [museum, harbor, pip]
}

test "two orders can't both be ready on the same last parts" {
  var book =
    fixtures.studio([mold(1, "aB")], [toy(9, "ab")], fixtures.numbered([(9, 60), (9, 60), (9, 40)]))
  book.set_stock(item('b'), 100)
  tab = open_studio("/orders", book)
  expect statuses(tab) == ["Ready", "Impossible", "Ready"]
  expect summaries(tab) == ["60 presses in 1 run", "Short of b, red", "40 presses in 1 run"]
  expect tab.is_visible("100 presses for 2 orders")

  tab.click("Two")
  expect tab.is_visible(
    "b, red: 60 needed, 40 left after the orders ahead, and every cavity for it is plugged."
  )
  tab.click("All orders")
  click_move(tab, 2, "Move earlier")
  expect listed(tab) == ["Two", "One", "Three"]
    and statuses(tab) == ["Ready", "Impossible", "Ready"]
}

test "an order outlasts a mold by the wear of those ahead" {
  wanted = fixtures.numbered([(9, 60), (9, 40), (9, 1), (9, 5)])
  tab = open_studio(
    "/orders",
    fixtures.studio([mold(1, "a", presses_done: 900)], [toy(9, "a")], wanted),
  )
  expect statuses(tab) == ["Ready", "Ready", "Outlasts a mold", "Outlasts a mold"]
}

test "an impossible order at the front changes nothing for those behind" {
  tab = open_tab("/orders")
  click_move(tab, 3, "Move to the front")
  expect summaries(tab)
    == ["Short of Mouse tail, pink", "925 presses in 3 runs", "1,278 presses in 7 runs"]
  expect tab.is_visible("2,203 presses for 2 orders")
  tab.click(pip)
  expect tab.texts(css(".totals dd"))[..2] == ["595", "for what can be made"]
}

test "an edited order keeps its place, through a reload and a backup" {
  tab = open_tab("/orders")
  click_move(tab, 2, "Move to the front")
  expect summaries(tab)[..2] == ["1,298 presses in 7 runs", "905 presses in 3 runs"]
  tab.click(harbor)
  tab.click("Edit")
  tab.type("Name", "Quay")
  tab.click("Save")
  tab.visit("/orders")
  tab.reload()
  expect listed(tab) == [museum, "Quay", pip]

  backup = download_backup(tab)
  other = open_tab("/orders", browser: "laptop")
  open_backup(other, backup)
  expect listed(other) == [museum, "Quay", pip]
}

// This is how the page wrote a backup before it had a queue.
const older_backup = """
  \{"toy_mold_register":\{"parts":[[1,\{"id":1,"name":"a","shape":"gear"}]],"stock":[],"molds":[],
  "toys":[[2,\{"id":2,"name":"Top","figure":"box","recipe":[[\{"part":1,"color":"red"},1]]}]],
  "orders":[[5,\{"id":5,"name":"Mill","quantities":[[2,1]]}],
  [3,\{"id":3,"name":"Zoo","quantities":[[2,1]]}],[4,\{"id":4,"name":"Fair","quantities":[[2,1]]}]],
  "shipments":[],"next_id":6}}
  """

test "an older backup opens in the sequence that it was listed in" {
  tab = open_tab("/orders")
  open_backup(tab, older_backup)
  expect listed(tab) == ["Mill", "Zoo", "Fair"] and tab.is_visible("0 presses for 0 orders")
}

test "the keyboard can go on moving an order, and undo that from a button that's now disabled" {
  tab = open_tab("/orders")
  tab.resize(1280, 800)
  (place, button, moved) =
    each((1, "Move later", [museum, pip, harbor]), (3, "Move earlier", [pip, harbor, museum]))
  tab.press_in(css(".order-card:nth-child({place}) button", text: button), "enter")
  wait(1s)
  tab.press("enter")
  expect listed(tab) == moved.map(name => copy name)
  for _ in 0..2 { tab.press("ctrl+z") }
  expect listed(tab) == [harbor, museum, pip]
}
