import test_tabs { css, open_tab }

with test_tabs

test "a new order needs a toy, and opens once it's saved" {
  tab = open_tab("/orders")
  tab.click("New order")
  tab.type("Name", "Fair")
  tab.type("Rocket Racer", "0")
  tab.click("Save")
  expect tab.is_visible("Order at least one toy.")

  tab.type("Waddling Duck", "22")
  tab.click("Save")
  expect tab.texts(css("h1")) == ["Fair Ready"]
  tab.click("All orders")
  expect tab.texts(css(".order-card hgroup p")).last() == "All from stock"
  expect tab.texts(css(".order-card:last-child li")) == ["22 × Waddling Duck"]
}

test "a toy can be taken out of an order, and the order removed" {
  tab = open_tab("/orders/43")
  tab.click("Edit")
  tab.type(css("dialog .toys label:last-child input"), "")
  tab.click("Save")
  expect tab.texts(css("h1")) == ["Pip and Penny Ready"]
    and tab.texts(css(".totals dd"))[0] == "125"

  tab.click("Edit")
  tab.click("Remove")
  expect tab.texts(css(".order-card h2")) == ["Harbor Toy Shop", "Science Museum"]
}

test "a form that's left half filled changes nothing, and starts afresh" {
  tab = open_tab("/orders")
  tab.click("New order")
  tab.type("Name", "Fair")
  tab.press("escape")
  tab.click("New order")
  expect tab.value("Name") == "" and tab.count(css(".order-card")) == 3
}
