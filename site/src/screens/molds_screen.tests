import test_tabs { css, open_tab, wait }

with test_tabs

test "a new mold can use known parts and new ones, and rescues an order" {
  tab = open_tab("/molds")
  tab.click("New mold")
  tab.type("Name", "Tails")
  tab.click("Save")
  expect tab.is_visible("Add at least one cavity.")

  for name in ["tail", "Frog leg"] {
    tab.type("Add a cavity", name)
    tab.press("enter")
  }

  tab.press("enter")
  tab.click("Add another like cavity 1")
  expect tab.texts(css(".cavities .name")) == ["Mouse tail", "Frog leg", "Mouse tail"]
  tab.click("Save")
  expect tab.texts(css(".life-words")).last() == "50,000 of 50,000 presses left"

  tab.visit("/orders/43")
  expect tab.texts(css(".color-chip")).last() == "60 in pink"
  expect tab.texts(css(".part-cell")).has("Frog leg, pink all surplus")
}

test "editing a mold keeps its plugs, and a double click removes one cavity" {
  tab = open_tab("/molds")
  tab.click("Edit Duck body")
  tab.double_click("Remove cavity 1")
  tab.type("Presses so far", "50002")
  tab.click("Save")
  expect tab.is_visible("6 of 7 cavities working")
    and tab.is_visible("2 presses past its life of 50,000")
  tab.click("Repairs")
  expect tab.value("Damage to Duck body cavity 2") == "Cracked core pin"
}

test "a life of zero is refused" {
  tab = open_tab("/molds")
  tab.click("Edit Mouse")
  tab.type("Rated life, in presses", "0")
  tab.click("Save")
  expect tab.is_visible("Enter a whole number from 1 to 999,999,999.")
}

test "an open form doesn't undo a plug from another tab" {
  (one, two) = (open_tab("/molds"), open_tab("/molds"))
  one.click("Edit Racer body")
  one.type("Name", "Racer")
  two.click("Plug Racer body cavity 1, Racer body")
  wait(1s)
  one.click("Save")
  one.click("Save")
  expect one.is_visible("Repair Racer cavity 1, Racer body")
}

test "without its mold, an order is impossible and the press yields nothing" {
  tab = open_tab("/")
  tab.type("Slider for run 1", "200")
  tab.click("Molds")
  tab.click("Edit Beaks and feet")
  tab.click("Remove")
  tab.visit("/orders/41")
  expect tab.is_visible(
    "Duck beak, orange: 600 needed, 30 in stock, and no mold has a cavity for it."
  )
  tab.click("Press")
  expect tab.texts(css(".run h2")) == ["Duck body", "Clockwork"]
    and tab.texts(css(".count")) == ["0"]
}
