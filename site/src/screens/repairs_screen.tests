import test_tabs { css, open_tab }

with test_tabs

// Duck body: 380 presses fall to 289 for the Harbor, and 60 to 49 for Pip and Penny.
// Clockwork: the Museum's 340 white presses fall to 284, and the keys set the pace of the others.
test "the cavities are ranked, with what each would save on each order" {
  tab = open_tab("/repairs")
  expect tab.texts(css(".repairs h3")) == [
    "Mouse cavity 4 Mouse tail",
    "Duck body cavity 3 Duck shell",
    "Clockwork cavity 5 Drive gear",
    "Robot limbs cavity 2 Robot arm",
    "Robot limbs cavity 7 Robot leg",
  ]
  expect tab.texts(css(".gain strong")) == [
    "Holds up 1 order",
    "Saves 102 presses",
    "Saves 56 presses",
    "Saves no presses by itself",
    "Saves no presses by itself",
  ]
  expect tab.attribute(css(".repairs li:nth-child(3) .saving"), "style") == "width: 54.9%;"
  expect tab.texts(css(".effects a")) == [
    "Makes Pip and Penny possible",
    "91 on Harbor Toy Shop",
    "11 on Pip and Penny",
    "56 on Science Museum",
  ]
  expect tab.is_visible(
    "Repairing the 2 plugged cavities of Robot limbs together saves 75 presses."
  )
}

test "an order's own list has just what helps it, and a repair saves what it said" {
  tab = open_tab("/orders/42")
  expect tab.texts(css(".gain strong")) == ["Saves 56 presses"]
  tab.click("Mark all of Robot limbs repaired")
  expect tab.texts(css(".totals dd"))[0] == "1,223"
  tab.click("Mark Clockwork cavity 5 repaired")
  expect tab.texts(css(".totals dd"))[0] == "1,167"
}

test "a double click repairs only one cavity" {
  tab = open_tab("/repairs")
  tab.double_click("Mark Mouse cavity 4 repaired")
  expect tab.count(css(".repairs li")) == 4
}

test "a note of the damage is kept" {
  tab = open_tab("/repairs")
  tab.type("Damage to Mouse cavity 4", "Rust ")
  tab.press("enter")
  tab.reload()
  expect tab.value("Damage to Mouse cavity 4") == "Rust"
}

test "the list ends up empty" {
  tab = open_tab("/repairs")
  for _ in 0..5 { tab.click(css(".repairs li:first-child button")) }
  expect tab.is_visible("No cavity is plugged, so there's nothing to repair.")
}
