import test_tabs { css, open_tab }
import ../helpers { open_studio }
import ../rules/fixtures { toy }

with test_tabs

test "a toy lists its parts, and is painted in their colors" {
  tab = open_tab("/toys")
  expect tab.texts(css(".toy-card:nth-child(3) li")) == [
    "Racer body, red × 1",
    "Wheel, black × 4",
    "Axle, black × 2",
    "Drive gear, white × 3",
    "Winding key, red × 1",
  ]
  expect tab.attribute(css(".toy-card:nth-child(3) .key"), "fill") == "#e5483f"
}

test "45 wings in stock are enough for 22 ducks" {
  expect open_tab("/toys").texts(css("hgroup h2 + p"))[..2]
    == ["The stock builds 22", "Needs molding first"]
}

test "a toy can take one part in two colors, but not twice in one" {
  tab = open_tab("/toys")
  tab.click("New toy")
  tab.type("Name", "Spinner")
  tab.click("Save")
  expect tab.is_visible("Add at least one part.")

  for _ in 0..2 {
    tab.type("Add a part", "winding")
    tab.press("enter")
  }

  tab.click("Save")
  expect tab.has_text(css("dialog"), "A part is listed twice in one color.")

  tab.type("Color of part 2", "White")
  tab.type("Count of part 2", "0")
  tab.click("Save")
  expect tab.has_text(css("dialog"), "Enter a whole number from 1 to 99.")

  tab.type("Count of part 2", "3")
  tab.click("Save")
  expect tab.texts(css(".toy-card:last-child li"))
    == ["Winding key, red × 1", "Winding key, white × 3"]
  expect tab.is_visible("The stock builds 26")
}

test "changing a toy's parts changes its orders" {
  tab = open_tab("/toys")
  tab.click("Edit Scurrying Mouse")
  tab.double_click("Remove part 2")
  tab.click("Save")
  expect tab.count(css(".toy-card:last-child li")) == 5
  tab.click("Orders")
  expect tab.texts(css(".order-card hgroup p"))[2] == "575 presses in 6 runs"
}

test "changing only the sequence of a toy's parts is a step of Undo" {
  tab = open_studio("/toys", fixtures.studio([], [toy(9, "ab")], []))
  tab.click("Edit Toy 9")
  tab.click("Remove part 1")
  tab.type("Add a part", "a")
  tab.press("enter")
  tab.click("Save")
  expect tab.texts(css(".recipe li")) == ["b, red × 1", "a, red × 1"]

  tab.press("ctrl+z")
  expect tab.is_visible("Undid: Saved the toy.")
  expect tab.texts(css(".recipe li")) == ["a, red × 1", "b, red × 1"]
}

test "a toy that's on order can't be removed" {
  tab = open_tab("/toys")
  tab.click("Edit Rocket Racer")
  tab.click("Remove")
  expect tab.is_visible("That can't be removed while “Science Museum” uses it.")
}

test "a toy isn't saved without a part whose name was typed but not picked" {
  tab = open_tab("/toys")
  tab.click("Edit Waddling Duck")
  tab.type("Add a part", "Googly eye")
  tab.focus("Name")
  tab.click("Save")
  expect tab.count(css("dialog")) == 1
  expect tab.has_text(css("dialog"), "“Googly eye” hasn't been added. Pick it, or clear it.")

  tab.type("Add a part", "Googly eye")
  tab.press("enter")
  tab.click("Save")
  expect tab.texts(css(".toy-card:first-child li")).last() == "Googly eye, white × 1"
}

test "a part is found however its name is spaced, and isn't offered as a new one" {
  tab = open_tab("/toys")
  tab.click("New toy")
  tab.type("Name", "Spinner")
  tab.type("Add a part", each("Drive  gear", "drive\u{a0}GEAR "))
  expect tab.texts(css(".choice")) == ["Drive gear"]
  tab.press("enter")
  tab.type("Color of part 1", "White")
  tab.click("Save")

  tab.click("Orders")
  tab.click("New order")
  tab.type("Name", "Fair")
  tab.type("Spinner", "10")
  tab.click("Save")
  expect tab.texts(css("h1")) == ["Fair Ready"]
}
