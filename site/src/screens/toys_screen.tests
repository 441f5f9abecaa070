import test_tabs { css, open_tab }

with test_tabs

test "a toy lists its parts, and is painted in their colors" {
  tab = open_tab("/toys")
  expect tab.texts(css(".toy-card:nth-child(3) li")) == [
    "Racer body, red × 1",
    "Wheel, black × 4",
    "Axle, black × 2",
    "Drive gear, white × 3",
    "Winding key, red × 1",
  ]
  expect tab.attribute(css(".toy-card:nth-child(3) .key"), "fill") == "#e5483f"
}

test "45 wings in stock are enough for 22 ducks" {
  expect open_tab("/toys").texts(css("hgroup h2 + p"))[..2]
    == ["The stock builds 22", "Needs molding first"]
}
