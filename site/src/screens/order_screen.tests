import test_tabs { css, open_tab }

with test_tabs

// The figures here were worked out by hand from sample.stet.
test "each order is summed up in the list" {
  tab = open_tab("/orders")
  expect tab.texts(css(".order-card hgroup p"))
    == ["925 presses in 3 runs", "1,278 presses in 7 runs", "Short of Mouse tail, pink"]
  expect tab.is_visible("2,203 presses for 2 orders")
  expect tab.texts(css(".badge")) == ["Ready", "Outlasts a mold", "Impossible"]
  expect tab.texts(css(".order-card:nth-child(2) li"))
    == ["450 × Marching Robot", "150 × Rocket Racer"]
}

test "an order shows its presses, its surplus and the mold life that it uses" {
  tab = open_tab("/orders")
  tab.click("Harbor Toy Shop")
  expect tab.texts(css(".totals dd"))
    == ["925", "in 3 runs", "6,190", "for 6,000 needed", "795", "795 newly molded"]
  expect tab.texts(css(".mold-card h3")) == ["Duck body", "Beaks and feet", "Clockwork"]
  expect tab.texts(css(".color-chip")) == ["380 in yellow", "285 in orange", "260 in white"]
  expect tab.texts(css(".life-words")) == [
    "Uses 0.8% of its life, leaving 31,380 presses",
    "Uses 0.6% of its life, leaving 40,100 presses",
    "Uses 0.3% of its life, leaving 38,260 presses",
  ]
  expect tab.texts(css("tbody td")).chunks(6).map(cells => cells[..5].join(" ")) == [
    "Duck shell, yellow 60 1,140 1,200 0",
    "Duck wing, yellow 45 1,520 1,200 365",
    "Duck beak, orange 30 570 600 0",
    "Duck foot, orange 140 1,140 1,200 80",
    "Drive gear, white 250 1,300 1,200 350",
    "Winding key, white 80 520 600 0",
  ]
  expect tab.texts(css(".equation")) == ["605 in stock + 6,190 made = 6,000 used + 795 surplus"]

  // The wings' bar is the longest, at 1,565.
  wings = "tbody tr:has(.share-surplus[style='width: 23.3%;'])"
  expect tab.texts(css("{wings} .part-cell")) == ["Duck wing, yellow"]
  expect tab.attribute(css("{wings} .share-used"), "style") == "width: 76.7%;"
}

test "a mold that runs in two colors wears by both, and shows one at a time" {
  tab = open_tab("/orders/42")
  first_gear = css(".mold-card:first-child .pair:first-child .cavity:first-child path")
  expect tab.texts(css(".press-count"))[0] == "378 presses"
  expect tab.texts(css(".life-words"))[0] == "Uses 0.4% of its life, leaving 37,882 presses"
  expect tab.is_visible("After 260 presses for the orders ahead")
  expect tab.attribute(first_gear, "fill") == Color.red.hex
  tab.click("320 in white")
  expect tab.attribute(first_gear, "fill") == Color.white.hex
  expect tab.texts(css(".part-cell")).last() == "Drive gear, red all surplus"
}

test "a mold that would pass its life is a warning" {
  tab = open_tab("/orders/42")
  expect tab.is_visible("Running gear: 150 presses needed, but it's rated for only 90 more.")
  expect tab.is_visible("Uses 0.8% of its life, and ends 60 presses past it")
}

test "an order is impossible until the stock is enough or the cavity is repaired" {
  tab = open_tab("/orders/43")
  expect tab.is_visible(
    "Mouse tail, pink: 300 needed, 180 in stock, and every cavity for it is plugged."
  )
  expect tab.is_visible("120 missing")
  expect tab.texts(css(".totals dd"))[..4]
    == ["575", "for what can be made", "3,545", "for 3,600 needed"]
  tab.type("Scurrying Mouse", "180")
  tab.press("enter")
  expect tab.texts(css("h1 .badge")) == ["Outlasts a mold"]
  tab.type("Scurrying Mouse", "181")
  tab.press("enter")
  expect tab.texts(css("h1 .badge")) == ["Impossible"]
  tab.click("Repair Mouse cavity 4, Mouse tail")
  expect tab.texts(css("h1 .badge")) == ["Outlasts a mold"]
}

test "stock that's left over is surplus, but isn't newly molded" {
  tab = open_tab("/orders/41")
  tab.type("Waddling Duck", "10")
  tab.press("enter")
  expect tab.texts(css(".totals dd"))
    == ["0", "in 0 runs", "0", "for 100 needed", "505", "0 newly molded"]
  expect tab.is_visible("No mold has to run.")
}

test "a quantity that isn't allowed changes nothing" {
  tab = open_tab("/orders/41")
  for entry in ["0", "-4", "", "2.5", "1000001"] {
    tab.type("Waddling Duck", entry)
    tab.press("enter")
    expect tab.texts(css(".totals dd"))[0] == "925"
  }

  tab.reload()
  expect tab.value("Waddling Duck") == "600"
}

test "a life bar is drawn to scale, and stretches when the life is passed" {
  tab = open_tab("/orders/42")
  expect tab.attribute(css(".mold-card:first-child .life-spent"), "style") == "width: 61.7%;"
  expect tab.attribute(css(".mold-card:first-child .life-planned"), "style") == "width: 0.4%;"
  expect tab.attribute(css(".overrun .life-spent"), "style") == "width: 99.3%;"
}

const other_stock = "The stock here is what's left after the orders ahead, and not today's."

test "an order speaks of the orders ahead only where it doesn't go by today's counts" {
  tab = open_tab("/orders/41")
  expect tab.is_visible("Place 1 of 3") and not tab.has_text(css("main"), "orders ahead")

  // Harbor leaves 350 gears, and wears Clockwork but not Running gear.
  tab.visit("/orders/42")
  expect tab.is_visible("Place 2 of 3, planned on what's left after the orders ahead")
  expect tab.is_visible(other_stock)
  expect tab.texts(css("tbody td"))
    .chunks(6)
    .any(cells => cells[..2] == ["Drive gear, white", "350"])
  expect tab.texts(css(".mold-card:has(.life + small) h3")) == ["Clockwork"]

  tab.visit("/orders/43")
  expect tab.is_visible(
    "Running gear: 120 presses needed, but it's rated for only 0 more after the orders ahead."
  )
  expect tab.is_visible("Uses 0.6% of its life, and ends 180 presses past it")
  tab.visit("/orders")
  expect tab.texts(css(".order-card:has(small) h2")) == ["Science Museum", "Pip and Penny"]
}

test "a later order says which ships first, and can be moved to the front" {
  tab = open_tab("/orders/42")
  expect tab.is_disabled("Mold and ship") and tab.is_visible("Harbor Toy Shop ships first.")
  tab.click("Move to the front")
  expect tab.is_visible("Moved Science Museum to place 1.")
  expect tab.texts(css(".totals dd"))[0] == "1,298" and tab.is_enabled("Mold and ship")
  expect not tab.has_text(css("main"), "ships first")

  tab.press("ctrl+z")
  expect tab.is_visible("Undid: Moved Science Museum to place 1.")
  expect tab.texts(css(".totals dd"))[0] == "1,278" and tab.is_disabled("Mold and ship")
  tab.visit("/orders/43")
  expect not tab.has_text(css("main"), "ships first")
}
