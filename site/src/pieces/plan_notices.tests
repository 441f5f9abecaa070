import test_tabs { css }
import ../helpers { open_studio }
import ../rules/fixtures { numbered, order, toy }

with test_tabs

const cut_short = "So many molds share these parts that there may be a plan with fewer presses."
const maybe_spared = "The search stopped early, so a mold might have been spared."

test "an order says when its search was cut short, and not otherwise" {
  twins = fixtures.hard_to_search()
  small = fixtures.studio(twins, [toy(4, "ab")], [order(5, [(4, 1002)])])
  tab = open_studio("/orders/5", small)
  expect tab.texts(css(".totals dd"))[0] == "502" and tab.is_visible(cut_short)

  tab.type("Toy 4", "1000")
  tab.press("enter")
  expect tab.texts(css(".totals dd"))[0] == "500" and not tab.is_visible(cut_short)
}

test "setting up the runs and the repair list say when a search was cut short" {
  twins = fixtures.hard_to_search(third: "abbbA")
  quantity = each(1000, 1002)
  small = fixtures.studio(twins, [toy(4, "ab")], [order(5, [(4, quantity)])])
  tab = open_studio("/", small)
  tab.type("Toys wanted", "{quantity}")
  tab.click("Set up the runs")
  expect tab.is_visible(cut_short) == (quantity == 1002)

  tab.click("Repairs")
  expect tab.is_visible("So many molds share these parts that a saving may be a few presses off.")
    == (quantity == 1002)
}

test "a plan that outlasts a mold says so if the search for a way to spare it stopped" {
  (quantity, presses_done, is_said) = each((1002, 900, true), (1002, 0, false), (1000, 900, false))
  twins = fixtures.hard_to_search(presses_done: presses_done)
  book = fixtures.studio(twins, [toy(9, "ab")], numbered([(9, quantity)]))
  tab = open_studio("/orders/1", book)
  expect tab.texts(css("h1 .badge")) == [if presses_done > 0 { "Outlasts a mold" } else { "Ready" }]
  expect tab.is_visible(maybe_spared) == is_said

  tab.click("Press")
  tab.type("Toys wanted", "{quantity}")
  tab.click("Set up the runs")
  expect tab.is_visible(maybe_spared) == is_said
}

test "a plan says that a mold might have been spared where only the sparing was cut short" {
  book = fixtures.studio(fixtures.hard_to_spare(), [toy(9, "ab")], numbered([(9, 1000)]))
  tab = open_studio("/orders/1", book)
  expect tab.is_visible(maybe_spared) and not tab.is_visible(cut_short)
  tab.click("Press")
  tab.type("Toys wanted", "1000")
  tab.click("Set up the runs")
  expect tab.is_visible(maybe_spared) and not tab.is_visible(cut_short)
}
