// How an order and the press share out the work among worn molds.
import test_tabs { css }
import ./helpers { open_studio, stored_wear }
import ./rules/fixtures { item, mold, numbered, toy }
import ./rules/register { Register }

with test_tabs

// Both colors could use the second mold, which has 100 presses left.
fn two_color_studio(third_has_done: Int) -> Register {
  all_molds = [
    mold(1, "a", presses_done: 850),
    mold(2, "ab", presses_done: 900),
    mold(3, "b", presses_done: third_has_done),
  ]

  var two_tone = toy(9, "aa")
  two_tone.recipe[item('b', color: :blue)] = 1
  fixtures.studio(all_molds, [two_tone], numbered([(9, 100)]))
}

test "an order in two colors takes no mold further past its life than it has to" {
  (third_has_done, status, past_life) =
    each((910, "Ready", 0), (950, "Ready", 0), (951, "Outlasts a mold", 1))
  tab = open_studio("/orders/1", two_color_studio(third_has_done))
  expect tab.texts(css("h1 .badge")) == [status] and tab.texts(css(".totals dd"))[0] == "300"
  expect not tab.has_text(css("main"), "might have been spared")
  tab.click("Mold and ship")
  tab.click("Ship")
  expect stored_wear(tab).sum(done => max(0, done - 1000)) == past_life
}

test "where just one plan spares every mold, an order and the press both get it" {
  tab = open_studio("/orders/1", two_color_studio(950))
  expect tab.texts(css(".mold-card h3")) == ["Mold 1", "Mold 2", "Mold 3"]
  expect tab.texts(css(".color-chip")) == ["150 in red", "50 in red", "50 in blue", "50 in blue"]

  tab.click("Press")
  tab.type("Toys wanted", "100")
  tab.click("Set up the runs")
  expect tab.texts(css(".run h2")) == ["Mold 1", "Mold 2", "Mold 2", "Mold 3"]
  expect [1, 2, 3, 4].map(
    run => (tab.value("Presses in run {run}"), tab.value("Color of run {run}"))
  ) == [("150", "red"), ("50", "red"), ("50", "blue"), ("50", "blue")]
}
