import random
import test_tabs { BrowserTab, css, open_tab, wait }
import ../helpers { open_studio, stored_book, summaries }
import ../rules/fixtures { item, mold, new_molds, numbered, order, toy }
import ../rules/molds { MoldId }
import ../rules/register { Register }
import ../rules/repairs
import ../words { presses }

with test_tabs

// Duck body: 380 presses fall to 289 for the Harbor, and 80 to 60 for Pip and Penny.
// Clockwork: the Museum's 320 white presses fall to 225, which leaves Pip and Penny 190 fewer keys.
test "the cavities are ranked, with what each would save on each order" {
  tab = open_tab("/repairs")
  expect tab.texts(css(".repairs h3")) == [
    "Mouse cavity 4 Mouse tail",
    "Duck body cavity 3 Duck shell",
    "Clockwork cavity 5 Drive gear",
    "Robot limbs cavity 2 Robot arm",
    "Robot limbs cavity 7 Robot leg",
  ]
  expect tab.texts(css(".gain strong")) == [
    "Holds up 1 order",
    "Saves 111 presses",
    "Saves no presses by itself",
    "Saves no presses by itself",
    "Saves no presses by itself",
  ]
  expect tab.texts(css(".effects a")) == [
    "Makes Pip and Penny possible",
    "91 on Harbor Toy Shop",
    "20 on Pip and Penny",
    "95 on Science Museum",
    "95 more on Pip and Penny",
  ]
  expect tab.is_visible(
    "Repairing the 2 plugged cavities of Robot limbs together saves 75 presses."
  )

  // Either of the limbs' cavities saves 75 once the other is repaired.
  tab.click("Mark Robot limbs cavity 2 repaired")
  expect tab.attribute(css(".repairs li:nth-child(3) .saving"), "style") == "width: 67.6%;"
}

test "an order's own list has just what helps it, and a repair saves what it said" {
  tab = open_tab("/orders/42")
  expect tab.texts(css(".gain strong")) == ["Saves 95 presses"]
  expect tab.texts(css(".effects a")) == ["95 on Science Museum"]
  tab.click("Mark all of Robot limbs repaired")
  expect tab.texts(css(".totals dd"))[0] == "1,203"
  tab.click("Mark Clockwork cavity 5 repaired")
  expect tab.texts(css(".totals dd"))[0] == "1,108"
}

test "an order's own list leaves out a repair that costs it presses" {
  tab = open_tab("/orders/43")
  expect tab.texts(css(".repairs h3"))
    == ["Mouse cavity 4 Mouse tail", "Duck body cavity 3 Duck shell"]
  expect tab.texts(css(".gain strong")) == ["Holds up 1 order", "Saves 20 presses"]
}

test "a cavity holds up an order whose part is taken by one ahead" {
  var book = fixtures.studio([mold(1, "aB")], [toy(9, "ab")], numbered([(9, 60), (9, 60), (9, 40)]))
  book.set_stock(item('b'), 100)
  expect repair_figures(open_studio("/repairs", book)) == ["Holds up 1 order Makes Two possible"]
}

test "a net loss goes below a repair that saves none" {
  all_molds = [mold(1, "abc"), mold(2, "aaB"), mold(3, "D")]
  book = fixtures.studio(all_molds, [toy(8, "aab"), toy(9, "c")], numbered([(8, 100), (9, 100)]))
  tab = open_studio("/repairs", book)
  expect tab.texts(css(".repairs h3")) == ["Mold 3 cavity 1 d", "Mold 2 cavity 3 b"]
  expect tab.texts(css(".gain strong, .effects a"))
    == ["Saves no presses by itself", "Costs 50 presses", "50 on One", "100 more on Two"]
}

test "a repair says which order it makes impossible" {
  all_toys = [toy(8, "ab"), toy(9, "b")]
  var book = fixtures.studio([mold(1, "A"), mold(2, "B")], all_toys, numbered([(8, 100), (9, 100)]))
  book.set_stock(item('b'), 100)
  expect open_studio("/repairs", book).texts(css(".gain strong, .effects a")) == [
    "Holds up 1 order",
    "Makes One possible",
    "Makes Two impossible",
    "Saves no presses by itself",
  ]
}

test "the top repair may save presses on an impossible order alone" {
  wanted = numbered([(8, 1000), (9, 100)])
  book = fixtures.studio(new_molds(["aA", "bB"]), [toy(8, "ac"), toy(9, "b")], wanted)
  tab = open_studio("/repairs", book)
  expect tab.texts(css(".repairs h3")) == ["Mold 1 cavity 2 a", "Mold 2 cavity 2 b"]
  expect repair_figures(tab) == ["Saves 500 presses 500 on One", "Saves 50 presses 50 on Two"]

  tab.click("Mark Mold 1 cavity 2 repaired")
  tab.click("Orders")
  expect summaries(tab)[0] == "Short of c, red" and tab.is_visible("100 presses for 1 order")
}

test "a double click repairs only one cavity" {
  tab = open_tab("/repairs")
  tab.double_click("Mark Mouse cavity 4 repaired")
  expect tab.count(css(".repairs li")) == 4
}

test "a note of the damage is kept" {
  tab = open_tab("/repairs")
  tab.type("Damage to Mouse cavity 4", "Rust ")
  tab.press("enter")
  tab.reload()
  expect tab.value("Damage to Mouse cavity 4") == "Rust"
}

test "the repair list is empty once every cavity is repaired" {
  tab = open_tab("/repairs")
  for _ in 0..5 { tab.click(css(".repairs li:first-child button")) }
  expect tab.is_visible("No cavity is plugged, so there's nothing to repair.")
}

const cut_short = "So many molds share these parts that a saving may be a few presses off."

// No one cavity of the third mold helps, so only its "together" figure takes a long search.
test "the repair list says if what cavities save together rests on a cut-short search" {
  quantity = each(1002, 1000)
  twins = fixtures.hard_to_search(third: "ABBB")
  book = fixtures.studio(twins, [toy(4, "ab")], [order(5, [(4, quantity)])])
  tab = open_studio(each("/repairs", "/orders/5"), book)
  expect tab.is_visible("Repairing the 4 plugged cavities of Mold 3 together saves 500 presses.")
  expect tab.is_visible(cut_short) == (quantity == 1002)

  tab.click("Mark all of Mold 3 repaired")
  tab.visit("/orders/5")
  expect tab.has_text(css("main"), "there may be a plan with fewer presses") == (quantity == 1002)
}

// Whether an order would say that its search was cut short, with these cavities of Mold 3 repaired.
fn is_cut_short_after(book: Register, cavities: [Size]) -> Bool {
  var repaired = copy book
  for at in cavities { repaired.set_condition(MoldId(3), at, :working) }
  repaired.orders.any((_, wanted) => not repaired.plan_for(wanted).is_fewest)
}

test "the repair list has its notice just when a plan behind one of its figures was cut short" {
  set_time_limit(120s)
  var rng = random.new(each(0..24))
  third = ["ABBB", "aBBB", "AbBB", "ABBb", "abbbA", "abbbAA"][rng.below(6)]
  twins = fixtures.hard_to_search(third: third)
  book = fixtures.studio(twins, [toy(4, "ab")], [order(5, [(4, 1000 + 2 * rng.below(4))])])
  tab = open_studio("/repairs", book)

  plugged = book.molds[MoldId(3)].plugged_cavities()
  expect tab.is_visible(cut_short)
    == (is_cut_short_after(book, [])
      or plugged.any(at => is_cut_short_after(book, [at]))
      or (tab.count(css(".overhaul")) > 0 and is_cut_short_after(book, plugged)))
}

// In a test, a worker's job takes 10 ms of the page's clock, and a step takes none. So these tests
// see the page while the work goes on.
const working = "Working out the repairs…"

fn repair_figures(tab: BrowserTab) -> List<Text> { tab.texts(css(".gain, .overhaul")) }

test "a large studio with huge orders is planned and ranked" {
  set_time_limit(120s)
  tab = open_studio("/repairs", fixtures.large_studio())
  wait(1s)
  expect tab.count(css(".repairs li .gain")) == 40
  tab.click(css(".repairs li:first-child button"))
  wait(1s)
  expect tab.count(css(".repairs li .gain")) == 39
}

test "a large studio's page answers while the repairs are worked out" {
  set_time_limit(120s)
  tab = open_studio("/molds", fixtures.linked_studio(1))
  tab.click("Repairs")
  expect tab.is_visible(working) and repair_figures(tab).is_empty()
  tab.click("Toys")
  expect tab.texts(css("h1")) == ["Toys"]

  tab.click("Repairs")
  wait(1s)
  expect not tab.is_visible(working) and tab.count(css(".repairs li")) == 20
  before = repair_figures(tab)
  tab.type(css(".repairs li:first-child input"), "Rust ")
  tab.press("enter")
  expect not tab.is_visible(working) and repair_figures(tab) == before
  expect tab.value(css(".repairs li:first-child input")) == "Rust"
}

test "a list that was begun before an Undo never appears after it" {
  set_time_limit(120s)
  tab = open_studio("/repairs", fixtures.linked_studio(1))
  wait(1s)
  before = repair_figures(tab)
  tab.click(css(".repairs li:first-child button"))
  expect tab.is_visible(working) and repair_figures(tab).is_empty()
  tab.press("ctrl+z")
  always(() => tab.is_visible(working) or repair_figures(tab) == before, () => wait(1s))
  expect repair_figures(tab) == before and tab.count(css(".repairs li")) == 20
}

test "an order's presses don't wait for its repairs" {
  set_time_limit(120s)
  book = fixtures.linked_studio(1)
  tab = open_studio("/orders", book)
  tab.click("Order 1")
  expect tab.is_visible(working) and repair_figures(tab).is_empty()
  expect tab.texts(css(".totals dd"))[0] == "{book.plan_for(book.orders.values()[0]).presses()}"
  wait(1s)
  expect not tab.is_visible(working) and repair_figures(tab)[0] == "Saves 2 presses 2 on Order 1"
}

// The name and the saving of each row, and what each mold's cavities save together.
fn shown_list(tab: BrowserTab) -> List<Text> {
  tab.texts(css(".repairs h3, .gain strong, .overhaul strong"))
}

// The same, worked out at once. Every part of this register can be made.
fn true_list(book: Register) -> List<Text> {
  jobs = fixtures.all_jobs(book)
  ranking = repairs.ranked(book, jobs)
  rows = ranking.flat_map(repair => {
    part = book.parts[repair.mold.cavities[repair.cavity].part]
    saved = repair.presses_saved()
    [
      "{repair.mold.name} cavity {repair.cavity + 1} {part.name}",
      if saved == 0 {
        "Saves no presses by itself"
      } else if saved < 0 {
        "Costs {presses(-saved)}"
      } else {
        "Saves {presses(saved)}"
      },
    ]
  })

  rows + repairs.overhauls(book, jobs, ranking).map(each => presses(each.presses_saved))
}

test "a list that's shown as finished is that of the register as it now is" {
  set_time_limit(120s)
  var rng = random.new(each(0..3))
  all_molds = [mold(1, "aaabAAAABB"), mold(2, "aaabAABBBB"), mold(3, "abAABBBBBB")]
  all_orders = List.filled_by(20, id => order(id, [(4, 100 + rng.below(900))]))
  tab = open_studio("/repairs", fixtures.studio(all_molds, [toy(4, "ab")], all_orders))
  other = open_tab("/molds")
  wait(1s)
  var was_working = false
  for _ in 0..25 {
    match rng.below(7) {
      0 | 1 => tab.press_in(css(".repairs li:nth-child({1 + rng.below(3)}) button"), "enter")
      2 => tab.press("ctrl+z")
      3 => tab.press("ctrl+shift+z")
      4 => other.click(css(".mold-card:first-child .pair:last-child .cavity:last-child"))
      else => wait(6ms)
    }

    if tab.is_visible(working) {
      was_working = true
      expect repair_figures(tab).is_empty()
    } else {
      expect shown_list(tab) == true_list(stored_book(tab))
    }
  }

  wait(1s)
  expect was_working and shown_list(tab) == true_list(stored_book(tab))
}

test "in the sample, the list is never waited for, and the focus stays where it is" {
  (tab, other) = (open_tab("/repairs"), open_tab("/molds"))
  tab.focus("Damage to Clockwork cavity 5")
  always(
    () => not tab.is_visible(working) and not repair_figures(tab).is_empty(),
    () => {
      other.click("Plug Clockwork cavity 1, Drive gear")
      wait(1s)
      expect tab.count(css(".repairs li")) == 6 and tab.is_focused("Damage to Clockwork cavity 5")
      tab.click("Mark Mouse cavity 4 repaired")
      tab.press("ctrl+z")
    },
  )
}
