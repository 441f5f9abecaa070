import random
import test_tabs { BrowserTab, css, open_tab, wait }
import ./helpers { click_move, listed, open_studio, save_elsewhere, stored_book, summaries }
import ./rules/fixtures { mold, order, toy }
import ./rules/molds
import ./rules/parts
import ./rules/register { Register }
import ./rules/toys
import ./words { presses }

with test_tabs

// In a test, a worker's job takes 10 ms of the page's clock, and a step takes none. So these tests
// see the page while the work goes on.
const working = "Working out the queue…"

fn queue_figures(tab: BrowserTab) -> List<Text> {
  tab.texts(css(".order-card hgroup p, .badge, .queued small, .totals dd, .press-count, tbody"))
}

// Enough molds share each part that even the first order is left to a worker, but it's soon done.
fn busy_studio() -> Register {
  var book = fixtures.studio([], [], [])
  for id in 0..15 {
    book.save_mold(mold(id, if id == 0 { "aabcdefghA" } else { "abcdefgh" }))
  }

  recipe = Map.of_pairs(
    parts.Color.all[..3].flat_map(
      color => "abcdefgh".bytes.map(letter => (fixtures.item(letter, color: color), toys.PerToy(1)))
    )
  )
  book.save_toy(toys.Toy { ..toy(20, "a"), recipe })
  for id in 1..=3 { book.save_order(order(id, [(20, 100 * id)])) }
  book
}

test "a large studio's screens answer, and show no figures, while the queue is worked out" {
  set_time_limit(120s)
  tab = open_studio("/stock", fixtures.linked_studio(3))
  for screen in ["Orders", "Molds"] {
    tab.click(screen)
    expect tab.is_visible(working) and queue_figures(tab).is_empty()
    tab.click("Toys")
    expect tab.texts(css("h1")) == ["Toys"]
  }

  tab.click("Orders")
  tab.click("Order 3")
  expect tab.is_visible(working) and queue_figures(tab).is_empty()
  wait(1s)
  expect not tab.is_visible(working) and tab.is_visible("Order 1 ships first.")

  // That work serves the other screens too.
  tab.click("Molds")
  expect not tab.is_visible(working) and not queue_figures(tab).is_empty()
}

test "a move that's undone at once leaves the figures as they were" {
  set_time_limit(120s)
  tab = open_studio("/orders", fixtures.linked_studio(3))
  wait(1s)
  before = queue_figures(tab)
  click_move(tab, 3, "Move to the front")
  expect tab.is_visible(working) and queue_figures(tab).is_empty() and listed(tab)[0] == "Order 3"
  tab.press("ctrl+z")
  always(() => tab.is_visible(working) or queue_figures(tab) == before, () => wait(1s))
  expect queue_figures(tab) == before and before.size == 6
}

test "an order can't be shipped while its plan is worked out, and can after a note of the damage" {
  set_time_limit(120s)
  tab = open_studio("/orders/1", busy_studio())
  wait(1s)
  tab.type("Toy 20", "50")
  tab.press("enter")
  expect tab.is_visible(working) and tab.is_disabled("Mold and ship") and tab.is_focused("Toy 20")
  wait(1s)

  other = open_tab("/repairs")
  wait(1s)
  other.type("Damage to Mold 0 cavity 10", "Rust")
  other.press("enter")
  always(() => not tab.is_visible(working), () => wait(1s))
  tab.click("Mold and ship")
  tab.click("Ship")
  expect tab.has_text(css(".shipments"), "50 toys, 150 presses")
}

test "the figures that are shown are those of the register as it now is" {
  set_time_limit(120s)
  var rng = random.new(each(0..3)), was_working = false
  tab = open_studio("/orders", busy_studio())
  other = open_tab("/molds")
  for step in 0..26 {
    match if step == 25 { 7 } else { rng.below(7) } {
      0 | 1 => tab.press_in(
        css(".order-card:nth-child({1 + rng.below(2)}) button", text: "Move later"),
        "enter",
      )
      2 => tab.press("ctrl+z")
      3 => tab.press("ctrl+shift+z")
      4 => other.click(css(".mold-card:first-child .pair:last-child .cavity:last-child"))
      7 => wait(1s)
      else => wait(6ms)
    }

    if tab.is_visible(working) {
      was_working = true
      expect queue_figures(tab).is_empty() and step < 25
    } else {
      jobs = fixtures.all_jobs(stored_book(tab))
      expect listed(tab) == jobs.map(job => job.order.name)
      expect summaries(tab).map(words => copy words.cut_text(" in ").0)
        == jobs.map(job => presses(job.plan.presses()))
    }
  }

  expect was_working
}

test "in the sample, the queue is never waited for" {
  (tab, other) = (open_tab(each("/orders", "/molds", "/orders/43")), open_tab("/orders"))
  always(
    () => not tab.is_visible(working) and not queue_figures(tab).is_empty(),
    () => {
      click_move(other, 3, "Move to the front")
      wait(1s)
      other.press("ctrl+z")
      wait(1s)
    },
  )
}

fn shipped_presses(tab: BrowserTab) -> List<Int> {
  stored_book(tab).shipments.map(shipment => shipment.presses)
}

test "a rush isn't offered while the queue is worked out, and then takes no more work" {
  set_time_limit(120s)
  tab = open_studio("/orders/2", busy_studio())
  wait(1s)
  tab.type("Toy 20", "50")
  tab.press("enter")
  expect tab.is_visible(working) and not tab.is_visible("Ship now")
  wait(1s)
  tab.click("Ship now")
  tab.click("Ship")
  expect shipped_presses(tab) == [150]
}

test "a rush waits for the queue after another tab's change, and goes by the last change" {
  set_time_limit(120s)
  var book = busy_studio()
  tab = open_studio("/orders/2", book)
  wait(1s)
  tab.click("Ship now")
  book.set_quantity(OrderId(3), toys.ToyId(20), 7)
  save_elsewhere(tab, book, each(true, false))
  tab.click("Ship")
  expect tab.is_visible(working) and shipped_presses(tab).is_empty()

  keeps_runs = each(true, false)
  if keeps_runs { book.remove_order(OrderId(3)) } else { book.remove_mold(molds.MoldId(1)) }
  wait(5ms)
  save_elsewhere(tab, book, false)
  wait(1s)
  if keeps_runs {
    expect shipped_presses(tab) == [600] and listed(tab) == ["Order 1"]
  } else {
    expect tab.has_text(css(".toasts"), "The order's runs changed")
    expect json.encode(stored_book(tab)) == json.encode(book)
  }
}

test "a rush that's waiting still ships if the clerk goes elsewhere, and leaves them there" {
  set_time_limit(120s)
  var book = busy_studio()
  tab = open_studio("/orders/2", book)
  wait(1s)
  tab.click("Ship now")
  book.remove_order(OrderId(3))
  save_elsewhere(tab, book, true)
  tab.click("Ship")
  tab.click("Toys")
  expect shipped_presses(tab).is_empty()
  wait(1s)
  expect tab.is_visible("Shipped Order 2 out of turn.") and tab.address() == "/toys"
  expect shipped_presses(tab) == [600]
}
