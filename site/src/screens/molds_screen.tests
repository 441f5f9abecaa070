import random
import test_tabs { BrowserTab, css, open_tab, wait }
import ../helpers { open_studio, save_elsewhere, stored_book }
import ../rules/fixtures { mold, new_molds, numbered, toy }
import ../rules/molds { Cavity, MoldId }

with test_tabs

test "a new mold can use known parts and new ones, and rescues an order" {
  tab = open_tab("/molds")
  tab.click("New mold")
  tab.type("Name", "Tails")
  tab.click("Save")
  expect tab.is_visible("Add at least one cavity.")

  for name in ["tail", "Frog leg"] {
    tab.type("Add a cavity", name)
    tab.press("enter")
  }

  tab.press("enter")
  tab.click("Add another like cavity 1")
  expect tab.texts(css(".cavities .name")) == ["Mouse tail", "Frog leg", "Mouse tail"]
  tab.click("Save")
  expect tab.texts(css(".life-words")).last() == "50,000 of 50,000 presses left"

  tab.visit("/orders/43")
  expect tab.texts(css(".color-chip")).last() == "60 in pink"
  expect tab.texts(css(".part-cell")).has("Frog leg, pink all surplus")
}

test "editing a mold keeps its plugs, and a double click removes one cavity" {
  tab = open_tab("/molds")
  tab.click("Edit Duck body")
  tab.double_click("Remove cavity 1")
  tab.type("Presses so far", "50002")
  tab.click("Save")
  expect tab.is_visible("6 of 7 cavities working")
    and tab.is_visible("2 presses past its life of 50,000")
  tab.click("Repairs")
  expect tab.value("Damage to Duck body cavity 2") == "Cracked core pin"
}

test "a mold takes 64 cavities, and its form then offers no more" {
  tab = open_studio("/molds", fixtures.studio(new_molds(["a".repeat(63)]), [], []))
  tab.click("Edit Mold 1")
  limit = "A mold can't have more than 64 cavities."
  expect tab.count(css(".picker")) == 1 and not tab.is_visible(limit)

  tab.click("Add another like cavity 1")
  expect tab.count(css(".picker")) == 0 and tab.is_visible(limit)
  for number in 1..=64 { expect tab.is_disabled("Add another like cavity {number}") }
  tab.click("Save")
  expect tab.is_visible("64 of 64 cavities working")
}

test "a life of zero is refused" {
  tab = open_tab("/molds")
  tab.click("Edit Mouse")
  tab.type("Rated life, in presses", "0")
  tab.click("Save")
  expect tab.is_visible("Enter a whole number from 1 to 999,999,999.")
}

test "an open form doesn't undo a plug from another tab" {
  (one, two) = (open_tab("/molds"), open_tab("/molds"))
  one.click("Edit Racer body")
  one.type("Name", "Racer")
  two.click("Plug Racer body cavity 1, Racer body")
  wait(1s)
  expect one.texts(css(".cavities .badge")) == ["Plugged"]
  one.click("Save")
  expect one.is_visible("Repair Racer cavity 1, Racer body")
}

test "without its mold, an order is impossible and the press yields nothing" {
  tab = open_tab("/")
  tab.type("Slider for run 1", "200")
  tab.click("Molds")
  tab.click("Edit Beaks and feet")
  tab.click("Remove")
  tab.visit("/orders/41")
  expect tab.is_visible(
    "Duck beak, orange: 600 needed, 30 in stock, and no mold has a cavity for it."
  )
  tab.click("Press")
  expect tab.texts(css(".run h2")) == ["Duck body", "Clockwork"]
    and tab.texts(css(".count")) == ["0"]
}

fn queued(tab: BrowserTab, card: Int) -> List<Text> {
  tab.texts(css(".mold-card:nth-child({card}) .queued small"))
}

// Clockwork is the third mold, Running gear the eighth and Mouse the ninth.
test "each mold shows the presses that the possible orders queue on it" {
  tab = open_tab("/molds")
  expect queued(tab, 3) == ["638 presses queued"]
  expect queued(tab, 8) == ["150 presses queued", "Past its life at Science Museum"]
  expect queued(tab, 9).is_empty() and tab.count(css(".mold-card:last-child .life-planned")) == 0
  expect tab.attribute(css(".mold-card:nth-child(3) .life-planned"), "style") == "width: 0.6%;"
  expect tab.texts(css(".overrun .life-words")) == ["90 of 20,000 presses left"]

  tab.click("Repair Mouse cavity 4, Mouse tail")
  expect queued(tab, 3) == ["753 presses queued"]
  expect queued(tab, 8) == ["270 presses queued", "Past its life at Science Museum"]
}

test "a mold is past its life at the first order that runs it and leaves it so" {
  wanted = numbered([(9, 60), (9, 40), (9, 1), (9, 5)])
  book = fixtures.studio([mold(1, "a", presses_done: 900)], [toy(9, "a")], wanted)
  expect queued(open_studio("/molds", book), 1) == ["106 presses queued", "Past its life at Three"]
}

test "a mold that's past its life already names no order that's impossible or doesn't run it" {
  all_molds = [mold(1, "a", presses_done: 2000), mold(2, "b")]
  all_toys = [toy(7, "b"), toy(8, "ac"), toy(9, "a")]
  tab = open_studio("/molds", fixtures.studio(all_molds, all_toys, numbered([
    (7, 5), (8, 5), (9, 1),
  ])))
  expect queued(tab, 1) == ["1 press queued", "Past its life at Three"]
}

// Saves the form, and insists on it if the form asks.
fn save_anyway(tab: BrowserTab) {
  tab.click("Save")
  if tab.is_visible("Keep mine") { tab.click("Keep mine") }
  if tab.is_visible("Save") { tab.click("Save") }
}

fn saved_cavities(tab: BrowserTab, id: Int) -> List<Cavity> {
  stored_book(tab).molds[MoldId(id)].cavities
}

test "adding a cavity keeps the plug and the note that another tab made meanwhile" {
  (tab, other) = (open_tab("/molds"), open_tab("/molds"))
  tab.click("Edit Racer body")
  tab.click("Add another like cavity 1")
  other.click("Plug Racer body cavity 2, Racer body")
  other.click("Repairs")
  other.type("Damage to Racer body cavity 2", "Cracked")
  other.press("enter")
  save_anyway(tab)
  expect saved_cavities(tab, 27).map(cavity => cavity.condition)
    == [:working, :plugged("Cracked"), :working]
}

// Two tabs, of which the first has the form of a studio's only mold open.
fn edit_beside_other(layout: Str) -> (BrowserTab, BrowserTab) {
  tab = open_studio("/molds", fixtures.studio([mold(1, layout)], [], []))
  tab.click("Edit Mold 1")
  (tab, open_tab("/molds"))
}

test "a cavity whose number changes is saved as another tab left it" {
  (tab, other) = edit_beside_other("aBc")
  tab.click("Remove cavity 1")
  other.click("Repair Mold 1 cavity 2, b")
  other.click("Plug Mold 1 cavity 3, c")
  save_anyway(tab)
  expect stored_book(tab).molds[MoldId(1)].has_same_cavities(mold(1, "bC"))
}

const both_changed = "This mold's cavities were changed elsewhere too, so nothing was saved. They're shown as they now are."

test "if both tabs change which cavities a mold has, the form starts again from those saved" {
  (tab, other) = edit_beside_other("aBc")
  tab.type("Name", "Renamed")
  tab.click("Remove cavity 1")
  other.click("Edit Mold 1")
  other.click("Remove cavity 3")
  other.click("Save")

  tab.click("Save")
  expect tab.is_visible(both_changed) and stored_book(tab).molds[MoldId(1)].name == "Mold 1"
  expect saved_cavities(tab, 1) == mold(1, "aB").cavities
  expect tab.texts(css(".cavities .name, .cavities .badge")) == ["a", "b", "Plugged"]
  expect tab.value("Name") == "Renamed"
  tab.click("Save")
  expect tab.is_visible("Edit Renamed") and saved_cavities(tab, 1) == mold(1, "aB").cavities
}

test "a form goes by changes to the cavities that its tab didn't hear of" {
  (layout, expected) = each(("abC", "bC"), ("aB", "aB"))
  tab = open_studio("/molds", fixtures.studio([mold(1, "aBc")], [], []))
  tab.click("Edit Mold 1")
  tab.click("Remove cavity 1")
  save_elsewhere(tab, fixtures.studio([mold(1, layout)], [], []), false)
  tab.click("Save")
  expect tab.is_visible(both_changed) == (layout == expected)
  expect saved_cavities(tab, 1) == mold(1, expected).cavities
}

test "a double click on Save doesn't get past the refusal of two tabs' cavities unread" {
  (tab, other) = edit_beside_other("aBc")
  tab.click("Remove cavity 1")
  other.click("Edit Mold 1")
  other.click("Remove cavity 3")
  other.click("Save")
  tab.double_click("Save")
  expect tab.is_visible(both_changed)
}

test "a cavity that another tab has replaced isn't taken for the same one, repaired" {
  (tab, other) = edit_beside_other("Aa")
  other.click("Edit Mold 1")
  for each_tab in [tab, other] { each_tab.click("Remove cavity 1") }
  add_cavity(other)
  other.click("Save")
  tab.click("Save")
  expect tab.is_visible(both_changed) and saved_cavities(tab, 1) == mold(1, "aa").cavities
}

fn add_cavity(tab: BrowserTab) {
  tab.type("Add a cavity", "a")
  tab.press("enter")
}

// The model gives each cavity a tag of its own. They all make one part, so a form that goes by
// their parts or their numbers will mix them up.
test "whatever two tabs do to a mold, each cavity that's kept is saved as it then is" {
  set_time_limit(120s)
  var rng = random.new(each(0..24))
  (tab, other) = edit_beside_other("aAaA")
  var saved: List<Int> = [0, 1, 2, 3], began = copy saved, in_form = copy saved
  for tag in 4..8 {
    wait(1s)
    before = saved_cavities(tab, 1)
    match rng.below(7) {
      0 | 1 if in_form.size > 1 => {
        at = rng.below(in_form.size)
        tab.click("Remove cavity {at + 1}")
        _ = in_form.remove(at)
      }
      2 => {
        add_cavity(tab)
        in_form.push(tag)
      }
      3 => {
        at = rng.below(saved.size)
        other.click("Edit Mold 1")
        other.click("Remove cavity {at + 1}")
        add_cavity(other)
        other.click("Save")
        if saved_cavities(tab, 1) != before { saved = saved[..at] + saved[at + 1..] + [tag] }
      }
      else => {
        at = rng.below(saved.size)
        verb = if before[at].is_plugged() { "Repair" } else { "Plug" }
        other.click("{verb} Mold 1 cavity {at + 1}, a")
      }
    }

    // A form that has the cavities which it began with follows the other tab.
    if in_form == began { (began, in_form) = (copy saved, copy saved) }
  }

  before = saved_cavities(tab, 1)
  save_anyway(tab)
  expect saved_cavities(tab, 1)
    == if began != saved {
      before
    } else {
      in_form.map(tag => if saved.find(tag) is some(at) {
        before[at]
      } else {
        mold(1, "a").cavities[0]
      })
    }
}
