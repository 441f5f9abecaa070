import random
import test_tabs { BrowserTab, css, open_tab, wait }
import ./helpers { replace_by, ways_to_replace }

with test_tabs

test "a saved register that can't be read is reported" {
  tab = open_tab("/molds")
  tab.store(each(:unsent, :local), "register", "\{broken")
  tab.reload()
  expect tab.has_text(css("main"), "The saved register couldn't be read")
}

const download_text = "Download the unreadable register"

// What the notice's button downloads, or none if there's no notice.
fn offered_text(tab: BrowserTab) -> Text? {
  if not tab.is_visible(download_text) { return none }
  expect tab.has_text(css("main"), "The saved register couldn't be read")

  // Chromium drops downloads that come in a burst.
  wait(2s)
  earlier = tab.downloads().size
  tab.click(download_text)
  tab.downloads()[earlier].text()
}

test "an unreadable register is offered through a change and a reload, until it's discarded" {
  set_time_limit(120s)
  tab = open_tab("/molds")
  tab.store(each(:unsent, :local), "register", "\{broken")
  tab.reload()
  tab.click("Plug Duck body cavity 1, Duck shell")
  tab.reload()
  expect tab.is_visible("Repair Duck body cavity 1, Duck shell")
  expect offered_text(tab) == "\{broken"

  tab.click("Discard it")
  tab.click("Cancel")
  expect offered_text(tab) == "\{broken"

  tab.click("Discard it")
  tab.click("Discard")
  expect offered_text(tab) is none
  tab.reload()
  expect offered_text(tab) is none and tab.is_visible("Repair Duck body cavity 1, Duck shell")
}

// There are few texts, so that one comes again after another.
const unreadable_texts = ["\{broken", "", " [1,\r\n\t“é🦆” ", `{"book":{"next_id":"x"}}`]

test "the latest unreadable text is offered until it's discarded, whatever else is done" {
  set_time_limit(120s)
  var rng = random.new(each(0..4)), latest: Text? = none
  tab = open_tab("/molds")
  for _ in 0..30 {
    match rng.below(9) {
      0..=2 => {
        latest = copy unreadable_texts[rng.below(unreadable_texts.size)]
        tab.store(:unsent, "register", latest)
      }
      3..=5 => tab.click(css(".mold-card:first-child .pair:first-child .cavity:first-child"))
      6 => tab.press("ctrl+z")
      7 => tab.reload()
      else => if latest is not none {
        tab.click("Discard it")
        tab.click("Discard")
        latest = none
      }
    }

    expect offered_text(tab) == latest
  }
}

test "the notice of an unreadable register outlasts each way to replace it" {
  set_time_limit(120s)
  tab = open_tab("/molds")
  tab.store(:unsent, "register", "\{broken")
  tab.reload()
  replace_by(tab, each(ways_to_replace))
  expect offered_text(tab) == "\{broken"
  tab.reload()
  expect offered_text(tab) == "\{broken"
}

test "unreadable text that an earlier version of the page saved over is offered" {
  tab = open_tab("/molds")
  tab.store(each(:unsent, :local), "register.unread", "\{broken")
  tab.reload()
  expect offered_text(tab) == "\{broken"
}

test "a tab that slept through the damage offers the text once it has saved over it" {
  tab = open_tab("/molds")
  tab.store(:unsent, "register", "\{broken", is_heard: false)
  tab.click("Plug Duck body cavity 1, Duck shell")
  expect offered_text(tab) == "\{broken"
}

test "a yes discards only the text that was asked about, and does so in every tab" {
  (one, two) = (open_tab("/molds"), open_tab("/molds"))
  one.store(:unsent, "register", "first")
  one.click("Discard it")
  one.store(:unsent, "register", "second")
  one.click("Discard")
  two.reload()
  expect offered_text(one) == "second" and offered_text(two) == "second"

  one.click("Discard it")
  one.click("Discard")
  wait(1s)
  expect offered_text(one) is none and offered_text(two) is none
}

test "loading the sample is a step, though it looks just like the stand-in that it replaces" {
  tab = open_tab("/molds")
  tab.store(:unsent, "register", "\{broken")
  tab.reload()
  replace_by(tab, "Load the sample")
  expect tab.is_visible("Replaced the register.") and tab.is_enabled("Undo last change")
}
