import test_tabs { BrowserTab, css, open_tab }
import ./helpers { choose_backup, download_backup, open_backup, replace_by, ways_to_replace }

with test_tabs

test "a backup carries the register to another browser" {
  tab = open_tab("/molds")
  tab.click("Plug Racer body cavity 1, Racer body")
  backup = download_backup(tab)

  other = open_tab("/molds", browser: "laptop")
  open_backup(other, backup)
  expect other.is_visible("Repair Racer body cavity 1, Racer body")
  expect not other.is_visible("Start your own") and not other.is_visible("Close")
}

test "the runs at the press start afresh with a backup, whose ids may mean other molds" {
  tab = open_tab("/")
  tab.type("Slider for run 1", "100")
  expect tab.texts(css(".count")) == ["150"]
  open_backup(tab, download_backup(tab))
  expect tab.texts(css(".count")) == ["450"]
}

test "a file that isn't a backup changes nothing" {
  tab = open_tab("/molds")
  choose_backup(tab, each("", "\{}", "[1, 2"))
  expect tab.has_text(css("dialog"), "Nothing was changed.") and tab.count(css(".mold-card")) == 9
}

const refusal = "That file isn't a backup of a register, or it's damaged. Nothing was changed."

test "a backup with a misspelled section, or with none, is refused without a question" {
  tab = open_tab("/molds")
  misspelled = download_backup(tab).replace(`"molds":`, `"mold":`)
  choose_backup(tab, each(misspelled, `{"toy_mold_register":{}}`))
  expect tab.is_visible(refusal) and not tab.is_visible("Open this backup?")
  expect tab.count(css(".mold-card")) == 9
}

// The sections are taken from what the page writes, so one that's added later is tried too. In an
// empty register, no other section gives the loss away by referring to it.
test "a backup opens only if it has every section that the page writes" {
  set_time_limit(120s)
  tab = open_tab("/molds")
  whole = json.parse(json.encode(Backup { toy_mold_register: each(sample.studio, Register()) }))
  for section in whole.at("toy_mold_register").entries() {
    if section.value.as_list() is none { continue }
    name = `"` + section.name + `":`
    written = name + section.value.json()
    for damaged in [`"other":[]`, name + "null", name + "0"] {
      choose_backup(tab, whole.json().replace(written, damaged))
      expect tab.is_visible(refusal) and not tab.is_visible("Open this backup?")
      tab.click("Close")
    }
  }

  choose_backup(tab, whole.json())
  expect tab.is_visible("Open this backup?") and not tab.is_visible(refusal)
}

test "a backup of an empty register opens" {
  empty = open_tab("/molds", browser: "laptop")
  empty.click("Start your own")
  empty.click("Replace")

  tab = open_tab("/molds")
  choose_backup(tab, download_backup(empty))
  expect tab.is_visible("Open this backup?")
  tab.click("Replace")
  expect tab.has_text(css("main"), "There are no molds yet.")
}

test "every screen of an empty register says what to do" {
  tab = open_tab("/")
  tab.click("Start your own")
  tab.click("Replace")
  for (screen, words) in [
    ("Press", "There's no toy to count yet."),
    ("Orders", "An order needs a toy."),
    ("Repairs", "No cavity is plugged"),
    ("Molds", "There are no molds yet."),
    ("Toys", "There are no toys yet."),
    ("Stock", "There are no parts yet."),
  ] {
    tab.click(screen)
    expect tab.has_text(css("main"), words)
  }

  tab.click("Undo last change")
  expect tab.is_visible("Start your own") and tab.is_visible("Edit Wheel")
}

test "a studio can be built up from nothing" {
  tab = open_tab("/molds")
  tab.click("Start your own")
  tab.click("Replace")
  tab.click("New mold")
  tab.type("Name", "Legs")
  tab.type("Add a cavity", "Frog leg")
  tab.press("enter")
  for _ in 0..2 { tab.click("Add another like cavity 1") }
  tab.click("Save")

  tab.click("Toys")
  tab.click("New toy")
  tab.type("Name", "Frog")
  tab.type("Add a part", "leg")
  tab.press("enter")
  tab.type("Count of part 1", "4")
  tab.click("Save")

  tab.click("Orders")
  tab.click("New order")
  tab.type("Name", "Pond")
  tab.type("Frog", "10")
  tab.click("Save")
  expect tab.texts(css(".color-chip")) == ["14 in red"]
  expect tab.texts(css(".equation")) == ["0 in stock + 42 made = 40 used + 2 surplus"]
}

test "the sample can be kept, and loaded again" {
  tab = open_tab("/toys")
  tab.click("keep this one")
  expect not tab.is_visible("Start your own")
  replace_by(tab, "Load the sample")
  expect tab.is_visible("Start your own")
}

test "undoing a fresh start brings back the runs at the press" {
  tab = open_tab("/")
  tab.type("Slider for run 1", "100")
  tab.click("Start your own")
  tab.click("Replace")
  tab.click("Undo last change")
  expect tab.value("Presses in run 1") == "100" and tab.texts(css(".count")) == ["150"]
}

fn press_screen(tab: BrowserTab) -> List<Text> {
  tab.texts(css(".run, .outcome, .empty, .toy-chooser [aria-pressed=true]"))
}

test "each register keeps its own runs through Undo and Redo, however it was replaced" {
  set_time_limit(120s)
  tab = open_tab("/")
  tab.click("Marching Robot")
  tab.type("Slider for run 1", "100")
  first = press_screen(tab)

  replace_by(tab, each(ways_to_replace))
  steps = if tab.is_visible("Rocket Racer") { 2 } else { 1 }
  if steps == 2 {
    tab.click("Rocket Racer")
    tab.click("Remove run 1")
  }

  second = press_screen(tab)
  expect second != first
  for _ in 0..2 {
    for _ in 0..steps { tab.press("ctrl+z") }
    expect press_screen(tab) == first
    for _ in 0..steps { tab.press("ctrl+shift+z") }
    expect press_screen(tab) == second
  }
}

test "undoing a repair leaves the runs as they are now" {
  tab = open_tab("/")
  tab.type("Slider for run 1", "100")
  tab.click("Repair Duck body cavity 3, Duck shell")
  tab.click("Undo last change")
  expect tab.value("Presses in run 1") == "100" and tab.texts(css(".count")) == ["150"]
}
