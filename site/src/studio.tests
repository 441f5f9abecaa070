import random
import test_tabs { BrowserTab, css, open_blank_tab, open_tab, role, wait }
import ./helpers { download_backup, open_backup, open_studio, replace_by, stored_book }
import ./rules/fixtures
import ./rules/molds { MoldId }
import ./rules/parts { Part, PartId }

with test_tabs

// A browser that's killed can lose its last minute of writes, except in the area :unsent.
fn crash(tab: BrowserTab) {
  for key in tab.stored_keys(:local) { tab.store(:local, key, none, is_heard: false) }
  tab.reload()
}

test "a shipment outlasts a crash of the browser" {
  tab = open_tab("/orders/41")
  tab.click("Mold and ship")
  tab.click("Ship")
  crash(tab)
  expect tab.texts(css(".order-card h2")) == ["Science Museum", "Pip and Penny"]
}

test "every screen looks the same after a crash, whatever was done before it" {
  set_time_limit(120s)
  tab = open_tab("/")
  for step in each(
    [
      ["Marching Robot", "Remove run 1", "Count the stock too"].list(),
      ["Record these runs", "Record", "Plug Duck body cavity 1, Duck shell"],
      ["Start your own", "Replace"],
      ["keep this one", "Plug Duck body cavity 1, Duck shell", "Undo last change"],
    ].list()
  ) {
    tab.click(step)
  }

  before = screens(tab)
  crash(tab)
  expect screens(tab) == before
}

fn screens(tab: BrowserTab) -> List<Text> {
  ["/", "/molds", "/toys"].map(address => {
    tab.visit(address)
    tab.screen()
  })
}

test "what an earlier version of the page saved is carried on" {
  small = fixtures.studio([fixtures.mold(1, "aab")], [fixtures.toy(2, "ab")], [])
  tab = open_blank_tab()
  tab.store(:local, "register", json.encode(Saved { book: small, is_sample: false }))
  tab.store(:local, "bench", `{"setups":[[2,[{"id":0,"mold":1,"color":"red","presses":7}]]]}`)
  tab.visit("/")
  expect tab.texts(css(".count")) == ["7"]

  tab.click("Plug Mold 1 cavity 1, a")
  tab.click("Count the stock too")
  crash(tab)
  expect tab.texts(css(".count")) == ["7"] and tab.is_visible("Repair Mold 1 cavity 1, a")
}

// Another tab records one more part in the sample.
fn add_part_elsewhere(tab: BrowserTab, name: Str, is_heard: Bool) {
  var other = stored_book(tab)
  other.save_part(Part { id: PartId(other.next_id), name, shape: :gear })
  text = json.encode(Saved { book: other, is_sample: true })
  tab.store(:unsent, "register", text, is_heard: is_heard)
}

test "Undo doesn't erase what another tab saved while this one was asleep" {
  tab = open_tab("/molds")
  tab.click("Plug Racer body cavity 1, Racer body")
  add_part_elsewhere(tab, "Hat", false)
  tab.click("Undo last change")
  expect stored_book(tab).part_named("Hat") is not none
}

type Turn = plug | undo | redo | undo_by_toast | other_tab | other_tab_unheard

test "no mix of changes, Undo and Redo erases another tab's work" {
  set_time_limit(120s)
  var rng = random.new(each(0..8)), added = List<Text>()
  tab = open_tab("/molds")
  for at in 0..40 {
    turn = Turn.all[rng.below(Turn.all.size)]
    match turn {
      :plug => tab.click(css(".mold-card:first-child .pair:first-child .cavity:first-child"))
      :undo => tab.press("ctrl+z")
      :redo => tab.press("ctrl+shift+z")
      :undo_by_toast => if tab.is_visible("Undo") { tab.click("Undo") }
      :other_tab | :other_tab_unheard => {
        added.push("Part {at}")
        add_part_elsewhere(tab, "Part {at}", turn == :other_tab)
      }
    }

    stored = stored_book(tab)
    expect added.all(name => stored.part_named(name) is not none)
  }
}

fn stored_bench(tab: BrowserTab) -> Bench {
  text = tab.stored(:unsent, "bench") else return Bench {}
  json.try_decode<Bench>(text) else panic("the page saved what it can't read")
}

// All that Undo and Redo may change.
fn stored_work(tab: BrowserTab) -> Text {
  json.encode(stored_book(tab)) + json.encode(stored_bench(tab).setups)
}

type Move = plug | add_run | remove_run | recolor | retype | slide | set_up

// Each call needs a higher `number`, so that it changes something. Returns the step's message.
fn make_move(tab: BrowserTab, move: Move, number: Int) -> Text {
  match if tab.count(css(".run")) == 0 { Move.add_run } else { move } {
    :plug => {
      cavity = css(".run:first-child .pair:first-child .cavity:first-child")
      name = tab.name_of(cavity).cut(',').0.replace("Plug ", "Plugged ")
      tab.click(cavity)
      return name.replace("Repair ", "Repaired ") + "."
    }
    :add_run => {
      tab.click("Add a run")
      tab.click(role(:menuitem, "Mouse"))
    }
    :remove_run => tab.click("Remove run 1")
    :recolor => tab.type(
      "Color of run 1",
      if tab.value("Color of run 1") == "blue" { "Pink" } else { "Blue" },
    )
    :retype => {
      tab.type("Presses in run 1", "{900 + number}")
      tab.press("enter")
      tab.focus("Slider for run 1")
    }
    :slide => tab.type("Slider for run 1", "{900 + number}")
    :set_up => {
      tab.type("Toys wanted", "{12 * (number + 1)}")
      tab.click("Set up the runs")
    }
  }

  "Changed the runs for {tab.texts(css(".toy-chooser [aria-pressed=true]"))[0]}."
}

test "Undo and Redo go through every kind of step in turn, and name each" {
  set_time_limit(120s)
  tab = open_tab("/")
  var rng = random.new(each(0..3)), done = 0
  var versions = List.filled(1, stored_work(tab)), messages = List<Text>()
  for number in 0..50 {
    wait(6s / (1 + rng.below(2)))
    match rng.below(10) {
      0..=3 => {
        messages.truncate(done)
        versions.truncate(done + 1)
        messages.push(make_move(tab, Move.all[rng.below(Move.all.size)], number))
        versions.push(stored_work(tab))
        done += 1
      }
      4..=6 => if done > 0 {
        choices = (stored_bench(tab).toy, stored_bench(tab).counts_stock)
        done -= 1
        if tab.is_visible("Undo") {
          expect tab.is_visible(messages[done])
          tab.click("Undo")
        } else {
          tab.press("ctrl+z")
        }

        expect tab.is_visible("Undid: {messages[done]}")
        expect (stored_bench(tab).toy, stored_bench(tab).counts_stock) == choices
      }
      7 => if done < messages.size {
        tab.press("ctrl+shift+z")
        expect tab.is_visible("Redid: {messages[done]}")
        done += 1
      }
      8 => tab.click(["Waddling Duck", "Rocket Racer"][rng.below(2)])
      else => tab.click("Count the stock too")
    }

    expect stored_work(tab) == versions[done]
    expect tab.is_enabled("Undo last change") == (done > 0)
    expect tab.is_enabled("Redo") == (done < messages.size)
  }
}

test "Undo goes back 100 steps, and no further" {
  set_time_limit(120s)
  tab = open_studio("/molds", fixtures.studio(fixtures.new_molds(["ab"]), [], []))
  tab.click("Plug Mold 1 cavity 1, a")
  for _ in 0..50 {
    tab.click("Plug Mold 1 cavity 2, b")
    tab.click("Repair Mold 1 cavity 2, b")
  }

  for _ in 0..99 { tab.press("ctrl+z") }
  expect tab.is_enabled("Undo last change")
  tab.press("ctrl+z")
  expect tab.is_disabled("Undo last change")
  expect tab.is_visible("Repair Mold 1 cavity 1, a") and tab.is_visible("Plug Mold 1 cavity 2, b")
}

// Another tab gives the mouse one run, of this many presses.
fn set_run_elsewhere(tab: BrowserTab, presses: Int, is_heard: Bool) {
  var other = stored_bench(tab)
  other.setups[ToyId(34)] = [Setup { id: 0, mold: MoldId(29), color: :gray, presses }]
  tab.store(:unsent, "bench", json.encode(other), is_heard: is_heard)
}

test "no mix of steps at the press erases another tab's runs or records" {
  set_time_limit(120s)
  var rng = random.new(each(0..3)), added = List<Text>(), presses: Int? = none
  tab = open_tab("/")
  for number in 0..40 {
    wait(1s)
    match rng.below(10) {
      0..=2 => _ = make_move(tab, Move.all[rng.below(Move.all.size)], number)
      3..=5 => tab.press("ctrl+z")
      6 => tab.press("ctrl+shift+z")
      7 => tab.click("Count the stock too")
      8 => {
        presses = number
        set_run_elsewhere(tab, number, rng.below(2) == 0)
      }
      else => {
        added.push("Part {number}")
        add_part_elsewhere(tab, "Part {number}", rng.below(2) == 0)
      }
    }

    stored = stored_book(tab)
    expect added.all(name => stored.part_named(name) is not none)
    expect stored_bench(tab).setups.get(ToyId(34)).map(setups => Int(setups[0].presses)) == presses
  }
}

test "a step that follows another tab's unheard save can still be undone" {
  tab = open_tab("/")
  if each(true, false) {
    set_run_elsewhere(tab, 5, false)
  } else {
    add_part_elsewhere(tab, "Hat", false)
  }

  before = stored_work(tab)
  _ = make_move(tab, each(Move.plug, Move.remove_run), 0)
  tab.press("ctrl+z")
  expect stored_work(tab) == before and tab.is_disabled("Undo last change")
}

test "a part that's undone isn't mistaken for the next one that's added" {
  tab = open_tab("/molds")
  tab.click("New mold")
  tab.type("Add a cavity", "Frgo leg")
  tab.press("enter")
  tab.click("Undo")
  tab.type("Add a cavity", "Frog head")
  tab.press("enter")
  expect tab.texts(css(".cavities .name")) == ["Removed part", "Frog head"]
}

test "a new toy doesn't get the runs of one that was undone" {
  tab = open_tab("/")
  add_toy(tab, "Spinner", "wheel")
  tab.type("Slider for run 1", "10")
  for _ in 0..2 { tab.click("Undo last change") }
  add_toy(tab, "Blinker", "eye")
  expect tab.texts(css(".run h2")) == ["Eyes and gears"] and tab.texts(css(".count")) == ["600"]
}

// Leaves the tab at the press, with the new toy chosen.
fn add_toy(tab: BrowserTab, name: Str, part: Str) {
  tab.click("Toys")
  tab.click("New toy")
  tab.type("Name", name)
  tab.type("Add a part", part)
  tab.press("enter")
  tab.click("Save")
  tab.click("Press")
  tab.click(name)
}

// The runs at the press, open forms and addresses all hold ids, and outlive an Undo.
test "an id never comes to mean another record, whatever is undone and redone" {
  set_time_limit(120s)
  var rng = random.new(each(0..4)), names = Map<Int, Text>()
  tab = open_tab("/molds")
  for at in 0..20 {
    match rng.below(6) {
      0 => add_with_new_part(tab, "Molds", "New mold", "Add a cavity", at)
      1 => add_with_new_part(tab, "Toys", "New toy", "Add a part", at)
      2 => tab.press("ctrl+shift+z")
      else => tab.press("ctrl+z")
    }

    stored = stored_book(tab)
    records = stored.parts.map((id, part) => (Int(id), "part {part.name}"))
      + stored.molds.map((id, mold) => (Int(id), "mold {mold.name}"))
      + stored.toys.map((id, toy) => (Int(id), "toy {toy.name}"))
    for (id, name) in records {
      if not names.has(id) { names[id] = name }
      expect names[id] == name
    }
  }
}

fn add_with_new_part(tab: BrowserTab, screen: Str, button: Str, picker: Str, number: Int) {
  tab.click(screen)
  tab.click(button)
  tab.type("Name", "Record {number}")
  tab.type(picker, "Part {number}.")
  tab.press("enter")
  tab.click("Save")
}

fn ship_first(tab: BrowserTab, name: Str) {
  tab.click("Orders")
  tab.click(name)
  tab.click("Mold and ship")
  tab.click("Ship")
  wait(1s)
}

fn save_unchanged(tab: BrowserTab, screen: Str, name: Str) {
  tab.click(role(:link, screen))
  tab.click("Edit {name}")
  tab.click("Save")
}

test "saving a part unchanged isn't a step, though a shipment has used up one of its colors" {
  set_time_limit(120s)
  tab = open_tab("/orders")
  for name in ["Harbor Toy Shop", "Science Museum"] { ship_first(tab, name) }
  tab.press("ctrl+z")
  for name in ["Duck shell", "Duck beak", "Winding key"] { save_unchanged(tab, "Stock", name) }
  expect tab.is_enabled("Redo")
  tab.click("Redo")
  expect tab.is_visible("Redid: Shipped Science Museum.")
}

test "starting empty twice is one step" {
  tab = open_tab("/molds")
  for _ in 0..2 { replace_by(tab, "Start empty") }
  tab.press("ctrl+z")
  expect tab.count(css(".mold-card")) == 9 and tab.is_disabled("Undo last change")
}

type Idle = part | mold | toy | order | own_backup | older_backup | same_runs

// Does something that leaves the register and the runs as the clerk sees them. The `older` backup
// has the same records, and was made before some changes that have been taken back.
fn do_nothing(tab: BrowserTab, idle: Idle, older: Str) {
  match idle {
    :part => save_unchanged(tab, "Stock", "Duck beak")
    :mold => save_unchanged(tab, "Molds", "Duck body")
    :toy => save_unchanged(tab, "Toys", "Waddling Duck")
    :order => {
      tab.click("Orders")
      tab.click("Pip and Penny")
      tab.click("Edit")
      tab.click("Save")
    }
    :own_backup => open_backup(tab, download_backup(tab))
    :older_backup => open_backup(tab, older)
    :same_runs => {
      tab.click("Press")
      tab.click("Marching Robot")
      tab.click("Waddling Duck")
      tab.click("Set up the runs")
    }
  }
}

test "whatever changes nothing leaves Undo and Redo as they were, in this tab and in another" {
  set_time_limit(120s)
  tab = open_tab("/molds")
  tab.click("keep this one")

  // The duck's first runs are then just those that would be set up for it.
  tab.click("Repair Duck body cavity 3, Duck shell")
  tab.click("Repair Clockwork cavity 5, Drive gear")
  ship_first(tab, "Harbor Toy Shop")
  older = download_backup(tab)

  // These leave their mark in what's saved, but not in anything that the clerk sees.
  tab.click("Molds")
  for change in ["Add another like cavity 1", "Remove cavity 3"] {
    tab.click("Edit Racer body")
    tab.click(change)
    tab.click("Save")
  }

  tab.click("Press")
  for presses in ["10", "300"] { tab.type("Slider for run 1", presses) }

  tab.click("Plug Duck body cavity 1, Duck shell")
  tab.press("ctrl+z")
  before = stored_work(tab)
  do_nothing(if each(true, false) { tab } else { open_tab("/") }, each(Idle.all), older)
  wait(1s)
  expect stored_work(tab) == before and tab.is_enabled("Redo")
  tab.click("Undo last change")
  expect tab.is_visible("Undid: Changed the runs for Waddling Duck.")
  for _ in 0..2 { tab.click("Redo") }
  expect tab.is_visible("Redid: Plugged Duck body cavity 1.")
}

test "replacing the register is a step if it changes only the notice, the runs or a sequence" {
  tab = open_tab("/")
  match each(0..3) {
    0 => tab.click("keep this one")
    1 => tab.click("Remove run 1")
    else => {
      tab.click("Orders")
      tab.click(css(".order-card:last-child button", text: "Move earlier"))
    }
  }

  before = stored_work(tab)
  replace_by(tab, "Load the sample")
  tab.press("ctrl+z")
  expect tab.is_visible("Undid: Replaced the register.") and stored_work(tab) == before
}
