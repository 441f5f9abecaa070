import test_tabs { css, open_tab, wait }

with test_tabs

const first_shell = "Duck body cavity 1, Duck shell"

test "the README's example runs as it's shown, from opening an order to shipping it" {
  tab = open_tab("/")
  tab.click("Orders")
  tab.click("Harbor Toy Shop")
  totals = tab.texts(css(".totals dd"))
  expect totals[..2] == ["925", "in 3 runs"] and totals[4] == "795"
  expect tab.texts(css(".press-count"))[0] == "380 presses"
  expect tab.is_visible("Repairs that would help this order")
  expect tab.texts(css(".repairs h3, .gain strong"))
    == ["Duck body cavity 3 Duck shell", "Saves 91 presses"]

  tab.click("Mark Duck body cavity 3 repaired")
  expect tab.texts(css(".press-count"))[0] == "289 presses"
  expect tab.texts(css(".totals dd"))[0] == "834"
  tab.click("Mold and ship")
  expect tab.is_visible(
    "This records 834 presses on the molds, builds 600 toys and leaves 447 surplus parts in stock."
  )
  tab.click("Ship")
  expect tab.has_text(css(".shipments"), "600 toys, 834 presses")

  for _ in 0..2 { tab.press("ctrl+z") }
  expect tab.is_visible("925 presses in 3 runs") and tab.is_disabled("Undo last change")
}

test "each mold shows its working cavities and the life that it has left" {
  tab = open_tab("/molds")
  expect tab.texts(css(".mold-card hgroup p"))[..2]
    == ["7 of 8 cavities working", "6 of 6 cavities working"]
  expect tab.texts(css(".life-words"))[0] == "31,760 of 50,000 presses left"
}

test "a plugged cavity is still plugged after a reload" {
  tab = open_tab("/molds")
  tab.click("Plug {first_shell}")
  tab.reload()
  expect tab.is_visible("6 of 8 cavities working") and tab.is_visible("Repair {first_shell}")
  tab.click("Repair {first_shell}")
  expect tab.is_visible("Plug {first_shell}")
}

test "the toast undoes only the latest change, and Redo brings it back" {
  tab = open_tab("/molds")
  tab.click("Plug {first_shell}")
  tab.click("Repair Mouse cavity 4, Mouse tail")
  tab.click("Undo")
  expect tab.is_visible("Repair Mouse cavity 4, Mouse tail")
    and tab.is_visible("Repair {first_shell}")
  expect not tab.is_visible("Undo")
  tab.click("Redo")
  expect tab.is_visible("Plug Mouse cavity 4, Mouse tail")
}

test "two tabs keep each other's changes, and neither can undo the other's" {
  (one, two) = (open_tab("/molds"), open_tab("/molds"))
  one.click("Plug {first_shell}")
  expect not one.is_disabled("Undo last change")
  two.click("Repair Mouse cavity 4, Mouse tail")
  wait(1s)
  for tab in [one, two] {
    expect tab.is_visible("Repair {first_shell}")
      and tab.is_visible("Plug Mouse cavity 4, Mouse tail")
  }

  expect one.is_disabled("Undo last change") and not one.is_visible("Undo")
}

test "an unknown address has a way back" {
  expect open_tab("/nowhere").is_visible("Go to the press")
}

test "the keyboard undoes, redoes and finds an order" {
  tab = open_tab("/molds")
  tab.click("Plug {first_shell}")
  tab.press("ctrl+z")
  expect tab.is_visible("Plug {first_shell}")
  tab.press("ctrl+shift+z")
  expect tab.is_visible("Repair {first_shell}")

  tab.press("ctrl+k")
  tab.type(css("dialog input"), "museum")
  tab.press("enter")
  expect tab.address() == "/orders/42"
}

test "every screen fits a phone" {
  set_time_limit(120s)
  tab = open_tab("/")
  tab.resize(360, 740)
  for address in ["/", "/orders", "/orders/43", "/repairs", "/molds", "/toys", "/stock"] {
    tab.visit(address)
    expect not tab.overflows_horizontally(css("html"))
  }
}

test "clicking and typing at random never breaks the page" {
  set_time_limit(120s)
  tab = open_tab(each("/", "/orders/43", "/molds"))
  tab.run_random_steps(60)

  // A crash of the browser can take what's saved here.
  expect tab.stored_keys(:local).is_empty()
}

test "a double click on a plugged cavity doesn't leave it plugged without its note" {
  tab = open_tab("/molds")
  tab.double_click("Repair Duck body cavity 3, Duck shell")
  expect tab.is_visible("Plug Duck body cavity 3, Duck shell")
  tab.click("Undo last change")
  tab.click("Repairs")
  expect tab.value("Damage to Duck body cavity 3") == "Cracked core pin"
}

test "a double click saves just what a single click does" {
  set_time_limit(120s)
  (address, control) = each(
    ("/molds", "Plug {first_shell}"),
    ("/molds", "Repair Mouse cavity 4, Mouse tail"),
    ("/", "Plug {first_shell}"),
    ("/", "Remove run 1"),
    ("/orders/41", "Repair Duck body cavity 3, Duck shell"),
    ("/repairs", "Mark Duck body cavity 3 repaired"),
    ("/repairs", "Mark all of Robot limbs repaired"),
  )

  (once, twice) = (open_tab(address), open_tab(address, browser: "laptop"))
  once.click(control)
  twice.double_click(control)
  expect not once.stored_keys(:unsent).is_empty()
  for key in ["register", "bench"] {
    expect twice.stored(:unsent, key) == once.stored(:unsent, key)
  }
}

test "no form is saved while its picker holds a name, and each is once that's cleared" {
  (address, opener, picker) =
    each(("/molds", "Edit Mouse", "Add a cavity"), ("/toys", "Edit Rocket Racer", "Add a part"))
  tab = open_tab(address)
  tab.click(opener)
  tab.type(picker, each("Wheel", "whe", "A new part"))
  tab.type("Name", "Renamed")
  tab.click("Save")
  expect tab.has_text(css("body"), "hasn't been added") and tab.is_disabled("Undo last change")

  tab.type(picker, " ")
  tab.focus("Name")
  tab.click("Save")
  expect tab.count(css("dialog")) == 0 and tab.is_visible("Edit Renamed")
}

test "a name that only has more spaces than another is taken" {
  (address, opener, name, picker) = each(
    ("/stock", "New part", "drive  GEAR", ""),
    ("/molds", "New mold", "Duck  body", "Add a cavity"),
    ("/toys", "New toy", "Rocket  Racer", "Add a part"),
  )
  tab = open_tab(address)
  tab.click(opener)
  tab.type("Name", name)
  if not picker.is_empty() {
    tab.type(picker, "Wheel")
    tab.press("enter")
  }

  tab.click("Save")
  expect tab.has_text(css("dialog"), "is already taken.") and tab.is_disabled("Undo last change")
}
