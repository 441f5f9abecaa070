import json
import test_tabs { BrowserTab, css, open_tab, wait }
import ../helpers { open_studio, stored_book }
import ../rules/register { Register }
import ../sample

with test_tabs

fn row_of(tab: BrowserTab, name: Str) -> List<Text> {
  cells = tab.texts(css("tbody td")).chunks(6).list()
  copy (cells.first_where(row => row[0] == name) else return [])[1..5]
}

test "a part shows its stock, its molds and its working cavities" {
  tab = open_tab("/stock")
  expect row_of(tab, "Drive gear") == ["250 white", "250", "Clockwork, Eyes and gears", "7"]
  expect row_of(tab, "Mouse tail") == ["180 pink", "180", "Mouse", "None"]
  expect row_of(tab, "Winding key")[1] == "115"
}

test "counting more stock makes an order possible" {
  tab = open_tab("/stock")
  tab.click("Edit Mouse tail")
  expect tab.value("Pink") == "180"
  tab.type("Pink", "300")
  tab.click("Save")
  tab.click("Orders")
  expect not tab.texts(css(".badge")).has("Impossible") and tab.count(css(".badge")) == 3
}

test "a part is added, and a mistake keeps what was typed" {
  tab = open_tab("/stock")
  tab.click("New part")
  tab.type("Green", "12")
  tab.type("Name", "  ")
  tab.click("Save")
  expect tab.is_visible("Enter a name of up to 60 characters.")
  tab.type("Name", "WHEEL")
  tab.click("Save")
  expect tab.is_visible("The name “WHEEL” is already taken.")
  tab.type("Name", " Frog leg ")
  tab.type("Red", "-1")
  tab.click("Save")
  expect tab.is_disabled("Undo last change")
  tab.type("Red", "")
  tab.click("Save")
  expect row_of(tab, "Frog leg") == ["12 green", "12", "", "None"]

  tab.click("Edit Frog leg")
  tab.click("Remove")
  expect row_of(tab, "Frog leg").is_empty()
}

test "a part that a mold makes can't be removed, and Cancel changes nothing" {
  tab = open_tab("/stock")
  tab.click("Edit Wheel")
  tab.type("Black", "1")
  tab.click("Remove")
  expect tab.is_visible("That can't be removed while “Running gear” uses it.")
  tab.click("Cancel")
  expect row_of(tab, "Wheel")[0] == "120 black"
}

test "two tabs can count different colors of one part at once" {
  (one, two) = (open_tab("/stock"), open_tab("/stock"))
  for tab in [one, two] { tab.click("Edit Winding key") }
  one.type("Red", "1")
  two.type("White", "10")
  for tab in [one, two] { tab.click("Save") }

  // The second form stops once, to show the first one's change.
  expect two.value("Red") == "1" and two.value("White") == "10"
  two.click("Save")
  expect row_of(two, "Winding key")[1] == "11"
}

test "a register that was saved with twin names opens with both, and either can be counted" {
  twin = each("Drive  gear", "drive gear ")
  book = json.decode<Register>(json.encode(sample.studio).replace("Winding key", twin))
  tab = open_studio("/stock", book)
  for id in [5, 6] {
    tab.click(css("[aria-label='Edit {book.parts[PartId(id)].name}']"))
    tab.type("Blue", "{id}")
    tab.click("Save")
    wait(1s)
  }

  saved = stored_book(tab)
  expect saved.parts == book.parts
  expect [5, 6].map(id => saved.stock.get(Item { part: PartId(id), color: :blue })) == [5, 6]
}
