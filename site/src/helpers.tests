// What the tests of the page share. The tests of the rules have theirs in rules/fixtures.tests.
import json
import test_tabs { BrowserTab, css, open_tab, wait }
import ./rules/register { Register }
import ./sample
import ./workspace { Saved }

// The sample's orders.
pub const harbor = "Harbor Toy Shop"
pub const museum = "Science Museum"
pub const pip = "Pip and Penny"

// Opens the page in a browser that has this register saved.
pub fn open_studio(address: Str, register: Register) -> BrowserTab {
  tab = open_tab("/nowhere")
  save_elsewhere(tab, register, true)
  tab.visit(address)
  tab
}

// Saves a register as another tab would. A tab that's frozen, or behind the Back button, doesn't
// hear it.
pub fn save_elsewhere(tab: BrowserTab, register: Register, is_heard: Bool) {
  text = json.encode(Saved { book: register, is_sample: false })
  tab.store(:unsent, "register", text, is_heard: is_heard)
}

pub fn stored_book(tab: BrowserTab) -> Register {
  text = tab.stored(:unsent, "register") else return sample.studio
  (json.try_decode<Saved>(text) else panic("the page saved what it can't read")).book
}

pub fn download_backup(tab: BrowserTab) -> Text {
  tab.click("Backups")
  tab.click("Download a backup")
  tab.click("Close")
  (tab.downloads().last() else panic("nothing was downloaded")).text()
}

// Stops at the question, or at the refusal.
pub fn choose_backup(tab: BrowserTab, text: Str) {
  tab.add_file("chosen.json", "application/json", text.bytes)
  tab.click("Backups")
  tab.type(css("input[type=file]"), "chosen.json")
}

pub fn open_backup(tab: BrowserTab, text: Str) {
  choose_backup(tab, text)
  tab.click("Replace")
}

pub const ways_to_replace = ["Start empty", "Load the sample", "Open a backup"]

// The backup that it opens is of the tab's own register.
pub fn replace_by(tab: BrowserTab, button: Str) {
  if button == "Open a backup" { return open_backup(tab, download_backup(tab)) }

  tab.click("Backups")
  tab.click(button)
  tab.click("Replace")
}

// These three read the cards on Orders.
pub fn listed(tab: BrowserTab) -> List<Text> { tab.texts(css(".order-card h2")) }

pub fn summaries(tab: BrowserTab) -> List<Text> { tab.texts(css(".order-card hgroup p")) }

pub fn statuses(tab: BrowserTab) -> List<Text> { tab.texts(css(".order-card .badge")) }

// The wait keeps a click where another card's button has just been from counting as a double one.
pub fn click_move(tab: BrowserTab, place: Int, button: Str) {
  wait(1s)
  tab.click(css(".order-card:nth-child({place}) button", text: button))
}

// The presses that each mold has done.
pub fn stored_wear(tab: BrowserTab) -> List<Int> {
  stored_book(tab).molds.map((_, each) => each.presses_done)
}
