// The text of a saved register that couldn't be read. It may be the clerk's only copy, so it's kept
// until they discard it.
import page { StorageArea }
import storage
import ./studio

// Before a slot saves over text that it can't read, it copies that to "register.unread", or else to
// "register.unread.2" and so on. Earlier versions of the page saved in :local, so that comes last.
const areas: List<StorageArea> = [:unsent, :local]
const copy_prefix = "register.unread"

pub var text: Text? = none

live other_tabs = storage.watch("register", on.outside_change: look_again())

// A tab that was frozen may save over such text without having heard of it.
task look_after_changes {
  restart on studio.book, studio.is_sample

  look_again()
}

fn look_again() {
  // A slot doesn't copy the same text twice, so one that came again wouldn't count as the latest.
  if in_place(:unsent) is some(current) and last_copy(:unsent) != current {
    _ = Storage.set(:unsent, copy_key((copy_numbers(:unsent).max() else 0) + 1), current)
  }

  @text = areas.filter_map(area => in_place(area) else last_copy(area)).first()
}

// The earlier texts go too. It does nothing if another has taken the place of the one that was
// `shown`.
pub fn discard(shown: Str) {
  look_again()
  if @text != shown { return }

  for area in areas {
    if in_place(area) is not none { _ = Storage.set(area, "register", none) }
    for number in copy_numbers(area) { _ = Storage.set(area, copy_key(number), none) }
  }

  look_again()
}

// Unreadable text that hasn't been saved over yet.
fn in_place(area: StorageArea) -> Text? {
  saved = try Storage.get(area, "register")
  if studio.can_read(saved) { none } else { saved }
}

fn last_copy(area: StorageArea) -> Text? {
  Storage.get(area, copy_key(try copy_numbers(area).max()))
}

fn copy_numbers(area: StorageArea) -> List<Int> {
  Storage.keys(area).filter_map(key => {
    if key == copy_prefix { 1 } else { (try key.strip_prefix("{copy_prefix}.")).to_int() }
  })
}

fn copy_key(number: Int) -> Text {
  if number == 1 { copy_prefix } else { "{copy_prefix}.{number}" }
}
