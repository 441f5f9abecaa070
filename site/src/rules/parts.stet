// What the studio molds: parts, the colors that they come in, and counts of them.
import json { Json }
import unicode

pub const max_name_length = 60
pub const max_count = 999_999_999

pub type Name = Text
  where not unicode.trim(it).is_empty() and it.char_count() <= max_name_length,
    "Enter a name of up to 60 characters."

// The name as it reads on the page, with one plain space between its words.
pub fn as_read(name: Str) -> Text { unicode.words(name).join(" ") }

pub fn is_same_name(one: Str, other: Str) -> Bool {
  unicode.name_key(as_read(one)) == unicode.name_key(as_read(other))
}

// An older register may have twins, so a record can always keep exactly the name that it has.
pub fn is_taken<K: Key, R>(name: Name, id: K, records: Map<K, R>, name_of: fn(R) -> Name) -> Bool {
  if records.get(id) is some(own) and name_of(own) == name { return false }
  records.any((other, record) => other != id and is_same_name(name_of(record), name))
}

// A number of parts or presses that the register keeps.
pub type Count = Int where 0 <= it <= max_count, "Enter a whole number from 0 to 999,999,999."

// A number of parts or presses that's worked out, and so has no upper limit.
pub type Amount = Int where it >= 0

pub table Color | label: Str | hex: Literal {
  red           | "Red"      | "#e5483f"
  orange        | "Orange"   | "#f58a2b"
  yellow        | "Yellow"   | "#fbcb35"
  green         | "Green"    | "#58b558"
  teal          | "Teal"     | "#2cb5ad"
  blue          | "Blue"     | "#4a8fe7"
  purple        | "Purple"   | "#9b72d9"
  pink          | "Pink"     | "#f79ac0"
  brown         | "Brown"    | "#a5714a"
  white         | "White"    | "#f8f5ec"
  gray          | "Gray"     | "#a3abb5"
  black         | "Black"    | "#40434b"
}

// A part's shape only chooses its picture.
pub type Shape =
  | body
  | head
  | beak
  | wing
  | foot
  | leg
  | arm
  | eye
  | tail
  | wheel
  | axle
  | gear
  | key
  | plate

pub type PartId = distinct Int
pub data Part { key id: PartId, name: Name, shape: Shape }

// A part in one color. A red gear is no use to a toy that needs a white one.
pub data Item { part: PartId, color: Color }

// How many there are of each item.
pub type Tally = Map<Item, Amount>

pub fn count_in(tally: Tally, item: Item) -> Amount {
  // Most other claims count by this, and would share a mistake in it.
  claim if tally.has(item) { result == tally[item] } else { result == 0 }

  tally.get(item) else 0
}

pub Color is Json
pub Shape is Json
pub PartId is Json
pub Part is Json
pub Item is Json
