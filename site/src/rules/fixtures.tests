// Short ways to write molds and counts in the tests of the rules.
import ./molds { Cavity, Mold, MoldId }
import ./parts { Color, Item, PartId, Tally }
import ./toys { PerToy, Toy, ToyId }

// A part is named by a letter.
pub fn part(letter: u8) -> PartId { PartId(Int(letter)) }

pub fn item(letter: u8, color: Color = :red) -> Item { Item { part: part(letter), color } }

// Each letter is a cavity for that part, and a capital is one that's plugged.
pub fn mold(id: Int, layout: Str, presses_done: Int = 0) -> Mold {
  cavities = layout.bytes.map(letter => match letter {
    'A'..='Z' => Cavity { part: part(letter + 32), condition: :plugged("Cracked") }
    else => Cavity { part: part(letter) }
  })

  Mold { id: MoldId(id), name: "Mold {id}", cavities, life: 1000, presses_done }
}

pub fn tally(counts: [(Item, Int)]) -> Tally {
  var found = Tally()
  for (counted, count) in counts { found[counted] = count }
  found
}

// Each letter is one red part.
pub fn toy(id: Int, letters: Str) -> Toy {
  var recipe = Map<Item, PerToy>()
  for letter in letters.bytes {
    recipe[item(letter)] = letters.bytes.count(other => other == letter)
  }

  Toy { id: ToyId(id), name: "Toy {id}", figure: :duck, recipe }
}
