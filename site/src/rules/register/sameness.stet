// What doesn't count when two registers are compared.
part of register

// Whether they hold the same for the clerk. Unlike `==`, it minds the sequence of the records and
// of a toy's parts, but not which numbers have been given out, or a count that's kept at 0.
pub fn Register.looks_like(self, other: Register) -> Bool {
  // A change that this passes over isn't saved, so it mustn't miss a count or a record.
  claim if result {
    every item: Item { count_in(@stock, item) == count_in(other.stock, item) }
  }

  claim if result {
    Register { ..self, stock: other.stock, molds: other.molds, next_id: other.next_id } == other
  }

  @parts.values() == other.parts.values()
    and (@stock.keys() + other.stock.keys()).all(
      item => count_in(@stock, item) == count_in(other.stock, item)
    )
    and @molds.map((_, mold) => Mold { ..mold, revision: 0 })
      == other.molds.map((_, mold) => Mold { ..mold, revision: 0 })
    and @toys.map((_, toy) => (toy, toy.recipe.keys()))
      == other.toys.map((_, toy) => (toy, toy.recipe.keys()))
    and @orders.values() == other.orders.values()
    and @shipments == other.shipments
}

pub fn Register.without_damage_notes(self) -> Register {
  var plain = copy self
  for id, mold in @molds {
    for at in mold.plugged_cavities() {
      plain.set_condition(id, at, :plugged("")) catch _ { panic("a plugged cavity has gone") }
    }
  }

  plain
}
