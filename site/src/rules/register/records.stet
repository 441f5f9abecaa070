// Changes to the parts, the stock, the molds and the toys.
part of register

pub fn Register.part_named(self, name: Str) -> Part? {
  @parts.values().first_where(part => is_same_name(part.name, name))
}

pub fn Register.save_part(edit self, part: Part) {
  claim if fails { identical(self, old self) } else { @parts.get(part.id) == part }
  claim identical(self, Register { ..old self, parts: @parts, next_id: @next_id })
  claim differs_only_at(part.id, old @parts, @parts)

  if is_taken(part.name, part.id, @parts, other => other.name) {
    fail Refusal.name_taken(part.name)
  }

  @next_id = max(@next_id, Int(part.id) + 1)
  @parts[part.id] = part
}

pub fn Register.set_stock(edit self, item: Item, count: Count) {
  claim succeeds == @parts.has(item.part)
  claim if fails { identical(self, old self) } else { count_in(@stock, item) == count }
  claim identical(self, Register { ..old self, stock: @stock })
  claim differs_only_at(item, old @stock, @stock)

  if not @parts.has(item.part) { fail Refusal.outdated }
  if count == 0 { @stock.swap_remove(item) } else { @stock[item] = count }
}

// A part's stock goes with it.
pub fn Register.remove_part(edit self, id: PartId) {
  claim if fails { identical(self, old self) } else { not @parts.has(id) }
  claim identical(self, Register { ..old self, parts: @parts, stock: @stock })
  claim differs_only_at(id, old @parts, @parts)
  claim every item: Item {
    item.part == id or @stock.get(item) == (old @stock).get(item)
  }

  for _, mold in @molds {
    if mold.has_cavity_for(id) { fail Refusal.in_use(mold.name) }
  }

  for _, toy in @toys {
    if toy.recipe.any((item, _) => item.part == id) { fail Refusal.in_use(toy.name) }
  }

  @stock.retain((item, _) => item.part != id)
  @parts.retain((other, _) => other != id)
}

pub fn Register.save_mold(edit self, mold: Mold) {
  claim if fails { identical(self, old self) } else { @molds.get(mold.id) == mold }
  claim identical(self, Register { ..old self, molds: @molds, next_id: @next_id })
  claim differs_only_at(mold.id, old @molds, @molds)

  if not mold.cavities.all(cavity => @parts.has(cavity.part)) { fail Refusal.outdated }
  if mold.presses_done > max_count { fail Refusal.too_many }
  if is_taken(mold.name, mold.id, @molds, other => other.name) {
    fail Refusal.name_taken(mold.name)
  }

  @next_id = max(@next_id, Int(mold.id) + 1)
  @molds[mold.id] = mold
}

// Saves a new mold or a known one, whose cavities may have been plugged or repaired meanwhile.
pub fn Register.revise_mold(
  edit self,
  id: MoldId,
  name: Name,
  life: Life,
  presses_done: Count,
  cavity_edit: CavityEdit,
) {
  claim if fails { identical(self, old self) }
  claim identical(self, Register { ..old self, molds: @molds, next_id: @next_id })
  claim differs_only_at(id, old @molds, @molds)

  // It doesn't guess which cavities were meant, if they've been changed meanwhile.
  claim if succeeds { cavity_edit.fits((old @molds).get(id)) }

  // No cavity that's kept is plugged or repaired, or loses its note, and those that are added work.
  claim if succeeds {
    now = @molds[id].cavities
    now.size == cavity_edit.kept.size + cavity_edit.added.size
      and (every at, from in cavity_edit.kept { now[at] == (old @molds)[id].cavities[from] })
      and every at, part in cavity_edit.added {
        now[cavity_edit.kept.size + at] == Cavity { part, condition: :working }
      }
  }

  was = copy @molds.get(id)
  if not cavity_edit.fits(was) { fail Refusal.outdated }
  cavities = cavity_edit.cavities_for(was)

  // A revision is numbered like a record, so that no number comes twice, even after an Undo.
  revision = if was is some(known) and known.cavities == cavities {
    known.revision
  } else {
    @next_id
  }

  @save_mold(Mold { id, name, cavities, life, presses_done, revision })

  @next_id = max(@next_id, revision + 1)
}

pub fn Register.set_condition(edit self, id: MoldId, cavity: Size, condition: Condition) {
  claim succeeds == ((old @molds).get(id) is some(was) and cavity < was.cavities.size)
  claim if fails { identical(self, old self) }
  claim identical(self, Register { ..old self, molds: @molds })
  claim differs_only_at(id, old @molds, @molds)

  // That cavity gets the condition, and the rest of its mold stays as it was.
  claim if succeeds {
    (was, now) = ((old @molds)[id], @molds[id])
    now == Mold { ..was, cavities: now.cavities }
      and now.cavities.size == was.cavities.size
      and every at, each in now.cavities {
        each
          == if at == cavity { Cavity { ..was.cavities[at], condition } } else { was.cavities[at] }
      }
  }

  mold = @molds.get(id) else fail Refusal.outdated
  if cavity >= mold.cavities.size { fail Refusal.outdated }
  @molds[id].cavities[cavity].condition = condition
}

pub fn Register.remove_mold(edit self, id: MoldId) {
  claim not @molds.has(id) and differs_only_at(id, old @molds, @molds)
  claim identical(self, Register { ..old self, molds: @molds })

  @molds.retain((other, _) => other != id)
}

pub fn Register.save_toy(edit self, toy: Toy) {
  claim if fails { identical(self, old self) } else { @toys.get(toy.id) == toy }
  claim identical(self, Register { ..old self, toys: @toys, next_id: @next_id })
  claim differs_only_at(toy.id, old @toys, @toys)

  if not toy.recipe.all((item, _) => @parts.has(item.part)) { fail Refusal.outdated }
  if is_taken(toy.name, toy.id, @toys, other => other.name) { fail Refusal.name_taken(toy.name) }

  @next_id = max(@next_id, Int(toy.id) + 1)
  @toys[toy.id] = toy
}

pub fn Register.remove_toy(edit self, id: ToyId) {
  claim if fails { identical(self, old self) } else { not @toys.has(id) }
  claim identical(self, Register { ..old self, toys: @toys })
  claim differs_only_at(id, old @toys, @toys)

  for _, order in @orders {
    if order.quantities.has(id) { fail Refusal.in_use(order.name) }
  }

  @toys.retain((other, _) => other != id)
}
