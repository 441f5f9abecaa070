// A change to which cavities a mold has. It names the cavities that stay, and says nothing of their
// condition, so it can't undo a plug or a repair that was made after it was begun.
import ./molds { Cavity, Mold }
import ./parts { PartId }

// `begun_on` is none for a new mold. `kept` has positions in its cavities, and the `added` ones
// follow those.
pub type Recut {
  pub readonly begun_on: Mold?,
  pub readonly kept: List<Size>,
  pub readonly added: List<PartId> = [],
}
  claim every at in @kept { @begun_on is some(mold) and at < mold.cavities.size }

pub fn Recut.new(mold: Mold?) -> Recut {
  known = mold else return Recut { begun_on: none, kept: [] }
  Recut { begun_on: known, kept: List.filled_by(known.cavities.size, at => at) }
}

pub fn Recut.add(edit self, part: PartId) { @added.push(part) }

// `at` is a position in the cavities that the mold is to have.
pub fn Recut.remove(edit self, at: Size) {
  if at < @kept.size { _ = @kept.remove(at) } else { _ = @added.remove(at - @kept.size) }
}

pub fn Recut.changes_nothing(self) -> Bool { self == Recut(@begun_on) }

// Whether the mold still has the cavities that this was begun on, in any condition.
pub fn Recut.fits(self, mold: Mold?) -> Bool {
  (some(was), some(now)) = (@begun_on, mold) else return @begun_on is none and mold is none
  was.cut == now.cut
    and was.cavities.map(cavity => cavity.part) == now.cavities.map(cavity => cavity.part)
}

// The cavities that it would give a mold that it fits.
pub fn Recut.cavities_for(self, mold: Mold?) -> List<Cavity> {
  require @fits(mold)

  now = mold?.cavities else []
  @kept.map(at => now[at]) + @added.map(part => Cavity { part })
}
