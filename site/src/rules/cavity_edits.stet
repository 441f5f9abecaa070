// A change to which cavities a mold has. It names the cavities that stay, and says nothing of their
// condition, so it can't undo a plug or a repair that was made after it was begun.
import ./molds { Cavity, Mold }
import ./parts { PartId }

// `original` is the mold as it was when this was begun, or none for a new one. `kept` has positions
// in its cavities, and the `added` ones follow those.
pub type CavityEdit {
  pub readonly original: Mold?,
  pub readonly kept: List<Size>,
  pub readonly added: List<PartId> = [],
}
  claim every at in @kept { @original is some(mold) and at < mold.cavities.size }

pub fn CavityEdit.new(mold: Mold?) -> CavityEdit {
  known = mold else return CavityEdit { original: none, kept: [] }
  CavityEdit { original: known, kept: List.filled_by(known.cavities.size, at => at) }
}

pub fn CavityEdit.add(edit self, part: PartId) { @added.push(part) }

// `at` is a position in the cavities that the mold is to have.
pub fn CavityEdit.remove(edit self, at: Size) {
  if at < @kept.size { _ = @kept.remove(at) } else { _ = @added.remove(at - @kept.size) }
}

pub fn CavityEdit.changes_nothing(self) -> Bool { self == CavityEdit(@original) }

// Whether the mold still has the cavities that this was begun on, in any condition.
pub fn CavityEdit.fits(self, mold: Mold?) -> Bool {
  (some(was), some(now)) = (@original, mold) else return @original is none and mold is none
  was.revision == now.revision
    and was.cavities.map(cavity => cavity.part) == now.cavities.map(cavity => cavity.part)
}

// The cavities that it would give a mold that it fits.
pub fn CavityEdit.cavities_for(self, mold: Mold?) -> List<Cavity> {
  require @fits(mold)

  now = mold?.cavities else []
  @kept.map(at => now[at]) + @added.map(part => Cavity { part })
}
