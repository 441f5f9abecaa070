// A part in one color, by its picture and its name.
import ../rules/parts { Color, Item, PartId, Shape, Tally }
import ../studio
import ./part_picture { PartPicture }

pub view ItemLabel(item: Item) {
  <span class="item-label">
    <PartPicture shape={part_shape(item.part)} color={item.color}/>
    <span>"{part_name(item.part)}, " <span class="muted">{item.color.name}</span></span>
  </span>
}

pub view Swatch(color: Color) {
  <span class="swatch" style.background-color={color.hex}></span>
}

// A form that's still open can hold a part that another tab has removed.
pub fn part_name(id: PartId) -> Text { studio.book.parts.get(id)?.name else "Removed part" }

pub fn part_shape(id: PartId) -> Shape { studio.book.parts.get(id)?.shape else :plate }

pub fn item_name(item: Item) -> Text { "{part_name(item.part)}, {item.color.name}" }

// A large order can lack more kinds of part than a message has room for.
pub fn some_of(tally: Tally) -> Text {
  named = tally.map((item, count) => "{count.with_commas()} of {item_name(item)}")
  if named.size <= 3 { return named.join("; ") }
  "{named[..2].join("; ")}; and {named.size - 2} other kinds"
}
