import ./fixtures { item, mold, order, part, studio, tally, toy }

fn small_studio() -> Register {
  studio([mold(1, "aabB")], [toy(2, "abb"), toy(3, "ac")], [order(4, [(2, 10)])])
}

test "an order needs the parts of all its toys together" {
  needs = order(5, [(2, 10), (3, 7)]).needs(small_studio().toys)
  expect needs == tally([(item('a'), 17), (item('b'), 20), (item('c'), 7)])
}

test "a part or a toy that's in use can't be removed" {
  var book = small_studio()
  expect book.remove_part(part('b')) fails :in_use("Mold 1")
  expect book.remove_part(part('c')) fails :in_use("Toy 3")
  expect book.remove_toy(ToyId(2)) fails :in_use("Order 4")
  expect book == small_studio()
}

test "a part's stock is removed with it" {
  var book = small_studio()
  book.set_stock(item('d'), 5)
  book.set_stock(item('a'), 6)
  book.remove_part(part('d'))
  expect book.stock == tally([(item('a'), 6)])
}

test "a name can't be used twice, whatever its capitals" {
  var book = small_studio()
  expect book.save_part(Part { id: PartId(500), name: "A", shape: :key }) fails :name_taken("A")
  expect book.save_mold(Mold { ..mold(9, "a"), name: "mold 1" }) fails :name_taken(_)
  expect book.save_toy(Toy { ..toy(9, "a"), name: "TOY 2" }) fails :name_taken(_)
  book.save_mold(mold(1, "a"))
}

test "a record that refers to something unknown is refused" {
  var book = small_studio()
  expect book.save_mold(mold(9, "z")) fails :outdated
  expect book.save_toy(toy(9, "z")) fails :outdated
  expect book.save_order(order(9, [(77, 1)])) fails :outdated
  expect book.set_condition(MoldId(1), 4, :working) fails :outdated
}

test "a register reads back, unless it has been made inconsistent" {
  text = json.encode(small_studio())
  expect json.try_decode<Register>(text) == small_studio()
  expect json.try_decode<Register>(text.replace(`"part":99`, `"part":55`)) is none
}
