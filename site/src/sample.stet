// The studio that a first visit shows. It has a cavity that only slows orders down, a pair that
// only matter together, one that makes an order impossible, and a mold that's nearly worn out.
import ./rules/molds { Cavity, Mold, MoldId }
import ./rules/orders { Order, OrderId, Quantity }
import ./rules/parts { Color, Item, Part, PartId, Shape }
import ./rules/register { Register }
import ./rules/toys { Figure, PerToy, Toy, ToyId }

table Piece   | label: Str    | shape: Shape {
  duck_shell  | "Duck shell"  | :body
  duck_wing   | "Duck wing"   | :wing
  duck_beak   | "Duck beak"   | :beak
  duck_foot   | "Duck foot"   | :foot
  gear        | "Drive gear"  | :gear
  winder      | "Winding key" | :key
  eye         | "Googly eye"  | :eye
  robot_chest | "Robot chest" | :plate
  robot_head  | "Robot head"  | :head
  robot_arm   | "Robot arm"   | :arm
  robot_leg   | "Robot leg"   | :leg
  racer_body  | "Racer body"  | :body
  wheel       | "Wheel"       | :wheel
  axle        | "Axle"        | :axle
  mouse_shell | "Mouse shell" | :body
  mouse_tail  | "Mouse tail"  | :tail
}

pub const studio: Register = build() catch _ { panic("the sample breaks the register's rules") }

fn build() -> Register {
  var book = Register()
  for piece in Piece.all {
    book.save_part(Part { id: piece.id(), name: piece.label, shape: piece.shape })
  }

  for mold in all_molds() { book.save_mold(mold) }
  for toy in all_toys() { book.save_toy(toy) }
  for order in all_orders() { book.save_order(order) }

  book.set_condition(MoldId(21), 2, :plugged("Cracked core pin"))
  book.set_condition(MoldId(23), 4, :plugged("Chipped tooth"))
  book.set_condition(MoldId(26), 1, :plugged("Flash at the elbow"))
  book.set_condition(MoldId(26), 6, :plugged("Bent ejector pin"))
  book.set_condition(MoldId(29), 3, :plugged("Blocked gate"))

  book.set_stock(Piece.duck_shell.item(:yellow), 60)
  book.set_stock(Piece.duck_wing.item(:yellow), 45)
  book.set_stock(Piece.duck_beak.item(:orange), 30)
  book.set_stock(Piece.duck_foot.item(:orange), 140)
  book.set_stock(Piece.gear.item(:white), 250)
  book.set_stock(Piece.winder.item(:white), 80)
  book.set_stock(Piece.winder.item(:red), 35)
  book.set_stock(Piece.wheel.item(:black), 120)
  book.set_stock(Piece.mouse_tail.item(:pink), 180)
  book
}

fn all_molds() -> List<Mold> {
  [
    mold(21, "Duck body", [(:duck_shell, 4), (:duck_wing, 4)], 50_000, 18_240),
    mold(22, "Beaks and feet", [(:duck_beak, 2), (:duck_foot, 4)], 50_000, 9_615),
    mold(23, "Clockwork", [(:gear, 6), (:winder, 2)], 100_000, 61_480),
    mold(24, "Eyes and gears", [(:eye, 6), (:gear, 2)], 80_000, 12_050),
    mold(25, "Robot body", [(:robot_chest, 4), (:robot_head, 2)], 40_000, 7_300),
    mold(26, "Robot limbs", [(:robot_arm, 4), (:robot_leg, 4)], 40_000, 31_900),
    mold(27, "Racer body", [(:racer_body, 2)], 25_000, 4_120),
    mold(28, "Running gear", [(:wheel, 4), (:axle, 2)], 20_000, 19_910),
    mold(29, "Mouse", [(:mouse_shell, 3), (:mouse_tail, 1)], 30_000, 14_770),
  ]
}

fn all_toys() -> List<Toy> {
  [
    toy(31, "Waddling Duck", :duck, [
      (:duck_shell, :yellow, 2), (:duck_wing, :yellow, 2), (:duck_beak, :orange, 1),
      (:duck_foot, :orange, 2), (:gear, :white, 2), (:winder, :white, 1),
    ]),
    toy(32, "Marching Robot", :robot, [
      (:robot_chest, :teal, 2), (:robot_head, :teal, 1), (:robot_arm, :red, 2),
      (:robot_leg, :red, 2), (:eye, :white, 2), (:gear, :white, 4), (:winder, :white, 1),
    ]),
    toy(33, "Rocket Racer", :car, [
      (:racer_body, :red, 1), (:wheel, :black, 4), (:axle, :black, 2), (:gear, :white, 3),
      (:winder, :red, 1),
    ]),
    toy(34, "Scurrying Mouse", :mouse, [
      (:mouse_shell, :gray, 1), (:mouse_tail, :pink, 1), (:eye, :white, 2), (:wheel, :black, 2),
      (:gear, :white, 1), (:winder, :white, 1),
    ]),
  ]
}

fn all_orders() -> List<Order> {
  [
    order(41, "Harbor Toy Shop", [(31, 600)]),
    order(42, "Science Museum", [(32, 450), (33, 150)]),
    order(43, "Pip and Penny", [(34, 300), (31, 120)]),
  ]
}

fn Piece.id(self) -> PartId { PartId(Int(self) + 1) }

fn Piece.item(self, color: Color) -> Item { Item { part: @id(), color } }

fn mold(id: Int, name: Str, layout: [(Piece, Int)], life: Int, presses_done: Int) -> Mold {
  cavities = layout.flat_map(((piece, count)) => List.filled(count, Cavity { part: piece.id() }))
  Mold { id: MoldId(id), name, cavities, life, presses_done }
}

fn toy(id: Int, name: Str, figure: Figure, lines: [(Piece, Color, PerToy)]) -> Toy {
  recipe = Map.of(lines, ((piece, color, count)) => (piece.item(color), count))
  Toy { id: ToyId(id), name, figure, recipe }
}

fn order(id: Int, name: Str, lines: [(Int, Quantity)]) -> Order {
  Order {
    id: OrderId(id),
    name,
    quantities: Map.of(lines, ((toy_id, quantity)) => (ToyId(toy_id), quantity)),
  }
}
