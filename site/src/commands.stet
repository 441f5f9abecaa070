// What the keyboard's shortcuts and the command palette can do.
import icons { Drawing }
import router
import widgets/shortcuts { Command }
import ./rules/orders { OrderId }
import ./studio

pub table Screen | label: Str | section: Str | address: Href | icon: Drawing {
  press          | "Press"    | ""           | "/"           | icons.factory
  orders         | "Orders"   | "orders"     | "/orders"     | icons.clipboard_list
  repairs        | "Repairs"  | "repairs"    | "/repairs"    | icons.wrench
  molds          | "Molds"    | "molds"      | "/molds"      | icons.grid_2x2
  toys           | "Toys"     | "toys"       | "/toys"       | icons.bot
  stock          | "Stock"    | "stock"      | "/stock"      | icons.boxes
}

pub type Deed = find | undo | redo | visit(Screen) | open(OrderId)

pub var is_finding = false

pub live all = Screen.all.map(screen => Command {
  id: Deed.visit(screen),
  label: "Go to {screen.label}",
})
  + studio.book.orders.map((id, order) => Command {
    id: Deed.open(id),
    label: "Open the order {order.name}",
  })
  + [
    Command { id: Deed.undo, label: "Undo", keys: "mod+z" },
    Command { id: Deed.redo, label: "Redo", keys: "mod+shift+z" },
    Command { id: Deed.find, label: "Find a screen or an order", keys: "mod+k" },
  ]

pub fn run(deed: Deed) {
  @is_finding = deed is :find
  match deed {
    :find => {}
    :undo => studio.undo_change()
    :redo => studio.redo_change()
    :visit(screen) => router.push(screen.address)
    :open(id) => router.push("/orders/{Int(id)}")
  }
}

pub fn stop_finding() { @is_finding = false }
