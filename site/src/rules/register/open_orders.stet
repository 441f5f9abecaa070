// Changes to the open orders, and to their sequence.
part of register

// Orders may share a name, since one shop can order twice.
pub fn Register.save_order(edit self, order: Order) {
  claim if fails { identical(self, old self) } else { @orders.get(order.id) == order }
  claim identical(self, Register { ..old self, orders: @orders, next_id: @next_id })
  claim differs_only_at(order.id, old @orders, @orders)

  // A new order goes last, and an edited one keeps its place.
  claim if succeeds {
    was = (old @orders).keys()
    if (old @orders).has(order.id) {
      @orders.keys() == was
    } else {
      @orders.keys() == was + [order.id]
    }
  }

  if not order.quantities.all((id, _) => @toys.has(id)) { fail Refusal.outdated }
  @next_id = max(@next_id, Int(order.id) + 1)
  @orders[order.id] = order
}

pub fn Register.set_quantity(edit self, id: OrderId, toy: ToyId, quantity: Quantity) {
  claim succeeds == ((old @orders).has(id) and @toys.has(toy))
  claim if fails { identical(self, old self) }
  claim identical(self, Register { ..old self, orders: @orders })
  claim differs_only_at(id, old @orders, @orders) and @orders.keys() == (old @orders).keys()
  claim if succeeds {
    (was, now) = ((old @orders)[id], @orders[id])
    now.name == was.name
      and now.quantities.get(toy) == quantity
      and differs_only_at(toy, was.quantities, now.quantities)
  }

  if not (@orders.has(id) and @toys.has(toy)) { fail Refusal.outdated }
  @orders[id].quantities[toy] = quantity
}

// Places count from 1.
pub fn Register.place_of(self, id: OrderId) -> Int? { @orders.position(id).map(at => at + 1) }

pub fn Register.move_order(edit self, id: OrderId, place: Int) {
  claim succeeds == ((old @orders).has(id) and 1 <= place <= (old @orders).size)
  claim if fails { identical(self, old self) } else { @orders.keys()[place - 1] == id }
  claim identical(self, Register { ..old self, orders: @orders })

  // No order is changed or lost, and the others keep their sequence.
  claim every other: OrderId { @orders.get(other) == (old @orders).get(other) }
  claim if succeeds and (old @orders).position(id) is some(from) {
    (was, now) = ((old @orders).keys(), @orders.keys())
    now[..place - 1] + now[place..] == was[..from] + was[from + 1..]
  }

  from = @orders.position(id) else fail Refusal.outdated
  if not (1 <= place <= @orders.size) { fail Refusal.outdated }
  var ids = @orders.keys()
  ids.insert(place - 1, ids.remove(from))

  prove every other: OrderId { ids.has(other) == @orders.has(other) }
  @orders = Map.of(ids, each => (each, @orders[each]))
  prove identical(@orders.keys(), ids)
}

pub fn Register.remove_order(edit self, id: OrderId) {
  claim not @orders.has(id) and differs_only_at(id, old @orders, @orders)
  claim @orders.keys() == (old @orders).keys().filter(other => other != id)
  claim identical(self, Register { ..old self, orders: @orders })

  @orders.retain((other, _) => other != id)
}
