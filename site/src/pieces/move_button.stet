// A button that moves an order to a place in the queue.
import ../refusals { try_change }
import ../rules/orders { Order }

pub view MoveButton(order: Order, place: Int, children: view(), ...button) {
  <button on.click={move(order, place)} ...>children()</button>
}

fn move(order: Order, place: Int) {
  try_change("Moved {order.name} to place {place}.", book => book.move_order(order.id, place))
}
