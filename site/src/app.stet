// A register of molds, cavities and parts for a windup toy studio. The rules are in rules/, the
// saved state is in studio.stet, and each screen has a file in screens/.
import calls { CallError }
import widgets/dialog
import ./layout { Layout }
import ./rules/register { Register }
import ./screens/molds_screen
import ./screens/order_screen
import ./screens/orders_screen
import ./screens/press_screen
import ./screens/repairs_screen
import ./screens/stock_screen
import ./screens/toys_screen
import ./studio
import ./unreadable

// No handler on any screen ships, records runs, replaces the register or discards an unreadable one
// without a yes.
claim before Register.ship() { dialog.confirm returned true }
claim before Register.rush() { dialog.confirm returned true }
claim before Register.record_runs() { dialog.confirm returned true }
claim before studio.replace_register() { dialog.confirm returned true }
claim before unreadable.discard() { dialog.confirm returned true }

view NotFound(error: CallError) at else in Layout {
  <title>"Toy Mold Register"</title>
  <div class="empty">
    <h1>{error.message}</h1>
    <a href="/">"Go to the press"</a>
  </div>
}
