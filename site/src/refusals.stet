// Tells the clerk why the register refused a change.
import widgets/toasts
import ./pieces/item_label { some_of }
import ./rules/parts { max_count }
import ./rules/register { Refusal, Register }
import ./studio

// For a change that has no form in which to show a refusal. Returns whether it was made.
pub fn try_change(
  summary: Str,
  make_change: pure fn(edit Register) fails Refusal,
) -> ignorable Bool {
  studio.change(summary, make_change) catch refusal {
    // A list of parts takes longer to read than the other reasons.
    duration = if refusal is :not_yet_made(_) { 20s } else { 5s }
    toasts.show(explain(refusal), kind: :error, duration: duration)
    return false
  }

  true
}

pub fn explain(refusal: Refusal) -> Text {
  match refusal {
    :name_taken(name) => "The name “{name}” is already taken."
    :in_use(by) => "That can't be removed while “{by}” uses it."
    :outdated => "The register changed meanwhile, so nothing was saved. Look again, and retry."
    :too_many => "That would take a count past {max_count.with_commas()}."
    :order_closed => "That order was shipped or removed meanwhile, so nothing was saved."
    :order_changed => "The order changed meanwhile, so nothing was saved. Look again, and retry."
    :order_impossible => "The order became impossible meanwhile, so nothing was saved."
    :runs_changed =>
      "The order's runs changed meanwhile, so nothing was saved. Look again, and retry."
    :not_yet_made(lacking) => "The order counts on parts that the orders ahead have yet to make ({some_of(lacking)}), so nothing was saved. Move it to the front to plan it on today's stock."
  }
}
