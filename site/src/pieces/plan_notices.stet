// What the clerk has to know about a plan: the parts that it lacks, the molds that it outlasts, and
// whether its search stopped early.
import icons { Icon }
import widgets/toasts
import ../rules/molds
import ../rules/parts { Item, count_in }
import ../rules/plans { Plan }
import ../rules/queue { wear_ahead }
import ../studio
import ../words { presses }
import ./item_label { item_name, part_name }

const cut_short_notice =
  "So many molds share these parts that there may be a plan with fewer presses."

const maybe_spared_notice = "The search stopped early, so a mold might have been spared."

// For an order's plan.
pub view PlanNotices(plan: Plan) {
  for item, row in plan.ledger if row.missing > 0 key item {
    <p class="alert danger">
      <Icon name={icons.ban}/>
      <span>
        <strong>"{item_name(item)}: "</strong>
        "{row.needed().with_commas()} needed, {stock_of(item, row.stock)}, and {why_not_made(item)}."
      </span>
    </p>
  }
  for mold in molds.worn_out_by(plan.runs) {
    <p class="alert warning">
      <Icon name={icons.triangle_alert}/>
      <span>
        <strong>"{mold.name}: "</strong>
        "{presses(molds.wear_on(mold.id, plan.runs))} needed, but it's rated for only {max(0, mold.life_left()).with_commas()} more"
        if wear_ahead(mold, studio.book) > 0 { " after the orders ahead." } else { "." }
      </span>
    </p>
  }
  if plan.might_have_spared() {
    <p class="alert">{maybe_spared_notice}</p>
  }
  if not plan.is_fewest {
    <p class="alert">{cut_short_notice}</p>
  }
}

fn stock_of(item: Item, count: Int) -> Text {
  is_todays = count == count_in(studio.book.stock, item)
  "{count.with_commas()} {if is_todays { "in stock" } else { "left after the orders ahead" }}"
}

fn why_not_made(item: Item) -> Str {
  has_cavity = studio.book.molds.any((_, mold) => mold.has_cavity_for(item.part))
  if has_cavity { "every cavity for it is plugged" } else { "no mold has a cavity for it" }
}

// For the runs that have just been set up at the press.
pub fn announce_notices(plan: Plan) {
  if not plan.is_fewest { toasts.show(cut_short_notice) }
  if plan.might_have_spared() { toasts.show(maybe_spared_notice) }
  for item in plan.missing_items() {
    toasts.show("No working cavity makes {part_name(item.part)}.", kind: :warning)
  }
}
