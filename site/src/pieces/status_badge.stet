// Whether an order is ready, outlasts a mold or is impossible.
import ../rules/molds
import ../rules/plans { Plan }

pub view StatusBadge(plan: Plan) {
  if plan.is_impossible() {
    <span class="badge danger">"Impossible"</span>
  } else if not molds.worn_out_by(plan.runs).is_empty() {
    <span class="badge warning">"Outlasts a mold"</span>
  } else {
    <span class="badge success">"Ready"</span>
  }
}
