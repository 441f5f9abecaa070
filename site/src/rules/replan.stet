// Plans the queue again, as if a mold had been repaired. The plans are those that ./queue would
// give, but for the sequence of their runs and rows, and take less work in a large studio.
import ./molds { Mold, MoldId, Run }
import ./parts { PartId, Tally }
import ./plans { Plan }
import ./queue { Job, Supplies }
import ./register { Register }

// `jobs` is the queue as things stand, and the result has a plan for each.
pub fn plans_with(repaired: Mold, book: Register, jobs: [Job]) -> List<Plan> {
  family = family_of(repaired, book)
  var supplies = queue.supplies_in(book), found = List<Plan>()
  supplies.molds[repaired.id] = repaired

  // This holds while the repair has changed the supplies of the family alone.
  var is_contained = true
  for job in jobs {
    needs = job.order.needs(book.toys)
    shortcut = if is_contained { patched(job.plan, needs, family, supplies) } else { none }
    plan = shortcut else supplies.plan_for(needs)
    is_contained = is_contained
      and plan.is_impossible() == job.plan.is_impossible()
      and family.runs_outside(plan) == family.runs_outside(job.plan)
    supplies = supplies.after(plan)
    found.push(plan)
  }

  found
}

// A mold, all those that are linked to it by the parts that they share, and those parts.
data Family { molds: Set<MoldId>, parts: Set<PartId> }

fn family_of(mold: Mold, book: Register) -> Family {
  var family = Family { molds: Set(), parts: Set() }, joining = List.filled(1, mold)
  while not joining.is_empty() {
    for member in joining {
      family.molds.add(member.id)
      for cavity in member.cavities { family.parts.add(cavity.part) }
    }

    joining = book.molds.values().filter(
      other => not family.molds.has(other.id)
        and other.cavities.any(cavity => family.parts.has(cavity.part))
    )
  }

  family
}

fn Family.runs_outside(self, plan: Plan) -> List<Run> {
  plan.runs.filter(run => not @molds.has(run.mold.id))
}

// Plans only the family's share of an order again, and keeps the rest of its plan. A search that's
// cut short stops every mold from being spared, so then the shares aren't apart, and this is none.
fn patched(before: Plan, all_needs: Tally, family: Family, supplies: Supplies) -> Plan? {
  needs = all_needs.filter((item, _) => family.parts.has(item.part))
  kept = family.runs_outside(before)
  is_shared = not needs.is_empty() and not kept.is_empty()
  if is_shared and not before.is_fewest { return none }

  // A search depends on the molds' order, so it has to be the register's.
  members = supplies.molds.filter((id, _) => family.molds.has(id)).values()
  var plan = plans.plan(members, supplies.stock, needs)
  if is_shared and not plan.is_fewest { return none }

  if not kept.is_empty() { plan.is_fewest = before.is_fewest }
  plan.runs.extend(kept)
  for id in before.in_doubt {
    if not family.molds.has(id) { plan.in_doubt.add(id) }
  }

  for item, row in before.ledger {
    if not family.parts.has(item.part) { plan.ledger[item] = row }
  }

  plan
}
