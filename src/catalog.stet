// What product staff offer, and the limits that it gives a customer.
import json { Json }
import ./limits { Count, Kind, Limits, max_count }

pub type Version = Int where it >= 1
pub type Quantity = Int where 1 <= it <= max_count

// Limits that a customer keeps on a plan version, if they joined before a certain time.
pub data KeptLimits { joined_before: Moment, limits: Limits }

pub data PlanVersion is Json { limits: Limits, kept_limits: List<KeptLimits> = [] }

pub data AddOn is Json { adds: Limits }
pub data Purchase { add_on: AddOn, quantity: Quantity }

pub data LimitTooLarge {}

pub fn effective_limits(plan: PlanVersion, joined_at: Moment, purchases: [Purchase]) -> Limits {
  // A customer never gets less than their plan, or than any limits that they may keep.
  claim if succeeds {
    every kind: Kind { covers_promises(result.on(kind), plan, joined_at, kind) }
  }

  Limits {
    projects: with_add_ons(base_limit(plan, joined_at, :project), purchases, :project),
    automations: with_add_ons(base_limit(plan, joined_at, :automation), purchases, :automation),
    integrations: with_add_ons(base_limit(plan, joined_at, :integration), purchases, :integration),
  }
}

spec fn covers_promises(limit: Count?, plan: PlanVersion, joined_at: Moment, kind: Kind) -> Bool {
  is_at_least(limit, plan.limits.on(kind)) and every kept in plan.kept_limits {
    if joined_at < kept.joined_before { is_at_least(limit, kept.limits.on(kind)) }
  }
}

spec fn is_at_least(limit: Count?, promised: Count?) -> Bool {
  if limit is some(count) { promised is some(least) and count >= least } else { true }
}

// The most generous of the plan's limit and those that the customer keeps.
fn base_limit(plan: PlanVersion, joined_at: Moment, kind: Kind) -> Count? {
  claim covers_promises(result, plan, joined_at, kind)

  var best = try plan.limits.on(kind)
  for kept in plan.kept_limits {
    if joined_at < kept.joined_before { best = max(best, try kept.limits.on(kind)) }
  }

  best
}

fn with_add_ons(base: Count?, purchases: [Purchase], kind: Kind) -> Count? {
  claim if succeeds { is_at_least(result, base) }

  var total = i128(try base)
  for purchase in purchases {
    total += i128(try purchase.add_on.adds.on(kind)) * purchase.quantity
  }

  some(Count.of(total) else fail LimitTooLarge {})
}
