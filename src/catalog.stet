// What product staff offer, and the limits that it gives a customer.
import json { Json }
import ./ids { Id }
import ./limits { Count, Kind, Limits, max_count }

pub type Version = Int where it >= 1
pub type Quantity = Int where 1 <= it <= max_count

// Limits that a customer keeps on a plan version, if they joined before a certain time.
pub data KeptLimits { joined_before: Moment, limits: Limits }

pub data PlanVersion is Json { limits: Limits, kept_limits: List<KeptLimits> = [] }

pub data AddOn is Json { adds: Limits }
pub data Purchase { add_on: AddOn, quantity: Quantity }

pub data Subscription is Json { plan: Id, version: Version, add_ons: Map<Id, Quantity> = Map() }

pub data LimitTooLarge {}

pub fn effective_limits(plan: PlanVersion, joined_at: Moment, purchases: [Purchase]) -> Limits {
  claim if succeeds { are_due(result, plan, joined_at, purchases) }
  claim fails == any kind in Kind.all {
    not is_unlimited(plan, joined_at, purchases, kind)
      and best_offer(plan, joined_at, kind) + bought(purchases, kind) > 1_000_000_000
  }

  Limits {
    projects: with_add_ons(base_limit(plan, joined_at, :project), purchases, :project),
    automations: with_add_ons(base_limit(plan, joined_at, :automation), purchases, :automation),
    integrations: with_add_ons(base_limit(plan, joined_at, :integration), purchases, :integration),
  }
}

// Each limit is the best of the plan's and those that the customer keeps, plus what they bought.
pub spec fn are_due(
  limits: Limits,
  plan: PlanVersion,
  joined_at: Moment,
  purchases: [Purchase],
) -> Bool {
  every kind in Kind.all {
    if is_unlimited(plan, joined_at, purchases, kind) {
      limits.on(kind) is none
    } else {
      limits.on(kind) is some(limit)
        and limit == best_offer(plan, joined_at, kind) + bought(purchases, kind)
    }
  }
}

spec fn is_unlimited(
  plan: PlanVersion,
  joined_at: Moment,
  purchases: [Purchase],
  kind: Kind,
) -> Bool {
  offers_no_limit(plan, joined_at, kind) or buys_no_limit(purchases, kind)
}

spec fn buys_no_limit(purchases: [Purchase], kind: Kind) -> Bool {
  any purchase in purchases { purchase.add_on.adds.on(kind) is none }
}

spec fn offers_no_limit(plan: PlanVersion, joined_at: Moment, kind: Kind) -> Bool {
  plan.limits.on(kind) is none or any kept in plan.kept_limits {
    joined_at < kept.joined_before and kept.limits.on(kind) is none
  }
}

spec fn best_offer(plan: PlanVersion, joined_at: Moment, kind: Kind) -> Int {
  max(plan.limits.on(kind) else 0, best_kept(plan.kept_limits, joined_at, kind))
}

spec fn best_kept(offers: [KeptLimits], joined_at: Moment, kind: Kind) -> Int {
  last = offers.last() else return 0
  earlier = best_kept(offers[..offers.size - 1], joined_at, kind)
  if joined_at < last.joined_before { max(earlier, last.limits.on(kind) else 0) } else { earlier }
}

spec fn bought(purchases: [Purchase], kind: Kind) -> Int {
  purchases.sum(purchase => (purchase.add_on.adds.on(kind) else 0) * purchase.quantity)
}

// The most generous of the plan's limit and those that the customer keeps.
fn base_limit(plan: PlanVersion, joined_at: Moment, kind: Kind) -> Count? {
  claim (result is none) == offers_no_limit(plan, joined_at, kind)
  claim if result is some(best) { best == best_offer(plan, joined_at, kind) }

  var best = try plan.limits.on(kind)
  for kept in plan.kept_limits {
    if joined_at < kept.joined_before { best = max(best, try kept.limits.on(kind)) }
  }

  best
}

fn with_add_ons(base: Count?, purchases: [Purchase], kind: Kind) -> Count? {
  spec has_limit = base is not none and not buys_no_limit(purchases, kind)
  spec due = (base else 0) + bought(purchases, kind)
  claim fails == (has_limit and due > max_count)
  claim if succeeds {
    if has_limit { result is some(limit) and limit == due } else { result is none }
  }

  var total = i128(try base)
  for purchase in purchases {
    total += i128(try purchase.add_on.adds.on(kind)) * purchase.quantity
  }

  some(Count.of(total) else fail LimitTooLarge {})
}
