const cutoff = Moment.epoch() + 24h

const sample_plan = PlanVersion {
  limits: Limits { projects: 3, automations: 5 },
  kept_limits: [
    KeptLimits { joined_before: cutoff - 1h, limits: Limits { projects: 9, integrations: none } },
    KeptLimits { joined_before: cutoff, limits: Limits { projects: 6, automations: 2 } },
  ],
}

fn buy(quantity: Quantity, adds: Limits) -> Purchase {
  Purchase { add_on: AddOn { adds }, quantity }
}

test "a customer gets the best of the limits that they joined in time for" {
  expect effective_limits(sample_plan, cutoff, []) == sample_plan.limits
  expect effective_limits(sample_plan, cutoff - 1s, []) == Limits { projects: 6, automations: 5 }
  expect effective_limits(sample_plan, cutoff - 2h, [])
    == Limits { projects: 9, automations: 5, integrations: none }
}

test "add-ons go on top of kept limits" {
  purchases = [buy(2, Limits { projects: 5 }), buy(1, Limits { projects: 1, automations: none })]
  expect effective_limits(sample_plan, cutoff - 1s, purchases)
    == Limits { projects: 17, automations: none }
}

test "a total that's too large is refused, unless it's unlimited anyway" {
  huge = buy(max_count, Limits { projects: max_count })
  expect effective_limits(sample_plan, cutoff, [huge]) fails LimitTooLarge {}
  expect effective_limits(sample_plan, cutoff, [huge, buy(1, Limits { projects: none })]).projects
    is none
}

test "a total may be exactly the largest limit" {
  plan = PlanVersion { limits: Limits { projects: 1 } }
  one = Limits { projects: 1 }
  expect effective_limits(plan, cutoff, [buy(999_999_999, one)]).projects == 1_000_000_000
  expect effective_limits(plan, cutoff, [buy(1_000_000_000, one)]) fails LimitTooLarge {}
}
