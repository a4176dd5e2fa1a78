// Each test breaks a rule in `State.rules` on purpose, so that it's noticed if one is weakened.

test "a plan version can be added, but not edited or removed" {
  var before = State {}
  before.plans.insert(("pro", 1), PlanVersion { limits: Limits { projects: 5 } })
  edited = PlanVersion { limits: Limits { projects: 4 } }
  expect is_allowed(before, state => state.plans.put(("pro", 2), edited))
  expect not is_allowed(before, state => state.plans.put(("pro", 1), edited))
  expect not is_allowed(before, state => state.plans.remove(("pro", 1)))
}

test "an add-on can't be edited or removed" {
  var before = State {}
  before.add_ons.insert("pack", AddOn { adds: Limits { projects: 5 } })
  expect not is_allowed(before, state => state.add_ons.put("pack", AddOn { adds: Limits {} }))
  expect not is_allowed(before, state => state.add_ons.remove("pack"))
}

test "a customer's limits have to be those of their subscription" {
  var before = State {}
  before.plans.insert(("pro", 1), PlanVersion { limits: Limits { projects: 5 } })
  (version, projects) = (each(1, 2), each(4, 5, 6))
  customer = Customer {
    joined_at: Moment.epoch(),
    subscription: Subscription { plan: "pro", version },
    account: Account(Limits { projects }),
  }

  expect is_allowed(before, state => state.customers.put("acme", customer))
    == (version == 1 and projects == 5)
}

// "acme" and "other" are both on version 1 of "pro", which has room for two projects.
fn with_customers() -> State {
  var state = State {}
  state.plans.insert(("pro", 1), PlanVersion { limits: sample_limits })
  customer = Customer {
    joined_at: Moment.epoch(),
    subscription: Subscription { plan: "pro", version: 1 },
    account: Account(sample_limits),
  }

  for id in ["acme", "other"] { state.customers.insert(id, customer) }
  state
}

test "when a customer joined can't be edited" {
  expect is_allowed(with_customers(), state => state.customers.remove("acme"))
  expect not is_allowed(with_customers(), state => {
    _ = state.customers.update("acme", customer => { customer.joined_at += 1s })
  })
}
