// Each test breaks `keeps_way_back` on purpose, so that it's noticed if that rule is weakened.
import ../account { move_between, plan_with }
import ../inventory { Resource }

// Under `limits`, with the given projects. No account that's made this way has a way back.
fn fresh(limits: Limits, projects: [Id]) -> Account {
  Account(limits).with_resources(projects.map(id => Resource { id, kind: :project }), Map())
}

const smaller = Limits { projects: 1 }
const down = move_between(sample_limits, smaller)
const up = move_between(smaller, sample_limits)

fn may_become(earlier: Account, later: Account) -> Bool {
  var before = State {}
  for projects in 1..=2 {
    before.plans.insert(("pro", projects), PlanVersion { limits: Limits { projects } })
  }

  before.customers.insert("acme", holder_of(earlier))
  is_allowed(before, state => state.customers.put("acme", holder_of(later)))
}

fn holder_of(account: Account) -> Customer {
  Customer { joined_at: Moment.epoch(), subscription: plan_with(account.limits), account }
}

test "a downgrade has to save the way back, which then can't be lost or ignored" {
  start = fresh(sample_limits, ["a", "b", "c"])
  downgraded = start.under(down, Map())
  forgetful = fresh(smaller, ["a", "b", "c"])
  expect may_become(start, downgraded) and not may_become(start, forgetful)
  expect not may_become(downgraded, forgetful)
  expect may_become(downgraded, fresh(smaller, ["a", "b", "c", "d"]))

  last_uses: LastUses = Map.of_pairs([("c", Moment.epoch())])
  expect may_become(downgraded, downgraded.under(up, last_uses))
  expect not may_become(downgraded, forgetful.under(up, last_uses))
}

test "new limits may come with favorites, but that doesn't excuse them from the way back" {
  start = fresh(sample_limits, ["a", "b", "c"])
  downgraded = start.under(down, Map(), ["c"])
  expect may_become(start, downgraded)
  expect not may_become(start, start.with_favorites(["c"], Map()).under(down, Map()))
  expect not may_become(start, start.under(down, Map()).with_favorites(["c"], Map()))

  restored = downgraded.under(up, Map(), ["c", "b"])
  expect may_become(downgraded, restored)
  expect not may_become(downgraded, restored.with_favorites(["c", "b"], Map()))
}

test "the way back has to name the subscription that was left" {
  start = fresh(sample_limits, ["a", "b", "c"])
  misnamed = Move { from: plan_with(smaller), to: plan_with(smaller), limits: smaller }
  expect not may_become(start, start.under(misnamed, Map()))
}

test "new limits can't come with other resources or dependencies" {
  start = fresh(smaller, ["a", "b"])
  upgraded = start.under(up, Map())
  dependent = Resource { id: "b", kind: :project, depends_on: ["a"] }
  expect may_become(start, upgraded)
  expect not may_become(start, fresh(sample_limits, ["a", "c"]))
  expect not may_become(start, upgraded.with_resources([dependent], Map()))
}
