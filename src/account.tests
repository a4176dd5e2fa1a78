import ./limits { Kind }

fn resource(id: Id, kind: Kind, take depends_on: List<Id> = []) -> Resource {
  Resource { id, kind, depends_on }
}

fn Account.running(self) -> List<Text> { @owned.ids_at(positions_of(@active)).sorted() }

// In these tests and those of the store, each number of projects is a version of the plan "pro".
pub fn plan_with(limits: Limits) -> Subscription {
  Subscription { plan: "pro", version: limits.projects else 1 }
}

pub fn move_between(from: Limits, to: Limits) -> Move {
  Move { from: plan_with(from), to: plan_with(to), limits: to }
}

fn Account.moved_to(
  self,
  limits: Limits,
  last_uses: LastUses,
  favorites: List<Id>? = none,
) -> Account {
  @under(move_between(@limits, limits), last_uses, favorites)
}

const two_projects = Limits { projects: 2, automations: 1 }
const one_project = Limits { projects: 1, automations: 1 }

// The automation "big" needs both projects, and ranks above "small" by its id.
fn sample(limits: Limits) -> Account {
  resources = [
    resource("p1", :project),
    resource("p2", :project),
    resource("big", :automation, ["p1", "p2"]),
    resource("small", :automation, ["p1"]),
  ]

  Account(limits).with_resources(resources, Map())
}

test "a downgrade fills a slot that it frees, and going straight back undoes that" {
  expect sample(two_projects).running() == ["big", "p1", "p2"]
  smaller = sample(two_projects).moved_to(one_project, Map())
  expect smaller.running() == ["p1", "small"]
  expect smaller.moved_to(two_projects, Map()).running() == ["big", "p1", "p2"]
}

test "requests that change nothing keep the way back" {
  smaller = sample(two_projects)
    .moved_to(one_project, Map())
    .moved_to(one_project, Map())
    .with_resources([resource("big", :automation, ["p2", "p1"])], Map())
    .with_favorites([], Map())

  expect smaller.moved_to(two_projects, Map()).running() == ["big", "p1", "p2"]
}

test "after another change, the old plan is an ordinary upgrade, which pauses nothing" {
  smaller = sample(two_projects).moved_to(one_project, Map()).with_favorites(["big"], Map())
  larger = smaller.moved_to(two_projects, Map())
  expect larger.running() == ["p1", "p2", "small"]
  expect larger.with_favorites(["big"], Map()).running() == ["big", "p1", "p2"]
}

test "an upgrade swaps in a paused favorite only if favorites are sent, even the same ones" {
  smaller = sample(one_project).with_favorites(["big"], Map())
  expect smaller.moved_to(two_projects, Map()).running() == ["p1", "p2", "small"]
  expect smaller.moved_to(two_projects, Map(), ["big"]).running() == ["big", "p1", "p2"]
}

test "favorites that come with a downgrade, its repeat or the return leave the way back alone" {
  smaller = sample(two_projects).moved_to(one_project, Map(), ["small"])
  expect smaller.running() == ["p1", "small"]
  expect smaller.moved_to(one_project, Map(), ["small"]) == smaller
  expect smaller.moved_to(two_projects, Map()).running() == ["big", "p1", "p2"]

  restored = smaller.moved_to(two_projects, Map(), ["small", "p2"])
  expect restored.running() == ["big", "p1", "p2"]
  expect restored.owned.ids_at(restored.owned.favorites) == ["small", "p2"]
}

test "a downgrade that an earlier release saved goes back by its limits, even with a list" {
  var smaller = sample(two_projects).moved_to(one_project, Map(), ["small"])
  elsewhere = Move {
    from: plan_with(one_project),
    to: Subscription { plan: "other", version: 1 },
    limits: two_projects,
  }

  expect smaller.under(elsewhere, Map(), ["small"]).running() == ["p1", "p2", "small"]
  if edit smaller.way_back is some(back) { back.subscription = none }
  expect smaller.under(elsewhere, Map(), ["small"]).running() == ["big", "p1", "p2"]
}

test "other favorites that come with unchanged limits end the way back" {
  smaller = sample(two_projects).moved_to(one_project, Map()).moved_to(one_project, Map(), ["p1"])
  expect smaller.moved_to(two_projects, Map()).running() == ["p1", "p2", "small"]
}

test "a new resource waits for room, and gets it when another is removed" {
  full = sample(two_projects).with_resources([resource("a-new", :automation)], Map())
  expect full.running() == ["big", "p1", "p2"]
  expect full.without(2, Map()).running() == ["a-new", "p1", "p2"]
}

test "a resource that comes to need a paused one is paused, and so are its dependents" {
  changed = sample(one_project).with_resources([resource("p1", :project, ["p2"])], Map())
  expect changed.running() == ["p2"]
}

// Two running projects, with no room for a third.
fn two_running() -> Account {
  Account(two_projects).with_resources([resource("p1", :project), resource("p2", :project)], Map())
}

test "a resource that needs one with no room is paused, and its place then has to be filled" {
  changed = two_running()
    .with_favorites(["p1"], Map())
    .with_resources([resource("p3", :project), resource("p1", :project, ["p3"])], Map())

  expect changed.running() == ["p2", "p3"]
  expect changed.with_favorites(["p1"], Map()).running() == ["p1", "p3"]
}

test "what one running resource needs doesn't push out another whose own needs fit" {
  resources = [
    resource("p3", :project),
    resource("job", :automation),
    resource("p1", :project, ["p3"]),
    resource("p2", :project, ["job"]),
  ]

  expect two_running().with_resources(resources, Map()).running() == ["job", "p2", "p3"]
}

test "a paused favorite doesn't push out a running resource whose needs fit" {
  // The favorite couldn't run when it was chosen, and by the time it could there was no room.
  waiting = two_running()
    .with_resources([resource("hook", :integration), resource("best", :project, ["hook"])], Map())
    .with_favorites(["best"], Map())
    .with_resources([resource("best", :project)], Map())

  expect waiting.running() == ["p1", "p2"]
  resources = [resource("job", :automation), resource("p1", :project, ["job"])]
  expect waiting.with_resources(resources, Map()).running() == ["job", "p1", "p2"]
}

test "of two running resources that can't both stay, the favorite does" {
  resources = [
    resource("p3", :project),
    resource("p4", :project),
    resource("p1", :project, ["p3"]),
    resource("p2", :project, ["p4"]),
  ]

  expect two_running().with_resources(resources, Map()).running() == ["p1", "p3"]
  expect two_running().with_favorites(["p2"], Map()).with_resources(resources, Map()).running()
    == ["p2", "p4"]
}
