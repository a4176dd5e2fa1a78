import ./limits { Kind }

fn resource(id: Id, kind: Kind, take depends_on: List<Id> = []) -> Resource {
  Resource { id, kind, depends_on }
}

fn Account.running(self) -> List<Text> { @owned.ids_at(positions_of(@active)).sorted() }

const two_projects = Limits { projects: 2, automations: 1 }
const one_project = Limits { projects: 1, automations: 1 }

// The automation "big" needs both projects, and ranks above "small" by its id.
fn sample(limits: Limits) -> Account {
  resources = [
    resource("p1", :project),
    resource("p2", :project),
    resource("big", :automation, ["p1", "p2"]),
    resource("small", :automation, ["p1"]),
  ]

  Account(limits).with_resources(resources, Map())
}

test "a downgrade fills a slot that it frees, and going straight back undoes that" {
  expect sample(two_projects).running() == ["big", "p1", "p2"]
  smaller = sample(two_projects).under(one_project, Map())
  expect smaller.running() == ["p1", "small"]
  expect smaller.under(two_projects, Map()).running() == ["big", "p1", "p2"]
}

test "requests that change nothing keep the way back" {
  smaller = sample(two_projects)
    .under(one_project, Map())
    .under(one_project, Map())
    .with_resources([resource("big", :automation, ["p2", "p1"])], Map())
    .with_favorites([], Map())

  expect smaller.under(two_projects, Map()).running() == ["big", "p1", "p2"]
}

test "after another change, the old plan is an ordinary upgrade, which pauses nothing" {
  smaller = sample(two_projects).under(one_project, Map()).with_favorites(["big"], Map())
  larger = smaller.under(two_projects, Map())
  expect larger.running() == ["p1", "p2", "small"]
  expect larger.with_favorites(["big"], Map()).running() == ["big", "p1", "p2"]
}

test "a new resource waits for room, and gets it when another is removed" {
  full = sample(two_projects).with_resources([resource("a-new", :automation)], Map())
  expect full.running() == ["big", "p1", "p2"]
  expect full.without(2, Map()).running() == ["a-new", "p1", "p2"]
}

test "a resource that comes to need a paused one is paused, and so are its dependents" {
  changed = sample(one_project).with_resources([resource("p1", :project, ["p2"])], Map())
  expect changed.running() == ["p2"]
}
