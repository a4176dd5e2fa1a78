fn project(id: Id, take depends_on: List<Id> = []) -> Resource {
  Resource { id, kind: :project, depends_on }
}

fn sample() -> Inventory {
  Inventory().with_resources([project("a"), project("b", ["c", "c"]), project("c")])
}

test "dependencies may point forward, and registering again replaces them" {
  expect sample().nodes[1].needs == [2]
  expect sample().with_resources([project("b", ["c"])]) == sample()
  expect sample().with_resources([project("b", ["a"])]).nodes[1].needs == [0]
}

test "bad registrations and favorites are refused" {
  expect sample().with_resources([project("d", ["x"])]) fails :unknown_resource("x")
  expect sample().with_resources([project("d"), project("d")]) fails :repeated_resource("d")
  expect sample().with_resources([Resource { id: "a", kind: :automation }]) fails :kind_changed("a")
  expect sample().with_favorites(["x"]) fails :unknown_resource("x")
  expect sample().with_favorites(["a", "a"]) fails :repeated_resource("a")
}

test "after a removal, dependencies and favorites name the same resources" {
  smaller = sample().with_favorites(["c", "a", "b"]).without(0)
  expect smaller.ids == ["b", "c"]
  expect smaller.ids_at(smaller.nodes[0].needs) == ["c"]
  expect smaller.ids_at(smaller.favorites) == ["c", "b"]
}

test "a resource can't be removed while another needs it" {
  expect sample().without(2) fails :still_needed("b")
  expect Inventory().with_resources([project("a", ["a"])]).without(0) == Inventory()
}

test "each quota can be reached, but not passed" {
  full =
    Inventory().with_resources(List.filled_by(5_000, i => project("{i}", ["0", "1", "2", "3"])))
  expect full.with_resources([project("more")]) fails :over_quota
  expect full.with_resources([project("9", ["0", "1", "2", "3", "4"])]) fails :over_quota
}
