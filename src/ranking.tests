import ./ids { Id }
import ./inventory { Resource }

test "room goes to protected, favorite, running and recently used resources, and then by id" {
  order: List<Id> = ["protected", "wanted-most", "wanted", "running", "recent", "old", "a", "b"]
  owned = Inventory()
    .with_resources(order.reversed().map(id => Resource { id, kind: :project }))
    .with_favorites(["wanted-most", "wanted"])

  var last_uses = Map<Text, Moment>()
  last_uses["recent"] = Moment.epoch() + 1h
  last_uses["old"] = Moment.epoch() - 1h
  room = each(0..9)
  active =
    pick(owned, Limits { projects: room }, [7], owned.ids.map(id => id == "running"), last_uses)
  expect active == owned.ids.map(id => order[..room].any(kept => kept == id))
}
