// One customer's resources: their ids, what each depends on, and which are favorites.
import server/store
import ./ids { Id }
import ./limits { Kind }
import ./selection { Node }

// These quotas keep the slowest selection well inside the time that one change may take.
pub const max_resources = 5_000
pub const max_dependencies = 20_000

// A resource has the same position in `ids` and in `nodes`. `favorites` has positions, with the
// most wanted first.
pub type Inventory {
  pub readonly ids: List<Text>,
  pub readonly nodes: List<Node>,
  pub readonly favorites: List<Size>,
}
  // Every dependency and every favorite is a resource that exists.
  claim @ids.size == @nodes.size
  claim every node in @nodes {
    every need in node.needs { need < @nodes.size }
  }
  claim every favorite in @favorites { favorite < @nodes.size }

pub Inventory is store.Row

// A resource to add or update. `depends_on` is none if it wasn't sent, which isn't the same as an
// empty list.
pub data Resource { id: Id, kind: Kind, depends_on: List<Id>? = none }

pub type Refusal =
  | unknown_resource(Text)
  | repeated_resource(Text)
  | kind_changed(Text)
  | still_needed(by_id: Text)
  | over_quota

pub fn Inventory.new() -> Inventory { Inventory { ids: [], nodes: [], favorites: [] } }

// Adds the resources that are new, and replaces each list of dependencies that's sent. They may
// name each other in any order.
pub fn Inventory.with_resources(take self, resources: [Resource]) -> Inventory {
  // Every resource keeps its position, its id and its kind.
  claim if succeeds {
    result.extends(old self) and result.favorites == (old self).favorites
  }

  // What's listed is stored as it was sent.
  claim if succeeds {
    every resource in resources {
      any at in 0..result.nodes.size {
        result.ids[at] == resource.id and is_stored(result.ids, result.nodes[at], resource)
      }
    }
  }

  // Unless its dependencies are sent, a resource has those that it had, and a new one has none.
  claim if succeeds {
    every at, node in result.nodes {
      sends_dependencies(resources, result.ids[at])
        or if at < (old self).nodes.size {
          node == (old self).nodes[at]
        } else {
          node.needs.is_empty()
        }
    }
  }

  claim if succeeds and (old self).learns_nothing_from(resources) { result == old self }

  refuse_repeats(resources.map(resource => resource.id))
  var positions = @positions()
  for done, resource in resources {
    invariant @ids.size == @nodes.size and is_index_of(@ids, positions)
    invariant every earlier in resources[..done] { positions.has(earlier.id) }
    invariant if (old self).learns_nothing_from(resources) {
      @ids == (old self).ids and @nodes == (old self).nodes
    }

    if positions.has(resource.id) { continue }
    positions[resource.id] = @ids.size
    @ids.push(resource.id)
    @nodes.push(Node { kind: resource.kind, needs: [] })
  }

  for done, resource in resources {
    invariant every i in 0..done {
      is_stored(@ids, @nodes[positions[resources[i].id]], resources[i])
    }

    position = positions[resource.id]
    if @nodes[position].kind != resource.kind { fail Refusal.kind_changed(resource.id) }
    sent = resource.depends_on else continue
    var needs = look_up(positions, sent).sorted()
    needs.dedup()
    prove every need in needs { need < @nodes.size }
    @nodes[position].needs = needs
  }

  if @ids.size > max_resources or @nodes.sum(node => node.needs.size) > max_dependencies {
    fail Refusal.over_quota
  }

  self
}

spec fn is_stored(ids: [Text], node: Node, resource: Resource) -> Bool {
  sent = resource.depends_on else return node.kind == resource.kind
  node.kind == resource.kind
    and every id in sent {
      any need in node.needs { need < ids.size and ids[need] == id }
    }
    and every need in node.needs {
      any id in sent { need < ids.size and ids[need] == id }
    }
}

spec fn sends_dependencies(resources: [Resource], id: Str) -> Bool {
  any resource in resources { resource.id == id and resource.depends_on is not none }
}

// The resources are all registered already, and no dependencies are sent for any of them.
pub spec fn Inventory.learns_nothing_from(self, resources: [Resource]) -> Bool {
  every resource in resources { @ids.has(resource.id) and resource.depends_on is none }
}

spec fn is_index_of(ids: [Text], positions: Map<Text, Size>) -> Bool {
  every id, at in positions { at < ids.size and ids[at] == id }
}

pub spec fn Inventory.extends(self, earlier: Inventory) -> Bool {
  @nodes.size >= earlier.nodes.size and every at, node in earlier.nodes {
    @ids[at] == earlier.ids[at] and @nodes[at].kind == node.kind
  }
}

// Removes a resource that no other depends on.
pub fn Inventory.without(take self, removed: Size) -> Inventory {
  claim fails == any at, node in (old self).nodes { at != removed and node.needs.has(removed) }
  claim if succeeds { result.ids == (old self).ids.without(removed) }
  claim if succeeds { lacks_only(result.nodes, (old self).nodes, removed) }
  claim if succeeds {
    result.favorites == renumbered((old self).favorites, removed)
  }

  for at, node in @nodes {
    if at != removed and node.needs.has(removed) { fail Refusal.still_needed(@ids[at]) }
  }

  @ids.remove(removed)
  @nodes.remove(removed)
  renumber(edit @favorites, removed)
  for edit node in @nodes { renumber(edit node.needs, removed) }
  self
}

pub fn Inventory.with_favorites(take self, favorites: [Id]) -> Inventory {
  claim if succeeds {
    result.ids == (old self).ids and result.nodes == (old self).nodes
  }

  claim if succeeds {
    result.favorites.size == favorites.size
      and every place, id in favorites { result.ids[result.favorites[place]] == id }
  }

  refuse_repeats(favorites)
  @favorites = look_up(@positions(), favorites)
  self
}

pub fn Inventory.ids_at(self, positions: [Size]) -> List<Text> {
  positions.map(at => copy @ids[at])
}

fn Inventory.positions(self) -> Map<Text, Size> {
  claim is_index_of(@ids, result)
  claim every id in @ids { result.has(id) }

  var positions = Map<Text, Size>()
  for at, id in @ids { positions[id] = at }
  positions
}

fn look_up(positions: Map<Text, Size>, wanted: [Id]) -> List<Size> {
  claim if succeeds {
    result.size == wanted.size and every place, id in wanted { positions.get(id) == result[place] }
  }

  wanted.map(id => positions.get(id) else fail Refusal.unknown_resource(id))
}

fn refuse_repeats(listed: [Id]) {
  claim if succeeds {
    every j in 0..listed.size {
      every i in 0..j { listed[i] != listed[j] }
    }
  }

  var seen = Set<Text>()
  for id in listed {
    if seen.has(id) { fail Refusal.repeated_resource(id) }
    seen.add(id)
  }
}

// The other nodes keep their order, their kinds and their dependencies.
pub spec fn lacks_only(nodes: [Node], earlier: [Node], removed: Size) -> Bool {
  nodes.size == earlier.size - 1 and every at, node in nodes {
    was = earlier[if at < removed { at } else { at + 1 }]
    node.kind == was.kind and node.needs == renumbered(was.needs, removed)
  }
}

spec fn renumbered(positions: [Size], removed: Size) -> [Int] {
  positions.filter(at => at != removed).map(at => if at > removed { at - 1 } else { at })
}

fn renumber(edit positions: List<Size>, removed: Size) {
  claim positions == renumbered(old positions, removed)

  positions.retain(at => at != removed)
  for edit at in positions {
    if at > removed { at -= 1 }
  }
}
