// The order in which a customer's resources get to be active.
import ./inventory { Inventory }
import ./limits { Limits }
import ./selection {
  Node, fits, has, has_all_needs, honors, honors_beside, is_subset_among, is_allowed, is_maximal,
  is_settled, is_subset, is_within_limits,
}

// When each resource was last used, by its id. One that has never been used has no entry.
pub type LastUses = Map<Text, Moment>

// Picks the active set. `protected` comes first, then the favorites, then what's running, and then
// the rest. `running` has a flag for each resource, which says whether it's active now.
pub fn pick(
  owned: Inventory,
  limits: Limits,
  protected: [Size],
  running: [Bool],
  last_uses: LastUses,
) -> List<Bool> {
  claim is_settled(owned.nodes, limits, result) and is_maximal(owned.nodes, limits, result)
  claim honors(owned.nodes, limits, result, protected)
  claim every count in 0..=owned.favorites.size {
    honors(owned.nodes, limits, result, protected + owned.favorites[..count])
  }

  claim if protected.is_empty() {
    honors_favorites(owned, limits, result)
      and yields_only_to_favorites(owned, limits, running, result)
  }

  everything = by_use(owned, last_uses)
  were_running = everything.filter(at => running[at])
  ranking = protected + owned.favorites + were_running[..] + everything[..]
  active = selection.choose(owned.nodes, limits, ranking)
  prove honors(owned.nodes, limits, active, protected + owned.favorites + were_running)
  active
}

// Picks the active set when the running resources may have come to need others. Each holds its
// place while their needs are fitted into the spare room. Only the places of those whose needs
// don't fit are given out again, and they have the first claim on them.
pub fn pick_around(
  owned: Inventory,
  limits: Limits,
  running: [Bool],
  last_uses: LastUses,
) -> List<Bool> {
  proved require running.size == owned.nodes.size and is_within_limits(owned.nodes, limits, running)
  claim is_settled(owned.nodes, limits, result) and is_maximal(owned.nodes, limits, result)
  claim spares_what_fits(owned.nodes, limits, running, result)

  // Nor could one that's paused be active beside all of those that stay.
  claim every other: List<Bool> {
    if is_allowed(owned.nodes, limits, other) and has_running_of(running, result, other) {
      has_running_of(running, other, result)
    }
  }

  ranking = owned.favorites + by_use(owned, last_uses)
  were_running = ranking.filter(at => running[at])
  staying = selection.choose_beside(owned.nodes, limits, were_running, running)
  holders = were_running.filter(at => staying[at])
  full_ranking = holders[..] + were_running[..] + ranking
  active = selection.choose(owned.nodes, limits, full_ranking)

  // The holders rank first, and `staying` shows that they fit together, so they're all active.
  prove every at, is_running in running { were_running.has(at) == is_running }
  prove honors_beside(owned.nodes, limits, staying, were_running, running)
  proof selection.what_fits_is_allowed(owned.nodes, limits, staying, running)
  prove full_ranking[..holders.size] == holders
  prove has_running_of(running, staying, active)
  prove honors(owned.nodes, limits, active, holders + were_running)
  active
}

// A running node is paused only if its needs had no spare room. That is, those that stay include a
// set which fits while every running node holds its place, and which no other could join that way.
pub spec fn spares_what_fits(
  nodes: [Node],
  limits: Limits,
  running: [Bool],
  active: [Bool],
) -> Bool {
  any staying: List<Bool> {
    has_running_of(running, staying, active)
      and fits(nodes, limits, staying, running)
      and every other: List<Bool> {
        if fits(nodes, limits, other, running) and is_subset(staying, other) {
          has_running_of(running, other, staying)
        }
      }
  }
}

pub proof fn what_needs_nothing_new_stays(
  nodes: [Node],
  limits: Limits,
  running: [Bool],
  active: [Bool],
  part: [Bool],
) {
  require running.size == nodes.size, spares_what_fits(nodes, limits, running, active)
  require is_subset(part, running), has_all_needs(nodes, part)
  claim is_subset(part, active)

  prove every staying: List<Bool> {
    if fits(nodes, limits, staying, running) {
      any both: List<Bool> {
        fits(nodes, limits, both, running) and is_subset(staying, both) and is_subset(part, both)
      }
    }
  } by {
    selection.held_nodes_can_join(nodes, limits, staying, running, part)
  }
}

// Every running node that's in `smaller` is in `larger` too.
pub spec fn has_running_of(running: [Bool], smaller: [Bool], larger: [Bool]) -> Bool {
  every at in 0..running.size {
    if running[at] and has(smaller, at) { has(larger, at) }
  }
}

// A favorite is paused only if it can't be active beside the active favorites listed before it.
pub spec fn honors_favorites(owned: Inventory, limits: Limits, active: [Bool]) -> Bool {
  every count in 0..=owned.favorites.size {
    honors(owned.nodes, limits, active, owned.favorites[..count])
  }
}

// A favorite stays paused only if it can't be active beside all that was running and the active
// favorites listed before it.
pub spec fn restores_favorites_first(
  owned: Inventory,
  limits: Limits,
  running: [Bool],
  active: [Bool],
) -> Bool {
  every count in 0..=owned.favorites.size {
    every other: List<Bool> {
      if is_allowed(owned.nodes, limits, other)
          and is_subset(running, other)
          and is_subset_among(owned.favorites[..count], active, other) {
        is_subset_among(owned.favorites[..count], other, active)
      }
    }
  }
}

// A running resource is paused only if it can't be active beside the active favorites and the
// running resources that stay.
pub spec fn yields_only_to_favorites(
  owned: Inventory,
  limits: Limits,
  running: [Bool],
  active: [Bool],
) -> Bool {
  every other: List<Bool> {
    if is_allowed(owned.nodes, limits, other)
        and is_subset_among(owned.favorites, active, other)
        and has_running_of(running, active, other) {
      has_running_of(running, other, active)
    }
  }
}

// Every resource: the most recently used first, and then by id.
fn by_use(owned: Inventory, last_uses: LastUses) -> List<Size> {
  claim every at in 0..owned.nodes.size { result.has(at) }

  times = owned.ids.map(id => last_uses.get(id).map(time => copy time))
  var positions = List<Size>()
  for at in 0..owned.nodes.size { positions.push(at) }
  positions.sort_with((a, b) => {
    if times[a] != times[b] { return is_later(times[a], times[b]) }
    owned.ids[a] < owned.ids[b]
  })

  positions
}

fn is_later(a: Moment?, b: Moment?) -> Bool { (a else return false) > (b else return true) }
