// The order in which a customer's resources get to be active.
import ./inventory { Inventory }
import ./limits { Limits }
import ./selection { honors, is_settled, is_within_limits }

// When each resource was last used, by its id. One that has never been used has no entry.
pub type LastUses = Map<Text, Moment>

// Picks the active set. `protected` comes first, then the favorites, and then the rest. `running`
// has a flag for each resource, which says whether it's active now.
pub fn pick(
  owned: Inventory,
  limits: Limits,
  protected: [Size],
  running: [Bool],
  last_uses: LastUses,
) -> List<Bool> {
  claim is_settled(owned.nodes, limits, result)
  claim honors(owned.nodes, limits, result, protected)
  claim if protected.is_empty() { honors_favorites(owned, limits, result) }

  ranking = protected + owned.favorites + by_use(owned, running, last_uses)

  selection.choose(owned.nodes, limits, ranking)
}

// Picks the active set when the running resources may have come to need others. Each holds its
// place while their needs are fitted into the spare room. Only the places of those whose needs
// don't fit are given out again, and they have the first claim on them.
pub fn pick_around(
  owned: Inventory,
  limits: Limits,
  running: [Bool],
  last_uses: LastUses,
) -> List<Bool> {
  proved require running.size == owned.nodes.size and is_within_limits(owned.nodes, limits, running)
  claim is_settled(owned.nodes, limits, result)

  ranking = owned.favorites + by_use(owned, running, last_uses)
  were_running = ranking.filter(at => running[at])
  staying = selection.choose_beside(owned.nodes, limits, were_running, running)
  selection.choose(owned.nodes, limits, positions_of(staying) + were_running + ranking)
}

// A favorite is paused only if it can't be active beside the active favorites listed before it.
pub spec fn honors_favorites(owned: Inventory, limits: Limits, active: [Bool]) -> Bool {
  every count in 0..=owned.favorites.size {
    honors(owned.nodes, limits, active, owned.favorites[..count])
  }
}

// Every resource: running before paused, then the most recently used, and then by id.
fn by_use(owned: Inventory, running: [Bool], last_uses: LastUses) -> List<Size> {
  claim every at in 0..owned.nodes.size { result.has(at) }

  times = owned.ids.map(id => last_uses.get(id).map(time => copy time))
  var positions = List<Size>()
  for at in 0..owned.nodes.size { positions.push(at) }
  positions.sort_with((a, b) => {
    if running[a] != running[b] { return running[a] }
    if times[a] != times[b] { return is_later(times[a], times[b]) }
    owned.ids[a] < owned.ids[b]
  })

  positions
}

fn is_later(a: Moment?, b: Moment?) -> Bool { (a else return false) > (b else return true) }

pub fn positions_of(flags: [Bool]) -> List<Size> {
  claim every at, is_set in flags { result.has(at) == is_set }
  claim every at in result { at < flags.size }

  var positions = List<Size>()
  for at, is_set in flags {
    if is_set { positions.push(at) }
  }

  positions
}
