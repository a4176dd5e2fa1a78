// Picks which resources are active, given their order of importance. A resource is known here by
// its position in a list of nodes, and a set of them is a flag for each position.
import ./limits { Kind, Limits }

// `needs` has the positions of the nodes that this one depends on. They may form cycles.
pub data Node { kind: Kind, needs: List<Size> }

pub spec fn active_count(nodes: [Node], active: [Bool], kind: Kind) -> Int {
  range_list(0, nodes.size).count(at => has(active, at) and nodes[at].kind == kind)
}

pub spec fn has(set: [Bool], at: Int) -> Bool { 0 <= at < set.size and set[at] }

pub spec fn is_within_limits(nodes: [Node], limits: Limits, active: [Bool]) -> Bool {
  every kind: Kind {
    if limits.on(kind) is some(limit) { active_count(nodes, active, kind) <= limit }
  }
}

pub spec fn has_all_needs(nodes: [Node], active: [Bool]) -> Bool {
  every at in 0..nodes.size {
    if has(active, at) {
      every need in nodes[at].needs { has(active, need) }
    }
  }
}

pub spec fn is_allowed(nodes: [Node], limits: Limits, active: [Bool]) -> Bool {
  active.size == nodes.size
    and is_within_limits(nodes, limits, active)
    and has_all_needs(nodes, active)
}

pub spec fn is_subset(smaller: [Bool], larger: [Bool]) -> Bool {
  every at in 0..smaller.size {
    if smaller[at] { has(larger, at) }
  }
}

// No allowed set has more of the wanted nodes, without giving up one of them that's active.
pub spec fn honors(nodes: [Node], limits: Limits, active: [Bool], wanted: [Size]) -> Bool {
  every other: List<Bool> {
    if is_allowed(nodes, limits, other) and is_subset_among(wanted, active, other) {
      is_subset_among(wanted, other, active)
    }
  }
}

pub spec fn is_subset_among(positions: [Size], smaller: [Bool], larger: [Bool]) -> Bool {
  every at in positions {
    if has(smaller, at) { has(larger, at) }
  }
}

// `counts` has the number of active nodes of each kind.
data Chosen { active: List<Bool>, counts: [Int; 3] }

spec fn is_counted(nodes: [Node], chosen: Chosen) -> Bool {
  every kind: Kind {
    chosen.counts[Int(kind)] == active_count(nodes, chosen.active, kind)
  }
}

// Goes down the ranking, and makes each node active along with all that it needs, if they all fit.
pub fn choose(nodes: [Node], limits: Limits, ranking: [Size]) -> List<Bool> {
  // Every count is within its limit, and nothing active depends on something paused.
  claim is_allowed(nodes, limits, result)

  // A node is paused only if it can't be active beside the active nodes that rank above it.
  claim every count in 0..=ranking.size { honors(nodes, limits, result, ranking[..count]) }

  var chosen = Chosen { active: List.filled(nodes.size, false), counts: [0; 3] }
  for place, wanted in ranking {
    invariant is_allowed(nodes, limits, chosen.active) and is_counted(nodes, chosen)
    invariant every count in 0..=place { honors(nodes, limits, chosen.active, ranking[..count]) }

    // Nothing is active but the nodes that were wanted so far, and what those need.
    invariant every other: List<Bool> {
      if is_allowed(nodes, limits, other)
          and is_subset_among(ranking[..place], chosen.active, other) {
        is_subset(chosen.active, other)
      }
    }

    chosen = with_node(nodes, limits, chosen, wanted) else continue
  }

  chosen.active
}

// Adds `wanted` and all that it needs, directly or not. Returns none if that would pass a limit.
fn with_node(nodes: [Node], limits: Limits, start: Chosen, wanted: Size) -> Chosen? {
  proved require is_allowed(nodes, limits, start.active) and is_counted(nodes, start)
  claim if result is some(grown) {
    is_allowed(nodes, limits, grown.active)
      and is_counted(nodes, grown)
      and is_subset(start.active, grown.active)
      and has(grown.active, wanted)
  }

  // It finds a way if there is one, and adds nothing that isn't needed.
  claim every other: List<Bool> {
    if is_allowed(nodes, limits, other) and is_subset(start.active, other) and has(other, wanted) {
      result is some(grown) and is_subset(grown.active, other)
    }
  }

  var chosen = copy start, pending: List<Size> = [wanted]
  while pending.pop() is some(next) {
    invariant chosen.active.size == nodes.size and is_counted(nodes, chosen)
    invariant is_within_limits(nodes, limits, chosen.active)
    invariant is_subset(start.active, chosen.active)
    invariant has(chosen.active, wanted) or pending.has(wanted)
    invariant every at in 0..nodes.size {
      if has(chosen.active, at) {
        every need in nodes[at].needs { has(chosen.active, need) or pending.has(need) }
      }
    }

    invariant every other: List<Bool> {
      if is_allowed(nodes, limits, other)
          and is_subset(start.active, other)
          and has(other, wanted) {
        is_subset(chosen.active, other) and every at in pending { has(other, at) }
      }
    }

    if chosen.active[next] { continue }
    node = nodes[next]
    spec was = chosen.active
    chosen.active[next] = true
    prove every kind: Kind {
      active_count(nodes, chosen.active, kind)
        == active_count(nodes, was, kind) + if kind == node.kind { 1 } else { 0 }
    } by {
      one_more_is_counted(nodes, was, next, kind)
    }

    prove every other: List<Bool> {
      if is_subset(chosen.active, other) {
        active_count(nodes, chosen.active, node.kind) <= active_count(nodes, other, node.kind)
      }
    } by {
      subset_has_fewer(nodes, chosen.active, other, node.kind)
    }

    if not limits.has_room(node.kind, chosen.counts[Int(node.kind)]) { return none }
    chosen.counts[Int(node.kind)] += 1
    pending.extend(node.needs)
  }

  chosen
}

proof fn one_more_is_counted(nodes: [Node], active: [Bool], added: Size, kind: Kind) {
  require active.size == nodes.size, added < nodes.size, not active[added]
  claim active_count(nodes, active.with_item_at(added, true), kind)
    == active_count(nodes, active, kind) + if kind == nodes[added].kind { 1 } else { 0 }
}

proof fn subset_has_fewer(nodes: [Node], smaller: [Bool], larger: [Bool], kind: Kind) {
  require is_subset(smaller, larger)
  claim active_count(nodes, smaller, kind) <= active_count(nodes, larger, kind)
}
