// Picks which resources are active, given their order of importance. A resource is known here by
// its position in a list of nodes, and a set of them is a flag for each position.
import ./limits { Kind, Limits }

// `needs` has the positions of the nodes that this one depends on. They may form cycles.
pub data Node { kind: Kind, needs: List<Size> }

pub spec fn active_count(nodes: [Node], active: [Bool], kind: Kind) -> Int {
  range_list(0, nodes.size).count(at => has(active, at) and nodes[at].kind == kind)
}

pub spec fn has(set: [Bool], at: Int) -> Bool { 0 <= at < set.size and set[at] }

pub spec fn is_within_limits(nodes: [Node], limits: Limits, active: [Bool]) -> Bool {
  every kind in Kind.all {
    if limits.on(kind) is some(limit) { active_count(nodes, active, kind) <= limit }
  }
}

pub spec fn has_all_needs(nodes: [Node], active: [Bool]) -> Bool {
  every at in 0..nodes.size {
    if has(active, at) {
      every need in nodes[at].needs { has(active, need) }
    }
  }
}

pub spec fn is_allowed(nodes: [Node], limits: Limits, active: [Bool]) -> Bool {
  active.size == nodes.size
    and is_within_limits(nodes, limits, active)
    and has_all_needs(nodes, active)
}

// The set is allowed, and wherever there's room, each paused node waits for another paused one.
pub spec fn is_settled(nodes: [Node], limits: Limits, active: [Bool]) -> Bool {
  is_allowed(nodes, limits, active) and every kind in Kind.all {
    is_full(nodes, limits, active, kind) or every at, node in nodes {
      node.kind != kind or has(active, at) or is_waiting(node, at, active)
    }
  }
}

spec fn is_waiting(node: Node, at: Int, active: [Bool]) -> Bool {
  any need in node.needs { need != at and not has(active, need) }
}

pub spec fn is_full(nodes: [Node], limits: Limits, active: [Bool], kind: Kind) -> Bool {
  limits.on(kind) is some(limit) and active_count(nodes, active, kind) >= limit
}

pub spec fn is_subset(smaller: [Bool], larger: [Bool]) -> Bool {
  every at in 0..smaller.size {
    if smaller[at] { has(larger, at) }
  }
}

// No paused nodes could be restored even together, as a cycle has to be.
pub spec fn is_maximal(nodes: [Node], limits: Limits, active: [Bool]) -> Bool {
  every other: List<Bool> {
    if is_allowed(nodes, limits, other) and is_subset(active, other) { is_subset(other, active) }
  }
}

// No allowed set has more of the wanted nodes, without giving up one of them that's active.
pub spec fn honors(nodes: [Node], limits: Limits, active: [Bool], wanted: [Size]) -> Bool {
  every other: List<Bool> {
    if is_allowed(nodes, limits, other) and is_subset_among(wanted, active, other) {
      is_subset_among(wanted, other, active)
    }
  }
}

pub spec fn is_subset_among(positions: [Size], smaller: [Bool], larger: [Bool]) -> Bool {
  every at in positions {
    if has(smaller, at) { has(larger, at) }
  }
}

pub fn count_active(nodes: [Node], active: [Bool], kind: Kind) -> Int {
  require active.size == nodes.size
  claim result == active_count(nodes, active, kind)

  var count = 0
  for at, node in nodes {
    if active[at] and node.kind == kind { count += 1 }
  }

  count
}

// `is_settled` in a form that can run, so that what's read from disk can be tested.
pub fn check_settled(nodes: [Node], limits: Limits, active: [Bool]) -> Bool {
  claim result == is_settled(nodes, limits, active)
  claim never panics

  if active.size != nodes.size { return false }
  for at, node in nodes {
    if active[at] and waits_for_another(node, at, active) { return false }
  }

  for kind in Kind.all {
    count = count_active(nodes, active, kind)
    if limits.on(kind) is some(limit) and count > limit { return false }
    if limits.has_room(kind, count) and not are_paused_waiting(nodes, active, kind) { return false }
  }

  true
}

fn are_paused_waiting(nodes: [Node], active: [Bool], kind: Kind) -> Bool {
  require active.size == nodes.size
  claim result == every at, node in nodes {
    node.kind != kind or has(active, at) or is_waiting(node, at, active)
  }

  for at, node in nodes {
    if node.kind == kind and not active[at] and not waits_for_another(node, at, active) {
      return false
    }
  }

  true
}

fn waits_for_another(node: Node, at: Size, active: [Bool]) -> Bool {
  claim result == is_waiting(node, at, active)

  node.needs.any(need => need != at and (need >= active.size or not active[need]))
}

// The next four are `active_count`, `is_within_limits`, `is_allowed` and `honors` for when the
// nodes that are `held` take up room even if they aren't active.
spec fn room_taken(nodes: [Node], active: [Bool], kind: Kind, held: [Bool]) -> Int {
  range_list(0, nodes.size)
    .count(at => (has(active, at) or has(held, at)) and nodes[at].kind == kind)
}

spec fn has_room_for(nodes: [Node], limits: Limits, active: [Bool], held: [Bool]) -> Bool {
  every kind in Kind.all {
    if limits.on(kind) is some(limit) { room_taken(nodes, active, kind, held) <= limit }
  }
}

pub spec fn fits(nodes: [Node], limits: Limits, active: [Bool], held: [Bool]) -> Bool {
  active.size == nodes.size
    and has_room_for(nodes, limits, active, held)
    and has_all_needs(nodes, active)
}

pub spec fn honors_beside(
  nodes: [Node],
  limits: Limits,
  active: [Bool],
  wanted: [Size],
  held: [Bool],
) -> Bool {
  every other: List<Bool> {
    if fits(nodes, limits, other, held) and is_subset_among(wanted, active, other) {
      is_subset_among(wanted, other, active)
    }
  }
}

// `counts` has the number of active or held nodes of each kind.
data Chosen { active: List<Bool>, counts: [Int; 3] }

spec fn is_counted(nodes: [Node], chosen: Chosen, held: [Bool]) -> Bool {
  every kind: Kind {
    chosen.counts[Int(kind)] == room_taken(nodes, chosen.active, kind, held)
  }
}

// Goes down the ranking, and makes each node active along with all that it needs, if they all fit.
pub fn choose(nodes: [Node], limits: Limits, ranking: [Size]) -> List<Bool> {
  // Every count is within its limit, and nothing active depends on something paused.
  claim is_allowed(nodes, limits, result)

  // If every node is ranked, none that's paused could be restored, alone or with others.
  claim if every at in 0..nodes.size { ranking.has(at) } { is_settled(nodes, limits, result) }
  claim if every at in 0..nodes.size { ranking.has(at) } { is_maximal(nodes, limits, result) }

  // A node is paused only if it can't be active beside the active nodes that rank above it.
  claim every count in 0..=ranking.size { honors(nodes, limits, result, ranking[..count]) }

  nothing = List.filled(nodes.size, false)
  active = choose_beside(nodes, limits, ranking, nothing)
  prove every other: List<Bool> {
    fits(nodes, limits, other, nothing) == is_allowed(nodes, limits, other)
  } by {
    nothing_held(nodes, limits, other, nothing)
  }

  prove honors(nodes, limits, active, ranking)
  proof honoring_all_is_maximal(nodes, limits, active, ranking)
  proof settled_means_none_can_be_restored(nodes, limits, active)
  active
}

proof fn honoring_all_is_maximal(nodes: [Node], limits: Limits, active: [Bool], wanted: [Size]) {
  require honors(nodes, limits, active, wanted)
  claim if every at in 0..nodes.size { wanted.has(at) } { is_maximal(nodes, limits, active) }
}

// Does the same while each node that's `held` takes up room, whether or not it becomes active.
pub fn choose_beside(nodes: [Node], limits: Limits, ranking: [Size], held: [Bool]) -> List<Bool> {
  proved require held.size == nodes.size and is_within_limits(nodes, limits, held)
  claim fits(nodes, limits, result, held)
  claim every count in 0..=ranking.size {
    honors_beside(nodes, limits, result, ranking[..count], held)
  }

  counts = [
    count_active(nodes, held, :project),
    count_active(nodes, held, :automation),
    count_active(nodes, held, :integration),
  ]

  var chosen = Chosen { active: List.filled(nodes.size, false), counts }
  prove every kind: Kind {
    room_taken(nodes, chosen.active, kind, held) == active_count(nodes, held, kind)
  }

  var rejected = List.filled(nodes.size, false)
  for place, wanted in ranking {
    // What's chosen so far is always an answer that could be given.
    invariant fits(nodes, limits, chosen.active, held) and is_counted(nodes, chosen, held)
    invariant every count in 0..=place {
      honors_beside(nodes, limits, chosen.active, ranking[..count], held)
    }

    // The active set only grows, so a node that didn't fit never will.
    invariant cannot_join(nodes, limits, chosen.active, rejected, held)

    // Nothing is active but the nodes that were wanted so far, and what those need.
    invariant every other: List<Bool> {
      if fits(nodes, limits, other, held)
          and is_subset_among(ranking[..place], chosen.active, other) {
        is_subset(chosen.active, other)
      }
    }

    chosen = with_node(nodes, limits, chosen, rejected, held, wanted) else {
      rejected[wanted] = true
      continue
    }
  }

  chosen.active
}

// None of the rejected nodes can be active beside all of those that are.
spec fn cannot_join(
  nodes: [Node],
  limits: Limits,
  active: [Bool],
  rejected: [Bool],
  held: [Bool],
) -> Bool {
  every other: List<Bool> {
    if fits(nodes, limits, other, held) and is_subset(active, other) {
      every at in 0..rejected.size { not (rejected[at] and has(other, at)) }
    }
  }
}

// Adds `wanted` and all that it needs, directly or not. Returns none if that would pass a limit.
// It gives up at a node that's been rejected, so that a large cycle isn't walked for each member.
fn with_node(
  nodes: [Node],
  limits: Limits,
  start: Chosen,
  rejected: [Bool],
  held: [Bool],
  wanted: Size,
) -> Chosen? {
  proved require fits(nodes, limits, start.active, held) and is_counted(nodes, start, held)
  proved require cannot_join(nodes, limits, start.active, rejected, held)
  claim if result is some(grown) {
    fits(nodes, limits, grown.active, held)
      and is_counted(nodes, grown, held)
      and is_subset(start.active, grown.active)
      and has(grown.active, wanted)
  }

  // It finds a way if there is one, and adds nothing that isn't needed.
  claim every other: List<Bool> {
    if fits(nodes, limits, other, held) and is_subset(start.active, other) and has(other, wanted) {
      result is some(grown) and is_subset(grown.active, other)
    }
  }

  var chosen = copy start, pending: List<Size> = [wanted]
  while pending.pop() is some(next) {
    invariant chosen.active.size == nodes.size and is_counted(nodes, chosen, held)
    invariant has_room_for(nodes, limits, chosen.active, held)
    invariant is_subset(start.active, chosen.active)
    invariant has(chosen.active, wanted) or pending.has(wanted)
    invariant every at in 0..nodes.size {
      if has(chosen.active, at) {
        every need in nodes[at].needs { has(chosen.active, need) or pending.has(need) }
      }
    }

    invariant every other: List<Bool> {
      if fits(nodes, limits, other, held)
          and is_subset(start.active, other)
          and has(other, wanted) {
        is_subset(chosen.active, other) and every at in pending { has(other, at) }
      }
    }

    if chosen.active[next] { continue }
    if rejected[next] { return none }
    node = nodes[next]
    spec was = chosen.active
    chosen.active[next] = true
    prove every kind: Kind {
      room_taken(nodes, chosen.active, kind, held)
        == room_taken(nodes, was, kind, held)
          + if kind == node.kind and not has(held, next) { 1 } else { 0 }
    } by {
      one_more_takes_room(nodes, was, next, kind, held)
    }

    prove every other: List<Bool> {
      if is_subset(chosen.active, other) {
        room_taken(nodes, chosen.active, node.kind, held)
          <= room_taken(nodes, other, node.kind, held)
      }
    } by {
      subset_has_fewer(nodes, chosen.active, other, node.kind, held)
    }

    if not held[next] {
      if not limits.has_room(node.kind, chosen.counts[Int(node.kind)]) { return none }
      chosen.counts[Int(node.kind)] += 1
    }

    pending.extend(node.needs)
  }

  chosen
}

pub spec fn can_restore_alone(nodes: [Node], limits: Limits, active: [Bool], at: Int) -> Bool {
  0 <= at < active.size
    and not active[at]
    and is_allowed(nodes, limits, active.with_item_at(at, true))
}

// `is_settled`, which is quick to test, says just what the specification does.
pub proof fn settled_means_none_can_be_restored(nodes: [Node], limits: Limits, active: [Bool]) {
  require is_allowed(nodes, limits, active)
  claim is_settled(nodes, limits, active)
    == every at in 0..nodes.size { not can_restore_alone(nodes, limits, active, at) }

  prove every at, node in nodes {
    if not active[at] {
      can_restore_alone(nodes, limits, active, at)
        == (not is_full(nodes, limits, active, node.kind)
          and every need in node.needs { need == at or has(active, need) })
    }
  } by {
    // Restoring a node adds one to the count of its own kind, and leaves the others alone.
    one_more_is_counted(nodes, active, at, :project)
    one_more_is_counted(nodes, active, at, :automation)
    one_more_is_counted(nodes, active, at, :integration)
  }
}

proof fn one_more_is_counted(nodes: [Node], active: [Bool], added: Int, kind: Kind) {
  require active.size == nodes.size, 0 <= added < nodes.size, not active[added]
  claim active_count(nodes, active.with_item_at(added, true), kind)
    == active_count(nodes, active, kind) + if kind == nodes[added].kind { 1 } else { 0 }
}

proof fn one_more_takes_room(nodes: [Node], active: [Bool], added: Int, kind: Kind, held: [Bool]) {
  require active.size == nodes.size, 0 <= added < nodes.size, not active[added]
  claim room_taken(nodes, active.with_item_at(added, true), kind, held)
    == room_taken(nodes, active, kind, held)
      + if kind == nodes[added].kind and not has(held, added) { 1 } else { 0 }
}

proof fn subset_has_fewer(
  nodes: [Node],
  smaller: [Bool],
  larger: [Bool],
  kind: Kind,
  held: [Bool],
) {
  require is_subset(smaller, larger)
  claim room_taken(nodes, smaller, kind, held) <= room_taken(nodes, larger, kind, held)
}

proof fn nothing_held(nodes: [Node], limits: Limits, active: [Bool], held: [Bool]) {
  require every is_held in held { not is_held }
  claim fits(nodes, limits, active, held) == is_allowed(nodes, limits, active)
}

pub proof fn what_fits_is_allowed(nodes: [Node], limits: Limits, active: [Bool], held: [Bool]) {
  require fits(nodes, limits, active, held)
  claim is_allowed(nodes, limits, active)
}

pub proof fn held_nodes_can_join(
  nodes: [Node],
  limits: Limits,
  active: [Bool],
  held: [Bool],
  part: [Bool],
) {
  require fits(nodes, limits, active, held), held.size == nodes.size
  require is_subset(part, held), has_all_needs(nodes, part)
  claim any both: List<Bool> {
    fits(nodes, limits, both, held) and is_subset(active, both) and is_subset(part, both)
  }

  spec joined = range_list(0, nodes.size).map(at => has(active, at) or has(part, at))
  prove every at: Int { has(joined, at) == (has(active, at) or has(part, at)) }
  prove every kind: Kind {
    room_taken(nodes, joined, kind, held) == room_taken(nodes, active, kind, held)
  }

  prove fits(nodes, limits, joined, held) and is_subset(active, joined) and is_subset(part, joined)
}

pub proof fn paused_additions_take_no_room(
  nodes: [Node],
  active: [Bool],
  more_nodes: [Node],
  more_active: [Bool],
  kind: Kind,
) {
  require active.size == nodes.size, more_nodes.size >= nodes.size
  require every at, node in nodes { more_nodes[at].kind == node.kind }
  require every at in 0..more_nodes.size { has(more_active, at) == has(active, at) }
  claim active_count(more_nodes, more_active, kind) == active_count(nodes, active, kind)

  prove range_list(nodes.size, more_nodes.size)
      .count(at => has(more_active, at) and more_nodes[at].kind == kind)
    == 0
}
