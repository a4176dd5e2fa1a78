// A customer's resources, their limits, and which resources are active under those limits.
import server/store
import ./catalog { Subscription }
import ./ids { Id }
import ./inventory { Inventory, Resource, lacks_only }
import ./limits { Kind, Limits, is_downgrade }
import ./ranking {
  LastUses, has_running_of, spares_what_fits, honors_favorites, pick, pick_around,
  restores_favorites_first, yields_only_to_favorites,
}
import ./selection {
  Node, active_count, check_settled, has, has_all_needs, is_allowed, is_maximal, is_subset,
}

pub type Account {
  pub readonly owned: Inventory,
  pub readonly limits: Limits,
  pub readonly active: List<Bool>,  // a flag for each resource
  pub readonly way_back: WayBack?,  // none unless the last change was a downgrade
}
  // Every count is within its limit, nothing active depends on something paused, and no paused
  // resource could be restored alone.
  claim check_settled(@owned.nodes, @limits, @active)
  claim if @way_back is some(back) { check_settled(@owned.nodes, back.limits, back.active) }

pub Account is store.Row

// How things stood before a downgrade. `subscription` is none if that was saved by a release that
// didn't record it. state/way_back.stet says which check covers what.
pub data WayBack { limits: Limits, active: List<Bool>, subscription: Subscription? = none }

// A change from one subscription to another, which gives these limits.
pub data Move { from: Subscription, to: Subscription, limits: Limits }

// The old limits are enough to go straight back, but only the old subscription outranks a choice
// of favorites.
fn WayBack.is_return(self, move: Move, has_choice: Bool) -> Bool {
  @limits == move.limits and (not has_choice or @subscription is none or @subscription == move.to)
}

pub fn Account.new(limits: Limits) -> Account {
  Account { owned: Inventory(), limits, active: [], way_back: none }
}

// Returns the account as it would be under another subscription. Any `favorites` replace its own in
// the same step, so a downgrade's way back leads to how things stood before both.
pub fn Account.under(
  self,
  move: Move,
  last_uses: LastUses,
  favorites: List<Id>? = none,
) -> Account {
  claim if succeeds {
    result.limits == move.limits
      and moves_fairly(self, result, move.to, has_choice: favorites is not none)
  }

  claim if favorites is none { succeeds and result.owned == @owned }
  claim if succeeds and favorites is none and move.limits == @limits { result == self }
  claim if succeeds and favorites is some(chosen) {
    result.owned == @owned.with_favorites(chosen)
      and if move.limits == @limits { result == @with_favorites(chosen, last_uses) }
  }

  limits = move.limits

  // A repeated request mustn't lose the way back.
  if limits == @limits {
    return @with_favorites(favorites else return self, last_uses)
  }

  owned = if favorites is some(chosen) { @owned.with_favorites(chosen) } else { copy @owned }
  is_shrinking = is_downgrade(@limits, limits)
  active = if @way_back is some(back) and back.is_return(move, has_choice: favorites is not none) {
    copy back.active
  } else {
    may_pause = is_shrinking or favorites is not none
    protected = if may_pause { List<Size>() } else { positions_of(@active) }
    pick(owned, limits, protected, @active, last_uses)
  }

  left = WayBack { limits: @limits, active: @active, subscription: move.from }
  Account { owned, limits, active, way_back: if is_shrinking { some(left) } else { none } }
}

// Going straight back restores the old set. Otherwise, a downgrade honors the favorites and pauses
// no more than it then has to, and so does an upgrade that comes with a choice of favorites. Any
// other upgrade pauses nothing, and gives its room to the favorites first. None of those leaves
// anything paused that would fit.
pub spec fn moves_fairly(
  before: Account,
  after: Account,
  to: Subscription,
  has_choice: Bool,
) -> Bool {
  if after.limits == before.limits { return true }
  if not has_choice and after.owned != before.owned { return false }
  if before.way_back is some(back) and back.limits == after.limits {
    is_elsewhere = back.subscription is some(left) and left != to
    if not (has_choice and is_elsewhere) { return after.active == back.active }
  }

  is_maximal(after.owned.nodes, after.limits, after.active)
    and if has_choice or is_downgrade(before.limits, after.limits) {
      honors_favorites(after.owned, after.limits, after.active)
        and yields_only_to_favorites(after.owned, after.limits, before.active, after.active)
    } else {
      is_subset(before.active, after.active)
        and restores_favorites_first(after.owned, after.limits, before.active, after.active)
    }
}

// Adds or updates resources. What's active stays so, unless there's no room for what it now needs.
pub fn Account.with_resources(self, resources: [Resource], last_uses: LastUses) -> Account {
  claim if succeeds {
    result.limits == @limits and result.owned == @owned.with_resources(resources)
  }

  // An update that only reports uses pauses nothing, restores nothing and keeps the way back.
  claim if succeeds and @owned.learns_nothing_from(resources) { result == self }

  claim if succeeds {
    spares_what_fits(
      result.owned.nodes,
      @limits,
      padded(@active, result.active.size),
      result.active,
    )
  }

  claim if succeeds {
    result == self or is_maximal(result.owned.nodes, @limits, result.active)
  }

  // Whatever depends only on what was running keeps running.
  claim if succeeds {
    every part: List<Bool> {
      if is_subset(part, @active) and has_all_needs(result.owned.nodes, part) {
        is_subset(part, result.active)
      }
    }
  }

  // Nothing is paused that could be active beside the running resources that stay.
  claim if succeeds {
    every other: List<Bool> {
      if is_allowed(result.owned.nodes, @limits, other)
          and has_running_of(@active, result.active, other) {
        has_running_of(@active, other, result.active)
      }
    }
  }

  owned = @owned.with_resources(resources)
  if owned == @owned { return self }

  running = padded(@active, owned.nodes.size)
  prove every kind: Kind {
    active_count(owned.nodes, running, kind) == active_count(@owned.nodes, @active, kind)
  } by {
    selection.paused_additions_take_no_room(@owned.nodes, @active, owned.nodes, running, kind)
  }

  active = pick_around(owned, @limits, running, last_uses)
  prove every part: List<Bool> {
    if is_subset(part, @active) and has_all_needs(owned.nodes, part) { is_subset(part, active) }
  } by {
    ranking.what_needs_nothing_new_stays(owned.nodes, @limits, running, active, part)
  }

  Account { owned, limits: @limits, active, way_back: none }
}

// Removes a resource, and gives any room that it leaves to those that are paused.
pub fn Account.without(self, removed: Size, last_uses: LastUses) -> Account {
  claim if succeeds {
    result.limits == @limits and result.owned == @owned.without(removed)
  }

  claim fails == any at, node in @owned.nodes { at != removed and node.needs.has(removed) }

  // A removal pauses nothing, and restores all that then fits, with the favorites first.
  claim if succeeds { is_subset(@active.without(removed), result.active) }
  claim if succeeds {
    is_maximal(result.owned.nodes, @limits, result.active)
      and restores_favorites_first(result.owned, @limits, @active.without(removed), result.active)
  }

  owned = @owned.without(removed)
  var running = copy @active
  running.remove(removed)
  proof removal_stays_allowed(@owned.nodes, owned.nodes, @limits, @active, removed)
  active = pick(owned, @limits, positions_of(running), running, last_uses)
  Account { owned, limits: @limits, active, way_back: none }
}

proof fn removal_stays_allowed(
  nodes: [Node],
  fewer: [Node],
  limits: Limits,
  active: [Bool],
  removed: Size,
) {
  require removed < nodes.size, lacks_only(fewer, nodes, removed), is_allowed(nodes, limits, active)
  claim is_allowed(fewer, limits, active.without(removed))

  prove every kind: Kind {
    active_count(fewer, active.without(removed), kind) <= active_count(nodes, active, kind)
  } by {
    removal_adds_nothing(nodes, fewer, active, removed, kind, fewer.size)
  }
}

proof fn removal_adds_nothing(
  nodes: [Node],
  fewer: [Node],
  active: [Bool],
  removed: Size,
  kind: Kind,
  size: Int,
) {
  require removed < nodes.size, lacks_only(fewer, nodes, removed), active.size == nodes.size
  require 0 <= size <= fewer.size
  claim range_list(0, size).count(at => has(active.without(removed), at) and fewer[at].kind == kind)
    <= range_list(0, if size < removed { size } else { size + 1 })
      .count(at => has(active, at) and nodes[at].kind == kind)

  if size > 0 {
    removal_adds_nothing(nodes, fewer, active, removed, kind, size - 1)
  }
}

// Replaces the favorites, which take the places of other resources if they have to.
pub fn Account.with_favorites(self, favorites: [Id], last_uses: LastUses) -> Account {
  claim if succeeds {
    result.limits == @limits
      and result.owned == @owned.with_favorites(favorites)
      and honors_favorites(result.owned, @limits, result.active)
      and yields_only_to_favorites(result.owned, @limits, @active, result.active)
      and is_maximal(result.owned.nodes, @limits, result.active)
  }

  owned = @owned.with_favorites(favorites)
  active = pick(owned, @limits, [], @active, last_uses)
  if owned == @owned and active == @active { return self }
  Account { owned, limits: @limits, active, way_back: none }
}

// The ids that a change paused, in the order that they were registered. That includes any new
// resource that starts out paused.
pub fn Account.pauses_since(self, before: Account) -> List<Text> {
  claim every id: Text { result.has(id) == is_pause(before, self, id) }

  was_paused = Set.of(before.ids_that_are(active: false))
  @ids_that_are(active: false).filter(id => not was_paused.has(id))
}

// The ids that a change restored, in the same order.
pub fn Account.restores_since(self, before: Account) -> List<Text> {
  claim every id: Text { result.has(id) == is_restore(before, self, id) }

  was_paused = Set.of(before.ids_that_are(active: false))
  @ids_that_are(active: true).filter(id => was_paused.has(id))
}

// The paused ids that a change removed, in the same order.
pub fn Account.removals_since(self, before: Account) -> List<Text> {
  claim every id: Text { result.has(id) == is_removal(before, self, id) }

  if @owned.ids == before.owned.ids { return [] }  // as after most changes, and far quicker
  kept = Set.of(@owned.ids)
  before.ids_that_are(active: false).filter(id => not kept.has(id))
}

pub spec fn is_pause(before: Account, after: Account, id: Text) -> Bool {
  after.has_resource(id, active: false) and not before.has_resource(id, active: false)
}

pub spec fn is_restore(before: Account, after: Account, id: Text) -> Bool {
  after.has_resource(id, active: true) and before.has_resource(id, active: false)
}

pub spec fn is_removal(before: Account, after: Account, id: Text) -> Bool {
  before.has_resource(id, active: false) and not after.owned.ids.has(id)
}

pub spec fn Account.has_resource(self, id: Text, active: Bool) -> Bool {
  any at in 0..@owned.ids.size { @owned.ids[at] == id and has(@active, at) == active }
}

pub fn Account.ids_that_are(self, active: Bool) -> List<Text> {
  claim every id: Text { result.has(id) == @has_resource(id, active) }

  var found = List<Text>()
  for at, id in @owned.ids {
    if @active[at] == active { found.push(id) }
  }

  found
}

// The flags, with the new resources after them as not running.
fn padded(flags: [Bool], size: Size) -> List<Bool> {
  claim result.size == max(size, flags.size)
  claim every at, is_set in result { is_set == has(flags, at) }
  claim if size == flags.size { result == flags }

  var longer = copy flags
  longer.grow_to(size, false)
  longer
}

fn positions_of(flags: [Bool]) -> List<Size> {
  claim every at, is_set in flags { result.has(at) == is_set }
  claim every at in result { at < flags.size }

  var positions = List<Size>()
  for at, is_set in flags {
    if is_set { positions.push(at) }
  }

  positions
}
