// The checks of rule 4 in NOTES.md: going straight back after a downgrade restores the same set.
//
// The code is `Account.under` in account.stet. It saves a `WayBack` at each downgrade, and follows
// it if `WayBack.is_return` says so. Each check below states the rule apart from that code, on
// purpose, so don't make one call `is_return`.
//
// Two rules judge every change to the store, from `State.rules`:
// - `keeps_way_back` says when the way back is saved, kept and ended, and that a return to the very
//   subscription follows it. It's proved, and also runs.
// - `moves_fairly` says what's active after any change of limits, and so covers a return to another
//   subscription with the old limits. It's only proved. It's in account.stet, since it's also what
//   `Account.under` claims. There it knows whether a list was sent, which the store's rule can't.
//
// Three proofs go from one change to the whole trip:
// - `way_back_leads_back` is about any changes that pass `keeps_way_back`, whatever code made them.
// - `going_back_restores` is about `Account.under`, and adds the return to the old limits without
//   a list.
// - `list_decides_unless_returning` is about `State.resubscribed`, and says when the way back
//   doesn't apply.
part of state

// A downgrade saves the way back, and returning to the old subscription follows it. Only an edit to
// the resources, the favorites or what's active, or another change of limits, ends it before that.
fn keeps_way_back(before: Customer, after: Customer) -> Bool {
  earlier = before.account
  later = after.account
  if later.limits == earlier.limits {
    is_edited = later.owned != earlier.owned or later.active != earlier.active
    return if is_edited { later.way_back is none } else { later.way_back == earlier.way_back }
  }

  // New limits may come with new favorites, but not with other resources.
  if later.owned.ids != earlier.owned.ids or later.owned.nodes != earlier.owned.nodes {
    return false
  }

  if earlier.way_back is some(back)
      and back.limits == later.limits
      and later.active != back.active {
    // On another subscription, a list may have decided. `moves_fairly` judges that.
    if back.subscription is none or back.subscription == after.subscription { return false }
  }

  if not is_downgrade(earlier.limits, later.limits) { return later.way_back is none }
  leads_to(later, before)
}

// The account's way back is to how things stood for `start`.
fn leads_to(account: Account, start: Customer) -> Bool {
  account.way_back is some(saved)
    and saved.limits == start.account.limits
    and saved.active == start.account.active
    and saved.subscription == start.subscription
}

// `keeps_way_back` is enough: going straight back restores the same set, however many changes come
// between.
pub proof fn way_back_leads_back(start: Customer, between: [Customer], end: Customer) {
  require between.size > 0,
    is_downgrade(start.account.limits, between[0].account.limits),
    end.subscription == start.subscription,
    end.account.limits == start.account.limits
  require keeps_way_back(start, between[0]), keeps_way_back(between[between.size - 1], end)
  require every i in 1..between.size {
    keeps_way_back(between[i - 1], between[i])
      and between[i].account.limits == between[0].account.limits
      and between[i].account.owned == between[0].account.owned
      and between[i].account.active == between[0].account.active
  }

  claim end.account.active == start.account.active

  way_back_lasts(start, between, between.size - 1)
}

// The step for the proof above: a way back that no change touches still leads to the start.
proof fn way_back_lasts(start: Customer, between: [Customer], last: Size) {
  require last < between.size, leads_to(between[0].account, start)
  require every i in 1..between.size {
    between[i].account.way_back == between[i - 1].account.way_back
  }

  claim leads_to(between[last].account, start)

  if last > 0 { way_back_lasts(start, between, last - 1) }
}

// Going straight back after a downgrade restores exactly the same set, whatever was used meanwhile.
// On the old subscription, that's so whatever favorites are sent with either change.
pub proof fn going_back_restores(
  start: Account,
  down: Move,
  back: Move,
  uses_down: LastUses,
  uses_back: LastUses,
  sent_down: List<Id>?,
  sent_back: List<Id>?,
) {
  require is_downgrade(start.limits, down.limits), back.limits == start.limits
  require back.to == down.from or sent_back is none
  claim if start.under(down, uses_down, sent_down) returns downgraded {
    if downgraded.under(back, uses_back, sent_back) returns restored {
      restored.active == start.active
    }
  }
}

// After a downgrade, a list that's sent with any subscription but the old one is honored.
pub proof fn list_decides_unless_returning(
  state: State,
  start: Customer,
  smaller: Subscription,
  next: Subscription,
  uses_down: LastUses,
  uses_next: LastUses,
  sent_down: List<Id>?,
  chosen: List<Id>,
) {
  require next != start.subscription
  claim if state.resubscribed(start, smaller, uses_down, sent_down) returns downgraded {
    if is_downgrade(start.account.limits, downgraded.account.limits) {
      if state.resubscribed(downgraded, next, uses_next, chosen) returns moved {
        honors_favorites(moved.account.owned, moved.account.limits, moved.account.active)
      }
    }
  }
}
