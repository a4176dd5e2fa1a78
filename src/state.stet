// The stored data, and how a customer is changed in it. The rest of this module is in state/.
part state/requests, state/jobs, state/bookings, state/limits, state/rules

import error
import json { Json }
import server/http { Request, Response, SignedIn, Staff }
import server/jobs
import server/rules
import server/saved_state { Tx }
import server/store
import ./account { Account, Move, is_pause, is_restore, moves_fairly }
import ./catalog { AddOn, PlanVersion, Purchase, Subscription }
import ./feed { Cause, Feed }
import ./ids { Id }
import ./limits { Limits, is_downgrade, max_count }
import ./ranking { LastUses, honors_favorites }
import ./refusals { error_for }

pub data Booking is Json { subscription: Subscription, effective_at: Moment }

pub data Customer {
  joined_at: Moment,
  subscription: Subscription,
  account: Account,
  booking: Booking? = none,
}

pub data CustomerIndexes { booked_for: store.Due }

pub CustomerIndexes is store.Indexes<Text, Customer> {
  fn add_keys(edit self, _id: Text, customer: Customer) {
    @booked_for.add(customer.booking?.effective_at)
  }
}

pub type State {
  pub plans: store.Table<(Text, Int), PlanVersion> = store.Table(),  // by plan and version
  pub add_ons: store.Table<Text, AddOn> = store.Table(),
  pub customers: store.Table<Text, Customer, store.InMemory, CustomerIndexes> = store.Table(),
  // By customer and resource. These change often, so they're kept out of the customer's large row.
  pub last_uses: store.Table<(Text, Text), Moment> = store.Table(),
  pub feed: Feed = Feed(),
}

pub State is store.Tables

pub const database = saved_state.Database<State>.new()

pub fn State.customer(self, id: Str) -> Customer { error.found(@customers.get(id)) }

// The customer as they would be with another subscription, and any favorites that came with it.
// Previews, immediate changes and bookings all use this, so that they can't disagree.
pub fn State.resubscribed(
  self,
  before: Customer,
  subscription: Subscription,
  last_uses: LastUses,
  favorites: List<Id>? = none,
) -> Customer {
  // One row holds the subscription and the favorites, so neither is saved without the other.
  claim if succeeds { identical(result.subscription, subscription) }
  claim if succeeds and favorites is some(chosen) {
    result.account.owned == before.account.owned.with_favorites(chosen)
  }

  // Nobody loses their favorites to a change that sent none.
  claim if succeeds and favorites is none { result.account.owned == before.account.owned }

  limits = @limits_for(subscription, before.joined_at)
  move = Move { from: before.subscription, to: subscription, limits }
  account = before.account.under(move, last_uses, favorites) catch e { fail error_for(e) }
  keeps_plan = subscription.plan == before.subscription.plan
    and subscription.version == before.subscription.version
  Customer {
    ..before,
    subscription,
    account,
    booking: if keeps_plan { before.booking } else { none },
  }
}

// After a downgrade, a list that's sent with any subscription but the old one is honored.
pub proof fn list_decides_unless_returning(
  state: State,
  start: Customer,
  smaller: Subscription,
  next: Subscription,
  uses_down: LastUses,
  uses_next: LastUses,
  sent_down: List<Id>?,
  chosen: List<Id>,
) {
  require next != start.subscription
  claim if state.resubscribed(start, smaller, uses_down, sent_down) returns downgraded {
    if is_downgrade(start.account.limits, downgraded.account.limits) {
      if state.resubscribed(downgraded, next, uses_next, chosen) returns moved {
        honors_favorites(moved.account.owned, moved.account.limits, moved.account.active)
      }
    }
  }
}

// Replaces a customer, and tells the feed what that pauses, restores and removes.
pub fn State.save_customer(edit self, id: Str, take changed: Customer, cause: Cause, now: Moment) {
  before = @customer(id)
  @feed.record(id, cause, before.account, changed.account, now)
  @customers.put(id, changed)
}

// Removes a customer and their uses, and tells the feed which of their resources were paused.
pub fn State.remove_customer(edit self, id: Str, now: Moment) {
  // The row isn't copied, since this has to work when there's almost no memory left.
  error.found(@customers.read(id, customer => @feed.record_end_of(id, customer.account, now)))
  @customers.remove(id)
  for key in @last_uses.all().under(id).keys() { @last_uses.remove(key) }
}

pub fn State.last_uses_of(self, customer: Str) -> LastUses {
  var times = Map<Text, Moment>()
  for row in @last_uses.all().under(customer) { times[row.key().1] = row.value() }
  times
}

// A downgrade saves the way back, and returning to the old subscription follows it. Only an edit to
// the resources, the favorites or what's active, or another change of limits, ends it before that.
fn keeps_way_back(before: Customer, after: Customer) -> Bool {
  earlier = before.account
  later = after.account
  if later.limits == earlier.limits {
    is_edited = later.owned != earlier.owned or later.active != earlier.active
    return if is_edited { later.way_back is none } else { later.way_back == earlier.way_back }
  }

  // New limits may come with new favorites, but not with other resources.
  if later.owned.ids != earlier.owned.ids or later.owned.nodes != earlier.owned.nodes {
    return false
  }

  if earlier.way_back is some(back)
      and back.limits == later.limits
      and later.active != back.active {
    // On another subscription, a list may have decided. `moves_fairly` judges that.
    if back.subscription is none or back.subscription == after.subscription { return false }
  }

  if not is_downgrade(earlier.limits, later.limits) { return later.way_back is none }
  leads_to(later, before)
}

fn leads_to(account: Account, earlier: Customer) -> Bool {
  account.way_back is some(saved)
    and saved.limits == earlier.account.limits
    and saved.active == earlier.account.active
    and saved.subscription == earlier.subscription
}

// That rule is enough: going straight back restores the same set, however many changes come
// between.
pub proof fn way_back_leads_back(start: Customer, between: [Customer], end: Customer) {
  require between.size > 0,
    is_downgrade(start.account.limits, between[0].account.limits),
    end.subscription == start.subscription,
    end.account.limits == start.account.limits
  require keeps_way_back(start, between[0]), keeps_way_back(between[between.size - 1], end)
  require every i in 1..between.size {
    keeps_way_back(between[i - 1], between[i])
      and between[i].account.limits == between[0].account.limits
      and between[i].account.owned == between[0].account.owned
      and between[i].account.active == between[0].account.active
  }

  claim end.account.active == start.account.active

  way_back_lasts(start, between, between.size - 1)
}

proof fn way_back_lasts(start: Customer, between: [Customer], last: Size) {
  require last < between.size, leads_to(between[0].account, start)
  require every i in 1..between.size {
    between[i].account.way_back == between[i - 1].account.way_back
  }

  claim leads_to(between[last].account, start)

  if last > 0 { way_back_lasts(start, between, last - 1) }
}
