// The stored data, and how a customer is changed in it. The rest of this module is in state/.
part state/requests, state/jobs, state/bookings, state/limits, state/rules, state/way_back

import error
import json { Json }
import server/http { Request, Response, SignedIn, Staff }
import server/jobs
import server/rules
import server/saved_state { Tx }
import server/store
import ./account { Account, Move, is_pause, is_restore, moves_fairly }
import ./catalog { AddOn, PlanVersion, Purchase, Subscription }
import ./feed { Cause, Feed }
import ./ids { Id }
import ./limits { Limits, is_downgrade, max_count }
import ./ranking { LastUses, honors_favorites }
import ./refusals { error_for }

pub data Booking is Json { subscription: Subscription, effective_at: Moment }

pub data Customer {
  joined_at: Moment,
  subscription: Subscription,
  account: Account,
  booking: Booking? = none,
}

pub data CustomerIndexes { booked_for: store.Due }

pub CustomerIndexes is store.Indexes<Text, Customer> {
  fn add_keys(edit self, _id: Text, customer: Customer) {
    @booked_for.add(customer.booking?.effective_at)
  }
}

pub type State {
  pub plans: store.Table<(Text, Int), PlanVersion> = store.Table(),  // by plan and version
  pub add_ons: store.Table<Text, AddOn> = store.Table(),
  pub customers: store.Table<Text, Customer, store.InMemory, CustomerIndexes> = store.Table(),
  // By customer and resource. These change often, so they're kept out of the customer's large row.
  pub last_uses: store.Table<(Text, Text), Moment> = store.Table(),
  pub feed: Feed = Feed(),
}

pub State is store.Tables

pub const database = saved_state.Database<State>.new()

pub fn State.customer(self, id: Str) -> Customer { error.found(@customers.get(id)) }

// The customer as they would be with another subscription, and any favorites that came with it.
// Previews, immediate changes and bookings all use this, so that they can't disagree.
pub fn State.resubscribed(
  self,
  before: Customer,
  subscription: Subscription,
  last_uses: LastUses,
  favorites: List<Id>? = none,
) -> Customer {
  // One row holds the subscription and the favorites, so neither is saved without the other.
  claim if succeeds { identical(result.subscription, subscription) }
  claim if succeeds and favorites is some(chosen) {
    result.account.owned == before.account.owned.with_favorites(chosen)
  }

  // Nobody loses their favorites to a change that sent none.
  claim if succeeds and favorites is none { result.account.owned == before.account.owned }

  limits = @limits_for(subscription, before.joined_at)
  move = Move { from: before.subscription, to: subscription, limits }
  account = before.account.under(move, last_uses, favorites) catch e { fail error_for(e) }
  keeps_plan = subscription.plan == before.subscription.plan
    and subscription.version == before.subscription.version
  Customer {
    ..before,
    subscription,
    account,
    booking: if keeps_plan { before.booking } else { none },
  }
}

// Replaces a customer, and tells the feed what that pauses, restores and removes.
pub fn State.save_customer(edit self, id: Str, take changed: Customer, cause: Cause, now: Moment) {
  before = @customer(id)
  @feed.record(id, cause, before.account, changed.account, now)
  @customers.put(id, changed)
}

// Removes a customer and their uses, and tells the feed which of their resources were paused.
pub fn State.remove_customer(edit self, id: Str, now: Moment) {
  // The row isn't copied, since this has to work when there's almost no memory left.
  error.found(@customers.read(id, customer => @feed.record_end_of(id, customer.account, now)))
  @customers.remove(id)
  for key in @last_uses.all().under(id).keys() { @last_uses.remove(key) }
}

pub fn State.last_uses_of(self, customer: Str) -> LastUses {
  var times = Map<Text, Moment>()
  for row in @last_uses.all().under(customer) { times[row.key().1] = row.value() }
  times
}
