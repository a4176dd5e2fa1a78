// The stored data, and how a customer is changed in it. The rest of this module is in state/.
part state/requests, state/jobs, state/bookings, state/limits

import error
import json { Json }
import server/http { Request, Response, SignedIn, Staff }
import server/jobs
import server/rules
import server/saved_state { Tx }
import server/store
import ./account { Account, Move, is_pause, is_restore, moves_fairly }
import ./catalog { AddOn, PlanVersion, Purchase, Subscription }
import ./feed { Cause, Feed }
import ./ids { Id }
import ./limits { Limits, is_downgrade, max_count }
import ./ranking { LastUses, honors_favorites }
import ./refusals { error_for }

pub data Booking is Json { subscription: Subscription, effective_at: Moment }

pub data Customer {
  joined_at: Moment,
  subscription: Subscription,
  account: Account,
  booking: Booking? = none,
}

pub data CustomerIndexes { booked_for: store.Due }

pub CustomerIndexes is store.Indexes<Text, Customer> {
  fn add_keys(edit self, _id: Text, customer: Customer) {
    @booked_for.add(customer.booking?.effective_at)
  }
}

pub type State {
  pub plans: store.Table<(Text, Int), PlanVersion> = store.Table(),  // by plan and version
  pub add_ons: store.Table<Text, AddOn> = store.Table(),
  pub customers: store.Table<Text, Customer, store.InMemory, CustomerIndexes> = store.Table(),
  // By customer and resource. These change often, so they're kept out of the customer's large row.
  pub last_uses: store.Table<(Text, Text), Moment> = store.Table(),
  pub feed: Feed = Feed(),
}

pub State is store.Tables

pub const database = saved_state.Database<State>.new()

pub fn State.customer(self, id: Str) -> Customer { error.found(@customers.get(id)) }

// The customer as they would be with another subscription, and any favorites that came with it.
// Previews, immediate changes and bookings all use this, so that they can't disagree.
pub fn State.resubscribed(
  self,
  before: Customer,
  subscription: Subscription,
  last_uses: LastUses,
  favorites: List<Id>? = none,
) -> Customer {
  // One row holds the subscription and the favorites, so neither is saved without the other.
  claim if succeeds { identical(result.subscription, subscription) }
  claim if succeeds and favorites is some(chosen) {
    result.account.owned == before.account.owned.with_favorites(chosen)
  }

  // Nobody loses their favorites to a change that sent none.
  claim if succeeds and favorites is none { result.account.owned == before.account.owned }

  limits = @limits_for(subscription, before.joined_at)
  move = Move { from: before.subscription, to: subscription, limits }
  account = before.account.under(move, last_uses, favorites) catch e { fail error_for(e) }
  keeps_plan = subscription.plan == before.subscription.plan
    and subscription.version == before.subscription.version
  Customer {
    ..before,
    subscription,
    account,
    booking: if keeps_plan { before.booking } else { none },
  }
}

// After a downgrade, a list that's sent with any subscription but the old one is honored.
pub proof fn list_decides_unless_returning(
  state: State,
  start: Customer,
  smaller: Subscription,
  next: Subscription,
  uses_down: LastUses,
  uses_next: LastUses,
  sent_down: List<Id>?,
  chosen: List<Id>,
) {
  require next != start.subscription
  claim if state.resubscribed(start, smaller, uses_down, sent_down) returns downgraded {
    if is_downgrade(start.account.limits, downgraded.account.limits) {
      if state.resubscribed(downgraded, next, uses_next, chosen) returns moved {
        honors_favorites(moved.account.owned, moved.account.limits, moved.account.active)
      }
    }
  }
}

// Replaces a customer, and tells the feed what that pauses, restores and removes.
pub fn State.save_customer(edit self, id: Str, take changed: Customer, cause: Cause, now: Moment) {
  before = @customer(id)
  @feed.record(id, cause, before.account, changed.account, now)
  @customers.put(id, changed)
}

// Removes a customer and their uses, and tells the feed which of their resources were paused.
pub fn State.remove_customer(edit self, id: Str, now: Moment) {
  // The row isn't copied, since this has to work when there's almost no memory left.
  error.found(@customers.read(id, customer => @feed.record_end_of(id, customer.account, now)))
  @customers.remove(id)
  for key in @last_uses.all().under(id).keys() { @last_uses.remove(key) }
}

pub fn State.last_uses_of(self, customer: Str) -> LastUses {
  var times = Map<Text, Moment>()
  for row in @last_uses.all().under(customer) { times[row.key().1] = row.value() }
  times
}

spec fn State.has_due_limits(self) -> Bool {
  every id: Text {
    if @customers.row(id) is some(customer) {
      @gives(customer.subscription, customer.joined_at, customer.account.limits)
    }
  }
}

pub proof fn new_state_has_due_limits() { claim State {}.has_due_limits() }

pub State is saved_state.Stored {
  fn rules(before: State, after: State, edit tx: Tx) {
    State { plans, add_ons, customers, last_uses: _, feed } = after

    is_fixed = plans.all_old_rows(before.plans, _ => false)
      and add_ons.all_old_rows(before.add_ons, _ => false)
    kept_catalog = tx.keeps_rule("what's published never changes", is_fixed)

    // Nothing in the catalog is ever edited or removed, so an old plan is there to go back to.
    proved require kept_catalog

    // An Account keeps within its own limits, so those have to be the right ones.
    limits_match = customers.all_changes(before.customers, (_, _, changed) => {
      customer = changed else return true
      due = after.limits_for(customer.subscription, customer.joined_at) catch _ { return false }
      customer.account.limits == due
    })

    tx.guard_rule("a customer's limits are those of their subscription", limits_match)
    if not tx.skips_proof {
      proved require if before.has_due_limits() { after.has_due_limits() }
    }

    // With the two rules above, this leaves a subscription as the only way for limits to change.
    joined_once = customers.all_changes(before.customers, (_, earlier, later) => {
      earlier is none or later is none or earlier?.joined_at == later?.joined_at
    })

    kept_joined_once = tx.keeps_rule("when a customer joined never changes", joined_once)
    proved require kept_joined_once

    has_way_back = customers.all_changes(before.customers, (_, earlier, later) => {
      keeps_way_back(earlier else return true, later else return true)
    })

    kept_way_back = tx.keeps_rule("the way back is kept until it's used", has_way_back)
    proved require kept_way_back

    if not tx.skips_proof {
      // The rows don't show whether favorites were sent, since the same list may be sent again.
      proved require every id: Text {
        if before.customers.row(id) is some(earlier) and customers.row(id) is some(later) {
          moves_fairly(earlier.account, later.account, later.subscription, has_choice: false)
            or moves_fairly(earlier.account, later.account, later.subscription, has_choice: true)
        }
      }

      proved require books_without_effect(before, after, tx.now)
      proved require puts_due_bookings_first(before, after, tx.now)
      proved require carries_out_as_booked(before, after, tx.now)
      proved require feed.follows(before.feed, tx.now)
      proved require records_every_change(before, after)
      proved require records_only_changes(before, after)
      proved require replays_exactly(before, after)
    }
  }
}

// Making, replacing or cancelling a booking changes nothing else, unless it's cancelled by a move
// to another plan or version.
spec fn books_without_effect(before: State, after: State, now: Moment) -> Bool {
  every id: Text {
    if before.customers.row(id) is some(earlier)
        and after.customers.row(id) is some(later)
        and not is_due(earlier, now)
        and not identical(later.booking, earlier.booking) {
      if later.subscription.plan == earlier.subscription.plan
          and later.subscription.version == earlier.subscription.version {
        identical(later.subscription, earlier.subscription) and later.account == earlier.account
      } else {
        later.booking is none
      }
    }
  }
}

spec fn is_due(customer: Customer, now: Moment) -> Bool {
  customer.booking is some(booking) and booking.effective_at <= now
}

// Once a booking is due, nothing but that booking changes the customer, and nothing changes their
// uses.
spec fn puts_due_bookings_first(before: State, after: State, now: Moment) -> Bool {
  event = after.feed.added_since(before.feed)
  keeps_customers = every id: Text {
    if before.customers.row(id) is some(earlier) and is_due(earlier, now) {
      identical(after.customers.row(id), before.customers.row(id))
        or (event is some(added) and added.customer == id and added.cause is :booking)
    }
  }

  keeps_customers and every key: (Text, Text) {
    if before.customers.row(key.0) is some(earlier) and is_due(earlier, now) {
      after.last_uses.row(key) == before.last_uses.row(key)
    }
  }
}

// A booking takes effect only when it's due, and is then gone, so it can't do so again. It never
// brings a choice of favorites.
spec fn carries_out_as_booked(before: State, after: State, now: Moment) -> Bool {
  if after.feed.added_since(before.feed) is some(event) and event.cause is :booking {
    before.customers.row(event.customer) is some(earlier)
      and earlier.booking is some(booking)
      and booking.effective_at <= now
      and after.customers.row(event.customer) is some(later)
      and identical(later.subscription, booking.subscription)
      and later.booking is none
      and moves_fairly(earlier.account, later.account, later.subscription, has_choice: false)
  } else {
    true
  }
}

// A change that pauses or restores anything of a customer's adds an event for them.
spec fn records_every_change(before: State, after: State) -> Bool {
  every id: Text {
    if before.customers.row(id) is some(earlier)
        and after.customers.row(id) is some(later)
        and later.account != earlier.account {
      after.feed.added_since(before.feed)?.customer == id or every resource: Text {
        not is_pause(earlier.account, later.account, resource)
          and not is_restore(earlier.account, later.account, resource)
      }
    }
  }
}

// An event says just what its change did, and only a booking's may list nothing.
spec fn records_only_changes(before: State, after: State) -> Bool {
  event = after.feed.added_since(before.feed) else return true
  before.customers.row(event.customer) is some(earlier)
    and (event.cause is :booking
      or event.pauses.size + event.restores.size + event.removed.size > 0)
    and if after.customers.row(event.customer) is some(later) {
      event.describes(earlier.account, later.account)
    } else {
      event.describes_end_of(earlier.account)
    }
}

// A follower who knew what was paused before a change, and applies its event if it has one, knows
// what's paused after it. The exception is for an id that's registered twice, which no claim rules
// out.
spec fn replays_exactly(before: State, after: State) -> Bool {
  added = after.feed.added_since(before.feed)
  every customer: Text {
    every id: Text {
      was_paused = before.has_resource(customer, id, active: false)
      is_paused = after.has_resource(customer, id, active: false)
      if added is some(event) and event.customer == customer {
        is_paused == event.leaves_paused(id, was_paused)
          or (is_paused and after.has_resource(customer, id, active: true))
      } else {
        is_paused == was_paused
      }
    }
  }
}

spec fn State.has_resource(self, customer: Text, id: Text, active: Bool) -> Bool {
  @customers.row(customer) is some(found) and found.account.has_resource(id, active)
}

// A downgrade saves the way back, and returning to the old subscription follows it. Only an edit to
// the resources, the favorites or what's active, or another change of limits, ends it before that.
fn keeps_way_back(before: Customer, after: Customer) -> Bool {
  earlier = before.account
  later = after.account
  if later.limits == earlier.limits {
    is_edited = later.owned != earlier.owned or later.active != earlier.active
    return if is_edited { later.way_back is none } else { later.way_back == earlier.way_back }
  }

  // New limits may come with new favorites, but not with other resources.
  if later.owned.ids != earlier.owned.ids or later.owned.nodes != earlier.owned.nodes {
    return false
  }

  if earlier.way_back is some(back)
      and back.limits == later.limits
      and later.active != back.active {
    // On another subscription, a list may have decided. `moves_fairly` judges that.
    if back.subscription is none or back.subscription == after.subscription { return false }
  }

  if not is_downgrade(earlier.limits, later.limits) { return later.way_back is none }
  leads_to(later, before)
}

fn leads_to(account: Account, earlier: Customer) -> Bool {
  account.way_back is some(saved)
    and saved.limits == earlier.account.limits
    and saved.active == earlier.account.active
    and saved.subscription == earlier.subscription
}

// That rule is enough: going straight back restores the same set, however many changes come
// between.
pub proof fn way_back_leads_back(start: Customer, between: [Customer], end: Customer) {
  require between.size > 0,
    is_downgrade(start.account.limits, between[0].account.limits),
    end.subscription == start.subscription,
    end.account.limits == start.account.limits
  require keeps_way_back(start, between[0]), keeps_way_back(between[between.size - 1], end)
  require every i in 1..between.size {
    keeps_way_back(between[i - 1], between[i])
      and between[i].account.limits == between[0].account.limits
      and between[i].account.owned == between[0].account.owned
      and between[i].account.active == between[0].account.active
  }

  claim end.account.active == start.account.active

  way_back_lasts(start, between, between.size - 1)
}

proof fn way_back_lasts(start: Customer, between: [Customer], last: Size) {
  require last < between.size, leads_to(between[0].account, start)
  require every i in 1..between.size {
    between[i].account.way_back == between[i - 1].account.way_back
  }

  claim leads_to(between[last].account, start)

  if last > 0 { way_back_lasts(start, between, last - 1) }
}
