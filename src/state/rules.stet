// The rules that every change to the tables has to pass. They're stated apart from the code that
// makes the changes, so that one slip can't be in both. The way back's are in way_back.stet.
part of state

pub State is saved_state.Stored {
  fn rules(before: State, after: State, edit tx: Tx) {
    State { plans, add_ons, customers, last_uses: _, feed } = after

    is_fixed = plans.all_old_rows(before.plans, _ => false)
      and add_ons.all_old_rows(before.add_ons, _ => false)
    kept_catalog = tx.keeps_rule("what's published never changes", is_fixed)

    // Nothing in the catalog is ever edited or removed, so an old plan is there to go back to.
    proved require kept_catalog

    // An Account keeps within its own limits, so those have to be the right ones.
    limits_match = customers.all_changes(before.customers, (_, _, changed) => {
      customer = changed else return true
      due = after.limits_for(customer.subscription, customer.joined_at) catch _ { return false }
      customer.account.limits == due
    })

    tx.guard_rule("a customer's limits are those of their subscription", limits_match)
    if not tx.skips_proof {
      proved require if before.has_due_limits() { after.has_due_limits() }
    }

    // With the two rules above, this leaves a subscription as the only way for limits to change.
    joined_once = customers.all_changes(before.customers, (_, earlier, later) => {
      earlier is none or later is none or earlier?.joined_at == later?.joined_at
    })

    kept_joined_once = tx.keeps_rule("when a customer joined never changes", joined_once)
    proved require kept_joined_once

    has_way_back = customers.all_changes(before.customers, (_, earlier, later) => {
      keeps_way_back(earlier else return true, later else return true)
    })

    kept_way_back = tx.keeps_rule("the way back is kept until it's used", has_way_back)
    proved require kept_way_back

    if not tx.skips_proof {
      // The rows don't show whether favorites were sent, since the same list may be sent again.
      proved require every id: Text {
        if before.customers.row(id) is some(earlier) and customers.row(id) is some(later) {
          moves_fairly(earlier.account, later.account, later.subscription, has_choice: false)
            or moves_fairly(earlier.account, later.account, later.subscription, has_choice: true)
        }
      }

      proved require books_without_effect(before, after, tx.now)
      proved require puts_due_bookings_first(before, after, tx.now)
      proved require carries_out_as_booked(before, after, tx.now)
      proved require feed.follows(before.feed, tx.now)
      proved require records_every_change(before, after)
      proved require records_only_changes(before, after)
      proved require replays_exactly(before, after)
    }
  }
}

// The rule about limits.

spec fn State.has_due_limits(self) -> Bool {
  every id: Text {
    if @customers.row(id) is some(customer) {
      @gives(customer.subscription, customer.joined_at, customer.account.limits)
    }
  }
}

pub proof fn new_state_has_due_limits() { claim State {}.has_due_limits() }

// The rules about bookings.

spec fn is_due(customer: Customer, now: Moment) -> Bool {
  customer.booking is some(booking) and booking.effective_at <= now
}

// Making, replacing or cancelling a booking changes nothing else, unless it's cancelled by a move
// to another plan or version.
spec fn books_without_effect(before: State, after: State, now: Moment) -> Bool {
  every id: Text {
    if before.customers.row(id) is some(earlier)
        and after.customers.row(id) is some(later)
        and not is_due(earlier, now)
        and not identical(later.booking, earlier.booking) {
      if later.subscription.plan == earlier.subscription.plan
          and later.subscription.version == earlier.subscription.version {
        identical(later.subscription, earlier.subscription) and later.account == earlier.account
      } else {
        later.booking is none
      }
    }
  }
}

// Once a booking is due, nothing but that booking changes the customer, and nothing changes their
// uses.
spec fn puts_due_bookings_first(before: State, after: State, now: Moment) -> Bool {
  event = after.feed.added_since(before.feed)
  keeps_customers = every id: Text {
    if before.customers.row(id) is some(earlier) and is_due(earlier, now) {
      identical(after.customers.row(id), before.customers.row(id))
        or (event is some(added) and added.customer == id and added.cause is :booking)
    }
  }

  keeps_customers and every key: (Text, Text) {
    if before.customers.row(key.0) is some(earlier) and is_due(earlier, now) {
      after.last_uses.row(key) == before.last_uses.row(key)
    }
  }
}

// A booking takes effect only when it's due, and is then gone, so it can't do so again. It never
// brings a choice of favorites.
spec fn carries_out_as_booked(before: State, after: State, now: Moment) -> Bool {
  if after.feed.added_since(before.feed) is some(event) and event.cause is :booking {
    before.customers.row(event.customer) is some(earlier)
      and earlier.booking is some(booking)
      and booking.effective_at <= now
      and after.customers.row(event.customer) is some(later)
      and identical(later.subscription, booking.subscription)
      and later.booking is none
      and moves_fairly(earlier.account, later.account, later.subscription, has_choice: false)
  } else {
    true
  }
}

// The rules about the feed.

// A change that pauses or restores anything of a customer's adds an event for them.
spec fn records_every_change(before: State, after: State) -> Bool {
  every id: Text {
    if before.customers.row(id) is some(earlier)
        and after.customers.row(id) is some(later)
        and later.account != earlier.account {
      after.feed.added_since(before.feed)?.customer == id or every resource: Text {
        not is_pause(earlier.account, later.account, resource)
          and not is_restore(earlier.account, later.account, resource)
      }
    }
  }
}

// An event says just what its change did, and only a booking's may list nothing.
spec fn records_only_changes(before: State, after: State) -> Bool {
  event = after.feed.added_since(before.feed) else return true
  before.customers.row(event.customer) is some(earlier)
    and (event.cause is :booking
      or event.pauses.size + event.restores.size + event.removed.size > 0)
    and if after.customers.row(event.customer) is some(later) {
      event.describes(earlier.account, later.account)
    } else {
      event.describes_end_of(earlier.account)
    }
}

// A follower who knew what was paused before a change, and applies its event if it has one, knows
// what's paused after it. The exception is for an id that's registered twice, which no claim rules
// out.
spec fn replays_exactly(before: State, after: State) -> Bool {
  added = after.feed.added_since(before.feed)
  every customer: Text {
    every id: Text {
      was_paused = before.has_resource(customer, id, active: false)
      is_paused = after.has_resource(customer, id, active: false)
      if added is some(event) and event.customer == customer {
        is_paused == event.leaves_paused(id, was_paused)
          or (is_paused and after.has_resource(customer, id, active: true))
      } else {
        is_paused == was_paused
      }
    }
  }
}

spec fn State.has_resource(self, customer: Text, id: Text, active: Bool) -> Bool {
  @customers.row(customer) is some(found) and found.account.has_resource(id, active)
}
