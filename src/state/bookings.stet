// When a booking is due, and what it then does to its customer.
part of state

fn State.due_booking(self, id: Str, now: Moment) -> Booking? {
  some(some(booking)) = @customers.read(id, customer => copy customer.booking) else return none
  if booking.effective_at <= now { booking } else { none }
}

// Whether a due booking's outcome can no longer change. Changes are saved in the order of their
// times, so any event since the booking's time shows that all of those before it are in this State.
fn State.is_certain_of(self, id: Str, now: Moment) -> Bool {
  booking = @due_booking(id, now) else return true
  @feed.has_event_since(booking.effective_at)
}

// The customer as they are by now. A booking that's due counts, even if it's not carried out yet.
fn State.customer_at(self, id: Str, now: Moment) -> Customer {
  claim if succeeds { not is_due(result, now) }
  claim if @customers.row(id) is some(stored) and not is_due(stored, now) {
    succeeds and identical(result, stored)
  }

  // A due booking gives the account that an immediate change would, including the way back.
  claim if succeeds
      and @customers.row(id) is some(stored)
      and stored.booking is some(booking)
      and booking.effective_at <= now {
    identical(result.subscription, booking.subscription)
      and result.account == @resubscribed(stored, booking.subscription, @last_uses_of(id)).account
  }

  before = @customer(id)
  booking = @due_booking(id, now) else return before
  @resubscribed(Customer { ..before, booking: none }, booking.subscription, @last_uses_of(id))
}

fn State.carry_out_booking(edit self, id: Str, now: Moment) {
  // It leaves the catalog, the uses and every other customer alone.
  claim identical(self, State { ..old self, customers: @customers, feed: @feed })
  claim every other: Text {
    other == id or identical(@customers.row(other), (old self).customers.row(other))
  }

  // What's saved is what a read would have shown.
  claim if succeeds and @customers.row(id) is some(saved) {
    identical(saved, (old self).customer_at(id, now))
  }

  if @due_booking(id, now) is none { return }
  @save_customer(id, @customer_at(id, now), :booking, now)
}
