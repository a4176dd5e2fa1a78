// The functions that routes go through. They change the State only by `write_customer` and
// `write_catalog`, as package.stet requires.
part of state

// A request about one customer has to leave the catalog and every other customer alone.
// `change` is handed the customer's id, since the proof knows nothing of what a closure captures.
// A route that removes something passes `may_use_reserve`, to use the room that the store keeps for
// when it's full. Removing things is how room is made, even though it may add an event.
pub inline fn write_customer(
  request: Request,
  caller: SignedIn<Text>,
  customer: Str,
  may_use_reserve: Bool = false,
  change: fn(edit State, Str, Moment) -> Response fails error.Error,
) -> Response {
  loop {
    return database.write(request, caller, (state, tx) => {
      if state.due_booking(customer, tx.now) is not none {
        tx.rollback()  // Without this, the request couldn't write again.
        fail error.conflict(code: booking_is_due)
      }

      if may_use_reserve { tx.allow_when_full() }
      state.change_customer(customer, edited => change(edit edited, customer, tx.now))
    }) catch e {
      if e.code != booking_is_due { fail e }

      // The booking goes first, in a change of its own. So it stands even if the request is
      // refused, and `State.rules` judges the two apart.
      database.change(rules.no_caller(), (state, tx) => state.carry_out_booking(customer, tx.now))
      continue
    }
  }
}

const booking_is_due = "booking_is_due"  // No caller is ever sent this.

// Only staff change the catalog, and that leaves every customer alone.
pub inline fn write_catalog(
  request: Request,
  caller: Staff<Text>,
  change: fn(edit State) -> Response fails error.Error,
) -> Response {
  database.write(request, caller, (state, _) => state.change_catalog(change))
}

// A route that reads a customer does so through this, so that it finds a due booking done, or
// gets 503 if it can't tell whether the booking still stood.
pub inline fn read_customer<T: Copy + Owned>(
  request: Request,
  customer: Str,
  show: fn(State, Customer) -> T fails error.Error,
) -> T {
  now = Clock.now()

  // A read sees only what's on disk, so it could miss a cancellation that came just in time. The
  // State may change again after the wait, so the test that counts is on the one that's read.
  _ = store.on_sync.wait_until(5s, () => database.state().is_certain_of(customer, now))
  database.read(request, state => {
    if not state.is_certain_of(customer, now) {
      fail error.unavailable("a booking is due, and what became of it isn't saved yet")
    }

    show(state, state.customer_at(customer, now))
  })
}

inline fn State.change_customer(
  edit self,
  customer: Str,
  change: fn(edit State) -> Response fails error.Error,
) -> Response {
  spec before = self
  response = change(edit self)
  proved require identical(@plans, before.plans) and identical(@add_ons, before.add_ons)
  proved require every id: Text {
    id == customer or identical(@customers.row(id), before.customers.row(id))
  }

  proved require every key: (Text, Text) {
    key.0 == customer or @last_uses.row(key) == before.last_uses.row(key)
  }

  response
}

inline fn State.change_catalog(
  edit self,
  change: fn(edit State) -> Response fails error.Error,
) -> Response {
  spec before = self
  response = change(edit self)
  proved require identical(@customers, before.customers) and identical(@last_uses, before.last_uses)
  response
}
