// The work that no request sets off. Each job runs until the server stops.
part of state

pub fn carry_out_bookings() {
  jobs.when_due(
    database,
    state => state.customers.times(it => it.booked_for),
    (state, tx, customer) => state.carry_out_booking(customer, tx.now),
  )
}

pub fn drop_expired_events() {
  jobs.when_due(
    database,
    state => state.feed.events.times(it => it.expires),
    (state, tx, seq) => state.feed.drop_if_expired(seq, tx.now),
  )
}
