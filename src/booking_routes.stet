// The routes for a change of subscription that's booked for later.
import error
import format
import json { Json }
import server/http { Request, Response, SignedIn }
import server/verbs { Verbs }
import ./catalog { Subscription }
import ./ids { Id }
import ./outcomes
import ./state { Booking, Customer, State, read_customer, write_customer }
import ./views { ChangeView }

pub fn add_routes(edit router: http.Router<Text>) {
  router.write("PUT /customers/:customer/subscription/booking", book)
  router.read("GET /customers/:customer/subscription/booking", show)
  router.write("DELETE /customers/:customer/subscription/booking", cancel)
}

data NewBooking is Json { subscription: format.Flat<Subscription>, effective_at: Moment }

fn book(caller: SignedIn<Text>, request: Request, customer: Id, sent: NewBooking) -> Response {
  booking = Booking { subscription: sent.subscription.value, effective_at: sent.effective_at }
  write_customer(request, caller, customer, (state, owner, now) => {
    before = state.customer(owner)
    if booking.effective_at <= now {
      fail error.new(422, "A booking has to be for a time in the future.", code: "not_in_future")
    }

    // This checks the subscription too. The catalog never changes, so it's still good at its time.
    shown = view_of(state, owner, before, booking)
    state.customers.put(owner, Customer { ..before, booking })
    http.json_of(200, shown)
  })
}

fn show(_: SignedIn<Text>, request: Request, customer: Id) -> BookingView {
  read_customer(request, customer, (state, found) => {
    view_of(state, customer, found, error.found(found.booking))
  })
}

fn cancel(caller: SignedIn<Text>, request: Request, customer: Id) -> Response {
  write_customer(request, caller, customer, may_use_reserve: true, (state, owner, _) => {
    before = state.customer(owner)
    if before.booking is none { fail error.not_found() }
    state.customers.put(owner, Customer { ..before, booking: none })
    http.empty(204)
  })
}

data BookingView is Json { booking: format.Flat<Booking>, outcome: format.Flat<ChangeView> }

// The booking, with what it would do if it took effect now.
fn view_of(state: State, id: Str, before: Customer, booking: Booking) -> BookingView {
  (_, outcome) = outcomes.of_subscribing(state, id, before, booking.subscription)
  BookingView { booking: format.Flat(booking), outcome: format.Flat(outcome) }
}
