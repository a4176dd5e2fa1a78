// The routes for customers and their subscriptions.
import error
import format
import json { Json }
import server/http { Request, Response, SignedIn }
import server/verbs { Verbs }
import ./account { Account }
import ./catalog { Subscription }
import ./ids { Id }
import ./outcomes
import ./state { Booking, Customer, State, read_customer, write_customer }
import ./views { ChangeView, CustomerView }

pub fn add_routes(edit router: http.Router<Text>) {
  router.write("PUT /customers/:customer", add)
  router.read("GET /customers/:customer", show)
  router.write("DELETE /customers/:customer", remove)
  router.read("POST /customers/:customer/subscription/preview", preview)
  router.write("PUT /customers/:customer/subscription", resubscribe)
}

data NewCustomer is Json { joined_at: Moment, subscription: Subscription }

fn add(caller: SignedIn<Text>, request: Request, customer: Id, new: NewCustomer) -> Response {
  write_customer(request, caller, customer, (state, owner, _) => {
    if state.customers.get(owner) is some(known) {
      if known.joined_at != new.joined_at or known.subscription != new.subscription {
        fail error.conflict("That customer exists, with other details.", code: "customer_exists")
      }

      return http.json_of(200, views.of_customer(owner, known))
    }

    account = Account(state.limits_for(new.subscription, new.joined_at))
    added = Customer { joined_at: new.joined_at, subscription: new.subscription, account }
    state.customers.insert(owner, added)
    http.json_of(201, views.of_customer(owner, added))
  })
}

fn show(_: SignedIn<Text>, request: Request, customer: Id) -> CustomerView {
  read_customer(request, customer, (_, found) => views.of_customer(customer, found))
}

fn remove(caller: SignedIn<Text>, request: Request, customer: Id) -> Response {
  write_customer(request, caller, customer, may_use_reserve: true, (state, owner, now) => {
    state.remove_customer(owner, now)
    http.empty(204)
  })
}

// `favorites` is none if it wasn't sent, which isn't the same as an empty list.
data Proposal { subscription: format.Flat<Subscription>, favorites: List<Id>? = none }
Proposal is Json { null_is_none = false }

fn preview(_: SignedIn<Text>, request: Request, customer: Id, wanted: Proposal) -> ChangeView {
  read_customer(
    request,
    customer,
    (state, found) => immediate_change(state, customer, found, wanted).1,
  )
}

// A customer's subscription and any booking, as their details show them.
data Current { subscription: Subscription, booking: Booking? = none }
Current is Json { null_is_none = false }

// The two `expected_` fields say what the customer saw when they agreed to the change.
data SubscriptionChange {
  proposal: format.Flat<Proposal>,
  expected_pauses: List<Id>? = none,
  expected_current: Current? = none,
}

SubscriptionChange is Json { null_is_none = false }

fn resubscribe(
  caller: SignedIn<Text>,
  request: Request,
  customer: Id,
  sent: SubscriptionChange,
) -> Response {
  write_customer(request, caller, customer, (state, owner, now) => {
    (changed, outcome) = confirmed(state, owner, sent)
    state.save_customer(owner, changed, :subscription, now)
    http.json_of(200, outcome)
  })
}

// As `immediate_change`, but refuses a change whose preview is out of date.
fn confirmed(state: State, id: Str, sent: SubscriptionChange) -> (Customer, ChangeView) {
  // It never replaces a subscription or a booking other than the one that it names.
  claim if succeeds and sent.expected_current is some(named) {
    state.customers.row(id) is some(replaced)
      and replaced.subscription == named.subscription
      and replaced.booking == named.booking
  }

  before = state.customer(id)
  (changed, outcome) = immediate_change(state, id, before, sent.proposal.value)
  current = Current { subscription: before.subscription, booking: before.booking }
  if sent.expected_current is some(expected) and expected != current {
    fail error.conflict("The subscription or its booking has changed.", code: "preview_outdated")
  }

  pauses = Set.of(outcome.pauses.map(resource => copy resource.id))
  if sent.expected_pauses is some(expected)
      and Set.of(expected.map(agreed => "{agreed}")) != pauses {
    fail error.conflict("That's no longer what would be paused.", code: "preview_outdated")
  }

  (changed, outcome)
}

// The customer after an immediate change, and the reply to it or to its preview.
fn immediate_change(
  state: State,
  id: Str,
  before: Customer,
  wanted: Proposal,
) -> (Customer, ChangeView) {
  (after, shown) =
    outcomes.of_subscribing(state, id, before, wanted.subscription.value, wanted.favorites)
  is_cancelled = before.booking is not none and after.booking is none
  (after, ChangeView { ..shown, cancels_booking: if is_cancelled { some(true) } else { none } })
}
