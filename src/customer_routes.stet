// The routes for customers and their subscriptions.
import error
import format
import json { Json }
import server/http { Request, Response, SignedIn }
import server/verbs { Verbs }
import ./account { Account }
import ./ids { Id }
import ./state { State, read_customer, write_customer, Customer, Subscription }
import ./views { ChangeView, CustomerView }

pub fn add_routes(edit router: http.Router<Text>) {
  router.write("PUT /customers/:customer", add)
  router.read("GET /customers/:customer", show)
  router.write("DELETE /customers/:customer", remove)
  router.read("POST /customers/:customer/subscription/preview", preview)
  router.write("PUT /customers/:customer/subscription", resubscribe)
}

data NewCustomer is Json { joined_at: Moment, subscription: Subscription }

fn add(caller: SignedIn<Text>, request: Request, customer: Id, new: NewCustomer) -> Response {
  write_customer(request, caller, customer, (state, owner, _) => {
    if state.customers.get(owner) is some(known) {
      if known.joined_at != new.joined_at or known.subscription != new.subscription {
        fail error.conflict("That customer exists, with other details.", code: "customer_exists")
      }

      return http.json_of(200, views.of_customer(owner, known))
    }

    account = Account(state.limits_for(new.subscription, new.joined_at))
    added = Customer { joined_at: new.joined_at, subscription: new.subscription, account }
    state.customers.insert(owner, added)
    http.json_of(201, views.of_customer(owner, added))
  })
}

fn show(_: SignedIn<Text>, request: Request, customer: Id) -> CustomerView {
  read_customer(request, customer, (_, found) => views.of_customer(customer, found))
}

fn remove(caller: SignedIn<Text>, request: Request, customer: Id) -> Response {
  write_customer(request, caller, customer, (state, owner, _) => {
    if not state.customers.has(owner) { fail error.not_found() }
    state.customers.remove(owner)
    for key in state.last_uses.all().under(owner).keys() { state.last_uses.remove(key) }
    http.empty(204)
  })
}

// `favorites` is none if it wasn't sent, which isn't the same as an empty list.
data Proposal { subscription: format.Flat<Subscription>, favorites: List<Id>? = none }
Proposal is Json { null_is_none = false }

fn preview(_: SignedIn<Text>, request: Request, customer: Id, wanted: Proposal) -> ChangeView {
  read_customer(request, customer, (state, found) => resubscribed(state, customer, found, wanted).1)
}

// `expected_pauses` has the ids that the customer agreed to, from a preview.
data SubscriptionChange { proposal: format.Flat<Proposal>, expected_pauses: List<Id>? = none }
SubscriptionChange is Json { null_is_none = false }

fn resubscribe(
  caller: SignedIn<Text>,
  request: Request,
  customer: Id,
  sent: SubscriptionChange,
) -> Response {
  write_customer(request, caller, customer, (state, owner, now) => {
    (changed, outcome) = resubscribed(state, owner, state.customer(owner), sent.proposal.value)
    pauses = Set.of(outcome.pauses.map(resource => copy resource.id))
    if sent.expected_pauses is some(expected) and Set.of(expected.map(id => "{id}")) != pauses {
      fail error.conflict("That's no longer what would be paused.", code: "preview_outdated")
    }

    state.save_customer(owner, changed, :subscription, now)
    http.json_of(200, outcome)
  })
}

// The customer after an immediate change, and the reply to it or to its preview.
fn resubscribed(
  state: State,
  id: Str,
  before: Customer,
  wanted: Proposal,
) -> (Customer, ChangeView) {
  last_uses = state.last_uses_of(id)
  after = state.resubscribed(before, wanted.subscription.value, last_uses, wanted.favorites)
  var outcome = views.of_change(before.account, after.account, last_uses)
  if before.booking is not none and after.booking is none { outcome.cancels_booking = true }
  (after, outcome)
}
