// The routes for customers and their subscriptions.
import error
import json { Json }
import server/http { Request, Response, SignedIn }
import server/verbs { Verbs }
import ./account { Account }
import ./ids { Id }
import ./state { database, Customer, Subscription }
import ./views { CustomerView }

pub fn add_routes(edit router: http.Router<Text>) {
  router.write("PUT /customers/:customer", add)
  router.read("GET /customers/:customer", show)
  router.write("DELETE /customers/:customer", remove)
}

data NewCustomer is Json { joined_at: Moment, subscription: Subscription }

fn add(caller: SignedIn<Text>, request: Request, customer: Id, new: NewCustomer) -> Response {
  database.write(request, caller, (state, _) => {
    if state.customers.get(customer) is some(known) {
      if known.joined_at != new.joined_at or known.subscription != new.subscription {
        fail error.conflict("That customer exists, with other details.", code: "customer_exists")
      }

      return http.json_of(200, views.of_customer(customer, known))
    }

    account = Account(state.limits_for(new.subscription, new.joined_at))
    added = Customer { joined_at: new.joined_at, subscription: new.subscription, account }
    state.customers.insert(customer, added)
    http.json_of(201, views.of_customer(customer, added))
  })
}

fn show(_: SignedIn<Text>, request: Request, customer: Id) -> CustomerView {
  database.read(request, state => views.of_customer(customer, state.customer(customer)))
}

fn remove(caller: SignedIn<Text>, request: Request, customer: Id) -> Response {
  database.write(request, caller, (state, _) => {
    if not state.customers.has(customer) { fail error.not_found() }
    state.customers.remove(customer)
    for key in state.last_uses.all().under(customer).keys() { state.last_uses.remove(key) }
    http.empty(204)
  })
}
