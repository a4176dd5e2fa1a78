// The routes by which the application registers a customer's resources and their uses.
import error
import json { Json }
import server/http { Request, Response, SignedIn }
import server/verbs { Verbs }
import ./account { Account }
import ./feed { Cause }
import ./ids { Id }
import ./inventory { Resource }
import ./limits { Kind }
import ./refusals { error_for }
import ./state { read_customer, write_customer, Customer, State }
import ./views { ResourceView, Status }

pub fn add_routes(edit router: http.Router<Text>) {
  router.write("POST /customers/:customer/resources", register)
  router.read("GET /customers/:customer/resources", list)
  router.read("GET /customers/:customer/resources/:resource", show)
  router.write("DELETE /customers/:customer/resources/:resource", remove)
  router.write("POST /customers/:customer/resources/:resource/uses", record_use)
  router.write("PUT /customers/:customer/favorites", set_favorites)
}

// A resource as a request lists it. Both optional fields may be left out, but only `last_used_at`
// may be null.
data SentResource {
  id: Id,
  kind: Kind,
  depends_on: List<Id>? = none,
  last_used_at: Moment?? = none,
}

SentResource is Json { null_is_none = false }

// Uses are stored apart from the inventory.
fn SentResource.without_use(self) -> Resource {
  Resource { id: @id, kind: @kind, depends_on: @depends_on }
}

data Registration is Json { resources: List<SentResource> }

fn register(
  caller: SignedIn<Text>,
  request: Request,
  customer: Id,
  sent: Registration,
) -> Response {
  resources = sent.resources.map(listed => listed.without_use())
  write_customer(request, caller, customer, (state, owner, now) => {
    before = state.customer(owner).account
    for listed in sent.resources {
      if listed.last_used_at is some(some(at)) { save_use(edit state, owner, listed.id, at, now) }
    }

    after = before.with_resources(resources, state.last_uses_of(owner)) catch e {
      fail error_for(e)
    }

    save_account(edit state, owner, after, :registration, now)
  })
}

data Filter is http.Query { status: Status? = none }
data ResourceList is Json { resources: List<ResourceView> }

fn list(_: SignedIn<Text>, request: Request, customer: Id, filter: Filter) -> ResourceList {
  read_customer(request, customer, (state, found) => {
    var resources = views.of_resources(found.account, state.last_uses_of(customer), _ => true)
    if filter.status is some(wanted) { resources.retain(resource => resource.status == wanted) }
    ResourceList { resources }
  })
}

fn show(_: SignedIn<Text>, request: Request, customer: Id, resource: Id) -> ResourceView {
  read_customer(request, customer, (state, found) => {
    account = found.account
    position = error.found(account.owned.ids.find(resource))
    views.of_resources(account, state.last_uses_of(customer), at => at == position)[0]
  })
}

fn remove(caller: SignedIn<Text>, request: Request, customer: Id, resource: Id) -> Response {
  write_customer(request, caller, customer, may_use_reserve: true, (state, owner, now) => {
    before = state.customer(owner).account
    position = error.found(before.owned.ids.find(resource))
    after = before.without(position, state.last_uses_of(owner)) catch e { fail error_for(e) }
    state.last_uses.remove((owner, resource))
    save_account(edit state, owner, after, :removal, now)
  })
}

data Favorites is Json { favorites: List<Id> }

fn set_favorites(
  caller: SignedIn<Text>,
  request: Request,
  customer: Id,
  sent: Favorites,
) -> Response {
  write_customer(request, caller, customer, (state, owner, now) => {
    before = state.customer(owner).account
    after = before.with_favorites(sent.favorites, state.last_uses_of(owner)) catch e {
      fail error_for(e)
    }

    save_account(edit state, owner, after, :favorites, now)
  })
}

data Use is Json { at: Moment? = none }

fn record_use(
  caller: SignedIn<Text>,
  request: Request,
  customer: Id,
  resource: Id,
  sent: Use,
) -> Response {
  write_customer(request, caller, customer, (state, owner, now) => {
    save_known_use(edit state, owner, resource, sent.at else now, now)
    http.empty(204)
  })
}

fn save_known_use(edit state: State, customer: Str, resource: Str, at: Moment, now: Moment) {
  // A use pauses nothing, and leaves the way back as it is.
  claim identical(state.customers, (old state).customers)

  is_known = state.customers.read(customer, row => row.account.owned.ids.has(resource))
  if is_known != true { fail error.not_found() }
  save_use(edit state, customer, resource, at, now)
}

const max_clock_skew = 5m

// Uses may arrive out of order, so the latest one is kept. One from the future is refused, since
// it would outrank every real use and couldn't be corrected.
fn save_use(edit state: State, customer: Str, resource: Str, at: Moment, now: Moment) {
  spec key = (customer, resource)
  claim fails == (at > now + 5m)
  claim if succeeds {
    state.last_uses.row(key) == max(at, (old state).last_uses.row(key) else at)
  }

  if at > now + max_clock_skew {
    fail error.new(422, "A use can't be in the future.", code: "use_in_future")
  }

  if state.last_uses.get((customer, resource)) is some(latest) and latest >= at { return }
  state.last_uses.put((customer, resource), at)
}

fn save_account(
  edit state: State,
  customer: Str,
  account: Account,
  cause: Cause,
  now: Moment,
) -> Response {
  before = state.customer(customer)
  state.save_customer(customer, Customer { ..before, account }, cause, now)
  http.json_of(200, views.of_change(before.account, account, state.last_uses_of(customer)))
}
