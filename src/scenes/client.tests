// The requests that the scenes send. Each is about the customer "acme", unless it names another.
import json { Json }
import server/scenarios { Reply, TestClient, as_user }
import ../limits { Kind }

with scenarios

pub const staff_token = "staff-token-for-tests"
pub const app_token = "application-token-for-tests"

pub fn staff() -> TestClient {
  as_user("pat").with_header("authorization", "Bearer {staff_token}")
}

pub fn app() -> TestClient {
  as_user("app").with_header("authorization", "Bearer {app_token}")
}

pub fn with_key(client: TestClient, key: Str) -> TestClient {
  client.with_header("idempotency-key", key)
}

pub const acme_resources = "/customers/acme/resources"
pub const acme_booking = "/customers/acme/subscription/booking"

// Building a request's body.

// One JSON object, with the fields of `first` and then those of `second`.
pub fn merged(first: Str, second: Str) -> Text {
  var both = json.object()
  for object in [json.parse(first), json.parse(second)] {
    for field in object.root().entries() { both = both.raw(field.name, field.value.json()) }
  }

  both.finish()
}

pub fn new_customer(year: Int, subscription: Str) -> Text {
  json.object()
    .put("joined_at", "{year}-01-01T00:00:00Z")
    .raw("subscription", subscription)
    .finish()
}

// A resource as a registration lists it. A field that's none is left out.
pub data Listed is Json {
  id: Text,
  kind: Kind,
  depends_on: List<Text>? = none,
  last_used_at: Text? = none,
}

pub fn project(
  id: Str,
  take depends_on: List<Text>? = none,
  take last_used_at: Text? = none,
) -> Listed {
  Listed { id, kind: :project, depends_on, last_used_at }
}

pub fn automation(
  id: Str,
  take depends_on: List<Text>? = none,
  take last_used_at: Text? = none,
) -> Listed {
  Listed { id, kind: :automation, depends_on, last_used_at }
}

pub fn registration(resources: [Listed]) -> Text {
  json.object().put("resources", copy resources).finish()
}

// Adds the field `favorites` to a request's body.
pub fn keeping(body: Str, favorites: List<Text>) -> Text {
  merged(body, json.object().put("favorites", favorites).finish())
}

// Sending a request.

pub fn join(customer: Str, year: Int, subscription: Str) -> Reply {
  app().put("/customers/{customer}", new_customer(year, subscription))
}

pub fn register_all(resources: [Listed], customer: Str = "acme") -> Reply {
  app().post("/customers/{customer}/resources", registration(resources))
}

// This always sends `depends_on`.
pub fn register(
  id: Str,
  kind: Kind,
  take depends_on: List<Text> = [],
  customer: Str = "acme",
) -> Reply {
  register_all([Listed { id, kind, depends_on }], customer)
}

pub fn use_at(id: Str, time: Str) -> Reply {
  app().post("{acme_resources}/{id}/uses", json.object().put("at", time).finish())
}

pub fn prefer(favorites: List<Text>) -> Reply {
  app().put("/customers/acme/favorites", json.object().put("favorites", favorites).finish())
}

pub fn preview(subscription: Str) -> Reply {
  app().post("/customers/acme/subscription/preview", subscription)
}

pub fn subscribe(subscription: Str) -> Reply {
  app().put("/customers/acme/subscription", subscription)
}

pub fn book(subscription: Str, time: Moment, customer: Str = "acme") -> Reply {
  body = merged(subscription, json.object().put("effective_at", time).finish())
  app().put("/customers/{customer}/subscription/booking", body)
}

// Reading how things stand.

pub fn ids_in(reply: Reply, field: Str) -> List<Text> {
  List.filled_by(reply.int_at("{field}.size"), i => reply.text_at("{field}.{i}.id"))
}

pub fn running() -> List<Text> {
  ids_in(app().get("{acme_resources}?status=active"), "resources")
}

pub fn paused() -> List<Text> {
  ids_in(app().get("{acme_resources}?status=paused"), "resources")
}

pub fn present_plan() -> Text { app().get("/customers/acme").text_at("subscription.plan") }

pub fn saved_favorites() -> List<Text> {
  json.decode<List<Text>>(app().get("/customers/acme").json_at("favorites"))
}

// All that can be read of a customer.
pub fn shown_of(customer: Str) -> List<Text> {
  ["", "/resources"].map(rest => copy app().get("/customers/{customer}{rest}").body)
}

// A page of the feed, with a line for each event. Its pauses follow a -, and its restores a +.
// If it lists any as removed, those follow an x.
pub fn events(query: Str = "") -> List<Text> {
  reply = app().get("/events{query}")
  List.filled_by(reply.int_at("events.size"), i => {
    [seq, customer, cause, pauses, restores, removed] = [
      "seq", "customer", "cause", "pauses", "restores", "removed",
    ].map(field => reply.json_at("events.{i}.{field}").replace(`"`, "")) else panic("six fields")
    "{seq} {customer} {cause} -{pauses} +{restores} x{removed}".trim_suffix(" x[]")
  })
}
