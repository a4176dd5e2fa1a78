// What has to hold of every route.
import server/access_test
import server/request_search
import server/scenarios { Reply, TestClient, anonymous, day, wait }
import ./client {
  acme_booking, acme_resources, app, app_token, automation, book, join, keeping, new_customer,
  project, register_all, registration, shown_of, staff, staff_token,
}
import ./setup { free, server_time, trio, with_acme, with_workspace }

with scenarios

// A request that's kept as data, for the tests that go through several routes.
pub data Route { method: Text, path: Text, body: Text = "" }

pub fn Route.send(self, client: TestClient) -> Reply { client.call(@method, @path, @body) }

// The next three lists have every route but /healthz, as a request that works in `with_workspace`,
// in this order. Reading the booking needs one to be made first.
pub const catalog_writes: List<Route> = [
  Route { method: "PUT", path: "/plans/team/versions/1", body: `{"limits":{}}` },
  Route { method: "PUT", path: "/add-ons/more", body: `{"adds":{}}` },
]

pub const reads: List<Route> = [
  Route { method: "GET", path: "/plans/pro/versions/1" },
  Route { method: "GET", path: "/add-ons/extra" },
  Route { method: "GET", path: "/customers/acme" },
  Route { method: "GET", path: acme_resources },
  Route { method: "GET", path: "/customers/acme/resources/blog" },
  Route { method: "POST", path: "/customers/acme/subscription/preview", body: free },
  Route {
    method: "POST",
    path: "/customers/acme/subscription/preview",
    body: keeping(free, ["shop"]),
  },
  Route { method: "GET", path: acme_booking },
  Route { method: "GET", path: "/events" },
]

pub const customer_writes: List<Route> = [
  Route {
    method: "PUT",
    path: acme_booking,
    body: `{"plan":"free","version":1,"effective_at":"2999-01-01T00:00:00Z"}`,
  },
  Route { method: "DELETE", path: acme_booking },
  Route { method: "PUT", path: "/customers/acme/favorites", body: `{"favorites":["blog"]}` },
  Route { method: "POST", path: acme_resources, body: registration([project("wiki")]) },
  Route { method: "POST", path: "/customers/acme/resources/blog/uses", body: `{}` },
  Route { method: "DELETE", path: "/customers/acme/resources/alerts" },
  Route { method: "PUT", path: "/customers/acme/subscription", body: free },
  Route { method: "PUT", path: "/customers/acme/subscription", body: keeping(trio, ["shop"]) },
  Route { method: "DELETE", path: "/customers/acme" },
  Route { method: "PUT", path: "/customers/acme", body: new_customer(2026, trio) },
]

test "every route refuses a caller who has no token, or a wrong one" {
  with_workspace(() => {
    _ = book(trio, server_time() + day)
    strangers = [anonymous()]
      + [
        "Bearer",
        "Bearer wrong",
        "Bearer {app_token}x",
        "Bearer app:{app_token}",
        "Basic {staff_token}",
      ].map(header => anonymous().with_header("authorization", header))

    for route in catalog_writes + reads + customer_writes {
      before = shown_of("acme")
      for stranger in strangers {
        expect route.send(stranger).status() == 401
        wait(1m)
      }

      expect shown_of("acme") == before
      if catalog_writes.has(route) { expect route.send(app()).status() == 403 }
      expect 200 <= route.send(staff()).status() <= 204
    }

    expect anonymous().get("/healthz").status() == 200
  })
}

test "no request about one customer touches another, even with the same resource ids" {
  with_workspace(() => {
    // The one's id begins with the other's, so that their rows are next to each other.
    _ = join("acme2", 2026, trio)
    twins = [
      project("alerts", last_used_at: "2026-02-01T00:00:00Z"),
      project("blog", last_used_at: "2026-03-01T00:00:00Z"),
    ]

    expect register_all(twins, "acme2").status() == 200
    expect app().put("/customers/acme2/subscription", free).int_at("pauses.size") == 1
    expect not app().get("{acme_resources}/blog").contains("last_used_at")

    for customer in ["acme", "acme2"] { _ = book(trio, server_time() + day, customer) }
    before = shown_of("acme2")
    for route in reads + customer_writes {
      expect 200 <= route.send(app()).status() <= 204
      expect shown_of("acme2") == before
    }
  })
}

fn with_new_acme(scene: fn()) { with_acme(trio, [], scene) }

fn set_up_customer(name: Str) -> access_test.Customer {
  path = "/customers/{name}"
  resources = [project("a"), project("b"), automation("job", ["b"])]
  expect join(name, 2026, trio).status() == 201
  expect register_all(resources, name).status() == 200
  expect app().post("{path}/resources/a/uses", `{}`).status() == 204
  expect app().put("{path}/favorites", `{"favorites":["job"]}`).status() == 200
  expect app().put("{path}/subscription", free).status() == 200
  expect book(trio, server_time() + 1s, name).status() == 200
  access_test.Customer { people: [staff(), app()] }
}

test "no sequence of requests breaks a rule of the store, or gets a 500" (
  seed: request_search.Seed,
) {
  set_time_limit(5m)
  request_search.run(with_new_acme, seed, set_up_customer)
}
