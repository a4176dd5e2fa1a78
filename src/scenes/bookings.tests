// Changes of subscription that are booked for later.
import json
import tasks
import server/scenarios { Reply, day, kill, power_loss, set_disk_fault, start, wait }
import ../limits { Kind }
import ./client {
  acme_booking, acme_resources, app, automation, book, events, ids_in, join, keeping, merged,
  paused, prefer, present_plan, preview, project, register, register_all, registration, shown_of,
  staff, subscribe, use_at, with_key,
}
import ./every_route { Route, customer_writes, reads }
import ./setup {
  duo, free, pro, pro_and_extra, server_time, skip_unnoticed, trio, with_acme, with_digest,
}

with scenarios

// Making and cancelling a booking.

test "a booking shows what a preview would, and changes nothing else" {
  with_digest(["blog", "shop"], () => {
    before = shown_of("acme")
    expect app().get(acme_booking).status() == 404 and not before[0].contains("booking")
    expect book(duo, server_time() + 1m).status() == 200

    booked = `{"subscription":{"plan":"free","version":1,"add_ons":{}},`
      + `"effective_at":"9999-12-31T23:59:59.000Z"}`
    reply =
      app().put(acme_booking, `{"plan":"free","version":1,"effective_at":"9999-12-31T23:59:59Z"}`)
    expect reply.status() == 200 and ids_in(reply, "pauses") == ["blog", "digest"]
    wait(2m)
    expect app().get(acme_booking).body == reply.body
    expect app().get("/customers/acme").json_at("booking") == booked
    expect present_plan() == "pro" and paused().is_empty() and events().is_empty()

    expect app().delete(acme_booking).status() == 204
    expect app().delete(acme_booking).status() == 404
    expect shown_of("acme") == before
    expect reply.body == merged(booked, preview(free).body)
  })
}

test "a refused request leaves the booking" {
  with_digest(["blog", "shop"], () => {
    time = server_time() + 1m
    booked = book(free, time)
    for (reply, status, code) in [
      (book(duo, time - day), 422, "not_in_future"),
      (book(duo, server_time()), 422, "not_in_future"),
      (book(`{"plan":"gold","version":1}`, time - day), 422, "not_in_future"),
      (book(`{"plan":"gold","version":1}`, time), 422, "unknown_plan"),
      (book(`{"plan":"duo","version":1,"add_ons":{"x":1}}`, time), 422, "unknown_add_on"),
      (
        book(`{"plan":"duo","version":1,"add_ons":{"extra":999999999}}`, time),
        422,
        "limit_too_large",
      ),
      (subscribe(`{"plan":"duo","version":1,"expected_pauses":["shop"]}`), 409, "preview_outdated"),
    ] {
      expect reply.status() == status and reply.text_at("error") == code
    }

    expect app().put(acme_booking, duo).status() == 400
    expect book(duo, time, "nobody").status() == 404
    expect app().get(acme_booking).body == booked.body
  })
}

test "an immediate change cancels a booking only if it's to another plan or version" {
  other = each(duo, `{"plan":"pro","version":2}`)
  with_digest(["blog", "shop"], () => {
    _ = staff().put("/plans/pro/versions/2", `{"limits":{"projects":11,"automations":10}}`)
    booked = book(free, server_time() + 10s)
    for reply in [preview(pro_and_extra), subscribe(pro_and_extra)] {
      expect reply.int_at("limits.projects") == 11 and not reply.contains("cancels_booking")
    }

    shown = preview(other)
    expect shown.json_at("cancels_booking") == "true"
    expect app().get(acme_booking).body == booked.body
    expect subscribe(other).body == shown.body
    expect app().get(acme_booking).status() == 404

    before = shown_of("acme")
    wait(15s)
    expect shown_of("acme") == before and events().is_empty()
  })
}

test "an immediate change cancels a booking even if it's to the plan that was booked" {
  with_acme(pro, ["blog", "shop"], () => {
    expect book(free, server_time() + 10s).status() == 200
    reply = subscribe(free)
    expect ids_in(reply, "pauses") == ["shop"] and reply.json_at("cancels_booking") == "true"
    wait(15s)
    expect events() == ["1 acme subscription -[shop] +[]"]
  })
}

test "favorites have no bearing on whether a change cancels a booking" {
  with_digest(["blog", "shop", "wiki"], () => {
    _ = book(free, server_time() + day * 31)
    stayed = subscribe(keeping(pro, ["wiki"]))
    expect stayed.json_at("pauses") == "[]" and stayed.json_at("restores") == "[]"
    expect not stayed.contains("cancels_booking")
    expect ids_in(app().get(acme_booking), "pauses") == ["blog", "shop", "digest"]

    moved = subscribe(keeping(duo, ["wiki", "shop"]))
    expect ids_in(moved, "pauses") == ["blog", "digest"]
    expect moved.json_at("cancels_booking") == "true" and app().get(acme_booking).status() == 404
  })
}

test "a customer's booking is removed with them" {
  with_digest(["blog", "shop"], () => {
    _ = book(free, server_time() + 10s)
    _ = app().delete("/customers/acme")
    expect not join("acme", 2026, pro).contains("booking")
    wait(15s)
    expect present_plan() == "pro" and events().is_empty()
  })
}

// Taking effect.

const booked_downgrade = "1 acme booking -[blog,digest] +[]"

test "a booking takes effect at its time, with no request to set it off" {
  // A change's time is in whole milliseconds, and a booking's needn't be.
  delay = each(10s, 10s + 500us)
  with_digest(["blog", "shop"], () => {
    time = server_time() + delay
    limits = book(free, time).json_at("limits")
    wait(9s)
    expect events().is_empty() and paused().is_empty()

    wait(6s)
    feed = app().get("/events")
    expect events() == [booked_downgrade] and feed.json_at("events.0.limits") == limits
    expect time <= json.decode<Moment>(feed.json_at("events.0.at")) <= time + 5s
    expect present_plan() == "free" and app().get(acme_booking).status() == 404
    expect ids_in(subscribe(pro), "restores") == ["blog", "digest"]
    expect events("?after=1") == ["2 acme subscription -[] +[blog,digest]"]
  })
}

test "a booking goes by the favorites and the uses of its time" {
  is_by_favorite = each(true, false)
  with_digest(["blog", "shop"], () => {
    _ = use_at("shop", "2026-01-01T00:00:00Z")
    if not is_by_favorite { _ = prefer([]) }
    expect ids_in(book(free, server_time() + 10s), "pauses") == ["blog", "digest"]
    _ = if is_by_favorite { prefer(["blog"]) } else { use_at("blog", "2026-02-01T00:00:00Z") }
    expect ids_in(app().get(acme_booking), "pauses") == ["shop"]
    wait(15s)
    expect paused() == ["shop"]
  })
}

test "a booking drops an add-on that was bought after it was made" {
  with_acme(pro, ["blog", "shop"], () => {
    expect book(free, server_time() + 10s).status() == 200
    expect subscribe(pro_and_extra).int_at("limits.projects") == 11
    wait(15s)
    details = app().get("/customers/acme")
    expect details.json_at("subscription") == `{"plan":"free","version":1,"add_ons":{}}`
    expect details.int_at("limits.projects") == 1
    expect events() == ["1 acme booking -[shop] +[]"]
  })
}

test "only the booking that stands takes effect, and it makes an event even if it pauses nothing" {
  with_digest(["blog", "shop"], () => {
    _ = book(free, server_time() + 10s)
    expect app().delete(acme_booking).status() == 204
    wait(15s)
    expect present_plan() == "pro" and events().is_empty()

    time = server_time() + 10s
    for plan in [free, duo] { _ = book(plan, time) }
    wait(15s)
    expect present_plan() == "duo" and paused().is_empty()
    expect events() == ["1 acme booking -[] +[]"]

    _ = book(duo, server_time() + 10s)
    wait(15s)
    expect events("?after=1") == ["2 acme booking -[] +[]"]
  })
}

test "a booking can go straight back" {
  with_digest(["blog", "shop"], () => {
    before = shown_of("acme")
    _ = join("bo", 2026, duo)
    _ = register_all([project("a"), project("b"), project("c")], "bo")
    _ = book(free, server_time() + 10s, "bo")
    wait(15s)

    // A fresh choice would now prefer "c".
    expect app().post("/customers/bo/resources/c/uses", `{}`).status() == 204
    _ = book(duo, server_time() + 10s, "bo")
    wait(15s)
    expect events()
      == ["1 bo registration -[c] +[]", "2 bo booking -[b] +[]", "3 bo booking -[] +[b]"]
    expect shown_of("acme") == before
  })
}

test "a booking whose time passes while the service is down comes before the first request" {
  with_digest(["blog", "shop"], () => {
    _ = book(free, server_time() + 10s)
    kill()
    wait(15s)
    start([])
    expect ids_in(register("wiki", :project), "pauses") == ["wiki"]
    expect app().delete(acme_booking).status() == 404
    expected: List<Text> = [booked_downgrade, "2 acme registration -[wiki] +[]"]
    expect events() == expected

    kill()
    start([])
    wait(5s)
    expect events() == expected
  })
}

test "whatever fails, a booking takes effect exactly once" {
  with_digest(["blog", "shop"], () => {
    _ = book(free, server_time() + 1s)
    simulate(() => wait(2s))
    power_loss()
    start([])
    wait(5s)
    expect events() == [booked_downgrade] and paused() == ["blog", "digest"]
  })
}

test "requests that race with a due booking all come after it" {
  with_digest(["blog", "shop"], () => {
    _ = book(free, server_time() + 1h)
    wiki = registration([project("wiki")])
    replies = simulate(only: [], () => {
      skip_unnoticed(1h)
      tasks.map_index(3, i => {
        if i == 0 {
          app().delete(acme_booking)
        } else {
          with_key(app(), "key").post(acme_resources, wiki)
        }
      })
    })

    expect replies[0].status() == 404
    expect ids_in(replies[1], "pauses") == ["wiki"] and replies[2].body == replies[1].body
    wait(5s)
    expect events() == [booked_downgrade, "2 acme registration -[wiki] +[]"]
  })
}

test "every route finds a due booking done, even before the job has got to it" {
  route = each(reads.filter(route => route.path.contains("acme")) + customer_writes)
  with_acme(trio, [], () => {
    // "twin" is the same as "acme", but makes the change at once.
    for customer in ["acme", "twin"] {
      _ = join(customer, 2026, trio)
      resources = [
        project("blog"),
        project("shop"),
        automation("digest", ["blog"]),
        project("alerts"),
      ]
      _ = register_all(resources, customer)
      _ = app().put("/customers/{customer}/favorites", `{"favorites":["alerts"]}`)
    }

    _ = app().put("/customers/twin/subscription", free)
    expected = Route { ..route, path: route.path.replace("acme", "twin") }.send(app())
    twin_events = events()
    _ = join("bo", 2026, free)
    _ = book(free, server_time() + 1h)
    skip_unnoticed(1h)

    // Another customer's event shows a read that no cancellation is still being saved. The job is
    // then kept from saving anything.
    _ = register("x", :integration, customer: "bo")
    earlier_events = twin_events + ["{twin_events.size + 1} bo registration -[x] +[]"]
    if reads.has(route) { set_disk_fault(:full) }
    expect events() == earlier_events
    reply = route.send(app())
    if reads.has(route) { expect events() == earlier_events }
    set_disk_fault(:ok)
    expect reply.status() == expected.status()
      and reply.body == expected.body.replace("twin", "acme")
    wait(5s)
    as_booked = twin_events.map(line => line.replace("1 twin subscription", "1 twin booking"))
    expect events("?after={earlier_events.size}").map(line => copy line.cut_text("acme").1)
      == as_booked.map(line => copy line.cut_text("twin").1)
  })
}

// Reading a customer while it isn't yet certain that their booking stood.

fn is_unavailable(reply: Reply) -> Bool {
  reply.status() == 503 and reply.text_at("error") == "unavailable"
}

// Each way to read acme.
const acme_reads: List<Route> = [
  Route { method: "GET", path: "/customers/acme" },
  Route { method: "GET", path: "/customers/acme/resources/shop" },
  Route { method: "GET", path: "/customers/acme/resources?status=paused" },
  Route { method: "GET", path: acme_booking },
  Route { method: "POST", path: "/customers/acme/subscription/preview", body: pro },
]

test "a booking isn't shown as done while a cancellation that came in time is being saved" {
  with_digest(["blog", "shop"], () => {
    _ = book(free, server_time() + 1s)
    set_disk_fault(:slow(2s))
    (cancelled, plan) = tasks.all(
      () => app().delete(acme_booking),
      () => {
        wait(1500ms)
        present_plan()
      },
    )

    expect cancelled.status() == 204 and plan == "pro"
  })
}

test "reads get 503 while a cancellation that came in time takes long to save" {
  with_acme(pro, ["blog", "shop"], () => {
    _ = join("bo", 2026, pro)
    _ = book(free, server_time() + 1s)
    set_disk_fault(:slow(8s))
    (cancelled, replies) = tasks.all(
      () => app().delete(acme_booking),
      () => {
        wait(1100ms)
        began = server_time()
        expect app().get("/customers/bo").status() == 200 and server_time() < began + 1s
        tasks.map_index(acme_reads.size, i => acme_reads[i].send(app()))
      },
    )

    expect replies.all(reply => is_unavailable(reply))
    expect cancelled.status() == 204 and present_plan() == "pro" and events().is_empty()
  })
}

test "reads get 503 while there's no room to save a due booking, and then find it done" {
  with_acme(pro, ["blog", "shop"], () => {
    _ = join("bo", 2026, pro)
    _ = book(free, server_time() + 1s)
    set_disk_fault(:full)
    wait(2s)
    for route in acme_reads {
      began = server_time()
      expect is_unavailable(route.send(app())) and server_time() < began + 6s
    }

    expect app().get("/customers/bo").status() == 200
    set_disk_fault(:ok)
    wait(2m)
    expect paused() == ["shop"] and events() == ["1 acme booking -[shop] +[]"]
  })
}

// Each of these keeps a booking of "free" from taking effect, and pauses nothing.
type Escape = cancel | postpone | book_another | move
type Seconds = Int where 0 <= it <= 12

fn Escape.send(self, time: Moment) -> Reply {
  match self {
    :cancel => app().delete(acme_booking)
    :postpone => book(free, time + day)
    :book_another => book(duo, time)
    :move => subscribe(duo)
  }
}

test "no read shows a booking that was escaped in time as done, however slow the disk is" (
  escape: Escape,
  sync: Seconds,
  lateness: Seconds,
  has_other_event: Bool,
) {
  set_time_limit(5m)
  with_acme(pro, ["blog", "shop"], () => {
    _ = join("bo", 2026, free)
    time = server_time() + 1s
    _ = book(free, time)
    before = acme_reads.map(route => route.send(app()))
    set_disk_fault(:slow(1s * sync))
    (escaped, replies) = tasks.all(
      () => escape.send(time),
      () => {
        wait(1s + 1s * lateness)
        tasks.map_index(acme_reads.size + 1, i => {
          if i < acme_reads.size { return acme_reads[i].send(app()) }
          kind = if has_other_event { Kind.integration } else { :project }
          register("x", kind, customer: "bo")
        })
      },
    )

    set_disk_fault(:ok)
    wait(30s)
    expect escaped.status() is 200 | 204 and paused().is_empty()

    // A read shows how things stood before the escape or after it, or says that it can't tell.
    for i, route in acme_reads {
      is_true = replies[i].body == before[i].body or replies[i].body == route.send(app()).body
      expect is_true or (is_unavailable(replies[i]) and sync >= 2)
    }
  })
}
