// These tests run the real server on a simulated network, disk and clock.
import tasks
import server/access_test
import server/request_search
import server/scenarios {
  Reply, anonymous, day, kill, move_clock, power_loss, set_disk_fault, start, stored_rows, wait,
}
import ./limits { Kind }
import ./scenes/client {
  Route, acme_booking, acme_resources, app, app_token, automation, book, events, ids_in, join,
  keeping, merged, new_customer, paused, prefer, present_plan, preview, project, register,
  register_all, registration, running, saved_favorites, shown_of, staff, staff_token, subscribe,
  use_at, with_key,
}
import ./scenes/setup {
  duo, free, free_and_extra, pair, pro, pro_and_extra, pro_plan, server_time, skip_unnoticed, trio,
  whole_workspace, with_acme, with_digest, with_workspace,
}

with scenarios

pub fn with_server(scene: fn()) {
  scenarios.run(
    main,
    settings: ["STAFF_TOKENS=pat:{staff_token}", "APP_TOKENS=app:{app_token}"],
    scene,
  )
}

test "a plan version survives a crash, and can't be changed" {
  with_server(() => {
    path = "/plans/pro/versions/1"
    plan = `{"limits":{"projects":5,"automations":null}}`
    expect staff().put(path, plan).status() == 201
    kill()
    start([])
    expect staff().put(path, plan).status() == 200
    expect staff().put(path, `{"limits":{"projects":4}}`).text_at("error") == "already_published"
    expect app().get(path).json_at("limits") == `{"projects":5,"automations":null,"integrations":0}`
    expect app().get("/plans/pro/versions/2").status() == 404
  })
}

test "only staff publish a plan, and only a valid one" {
  with_server(() => {
    path = "/plans/pro/versions/1"
    expect anonymous().put(path, `{"limits":{}}`).status() == 401
    expect app().put(path, `{"limits":{}}`).status() == 403
    expect staff().put(path, `{"limits":{"projects":-1}}`).status() == 400
    expect staff().put(path, `{"limits":{"project":1}}`).status() == 400
  })
}

test "only staff publish an add-on, and it can't be changed" {
  with_server(() => {
    pack = `{"adds":{"projects":5}}`
    expect app().put("/add-ons/pack", pack).status() == 403
    expect staff().put("/add-ons/pack", pack).status() == 201
    expect staff().put("/add-ons/pack", pack).status() == 200
    expect staff().put("/add-ons/pack", `{"adds":{}}`).status() == 409
    expect app().get("/add-ons/pack").int_at("adds.projects") == 5
  })
}

test "a customer's limits come from their plan, when they joined and their add-ons" {
  with_acme(trio, [], () => {
    expect join("new", 2020, free).int_at("limits.projects") == 1
    expect join("old", 2019, free).int_at("limits.projects") == 2
    expect staff().put("/add-ons/pack", `{"adds":{"projects":5}}`).status() == 201
    _ = join("big", 2019, `{"plan":"free","version":1,"add_ons":{"pack":2}}`)
    expect app().get("/customers/big").int_at("limits.projects") == 12
  })
}

test "a subscription has to be one that the catalog can give" {
  with_acme(trio, [], () => {
    for (subscription, code) in [
      (`{"plan":"trio","version":2}`, "unknown_plan"),
      (`{"plan":"trio","version":1,"add_ons":{"x":1}}`, "unknown_add_on"),
      (`{"plan":"trio","version":1,"add_ons":{"extra":1000000000}}`, "limit_too_large"),
    ] {
      reply = join("bad", 2026, subscription)
      expect reply.status() == 422 and reply.text_at("error") == code
    }

    expect join("bad", 2026, `{"plan":"trio","version":1,"add_ons":{"extra":0}}`).status() == 400
    expect app().get("/customers/bad").status() == 404
  })
}

test "a customer can't be replaced, but can be removed" {
  with_acme(trio, [], () => {
    expect join("acme", 2026, trio).status() == 200
    expect join("acme", 2019, trio).status() == 409
    expect join("acme", 2026, free).status() == 409
    expect anonymous().get("/customers/acme").status() == 401
    expect app().delete("/customers/acme").status() == 204
    expect app().delete("/customers/acme").status() == 404
  })
}

test "a resource over the limit starts paused, and the latest used gets the next free slot" {
  with_acme(trio, [], () => {
    for id in ["a", "b", "c"] { expect register(id, :project).int_at("pauses.size") == 0 }
    for id in ["d", "e"] { expect ids_in(register(id, :project), "pauses") == [id] }
    _ = register("job", :automation, ["e"])
    expect app().get("{acme_resources}/e").json_at("reason") == `{"at_limit":true,"waits_for":[]}`
    expect app().get("{acme_resources}/job").json_at("reason")
      == `{"at_limit":false,"waits_for":["e"]}`

    expect app().post("{acme_resources}/e/uses", `{}`).status() == 204
    expect use_at("d", "2026-01-01T00:00:00Z").status() == 204
    expect use_at("e", "2025-01-01T00:00:00Z").status() == 204
    expect use_at("d", "2999-01-01T00:00:00Z").text_at("error") == "use_in_future"
    expect running() == ["a", "b", "c"]
    expect ids_in(app().delete("{acme_resources}/a"), "restores") == ["e", "job"]
  })
}

test "a refusal names the resource, and changes nothing" {
  with_acme(trio, ["site"], () => {
    _ = register("job", :automation, ["site"])
    expect register("x", :project, ["y"]).text_at("message") == "There's no resource y."
    expect register("site", :automation).text_at("error") == "kind_changed"
    expect app().delete("{acme_resources}/site").text_at("message") == "job still depends on it."
    expect app().delete("{acme_resources}/x").status() == 404
    expect use_at("x", "2026-01-01T00:00:00Z").status() == 404
    expect running() == ["site", "job"]
  })
}

test "customers don't share resources" {
  with_acme(trio, ["site"], () => {
    _ = join("acme2", 2026, trio)
    expect app().get("/customers/acme2/resources/site").status() == 404
    expect register("job", :automation, ["site"], "acme2").status() == 422
  })
}

test "when several registrations want the last slot, only one gets it" {
  with_acme(trio, ["a", "b"], () => {
    replies = simulate(only: [], () => tasks.map_index(3, i => register("p{i}", :project)))
    expect replies.count(reply => reply.int_at("pauses.size") == 0) == 1
    expect app().get("/customers/acme").int_at("usage.projects") == 3
    expect app().get(acme_resources).int_at("resources.size") == 5
  })
}

test "a downgrade does what its preview showed, and an upgrade brings everything back" {
  with_workspace(() => {
    shown = preview(free)
    expect ids_in(shown, "pauses") == ["blog", "slack", "alerts", "digest"]
    expect running() == whole_workspace
    expect subscribe(free).body == shown.body
    expect running() == ["shop"]
    expect app().get("/customers/acme").text_at("subscription.plan") == "free"
    expect ids_in(subscribe(trio), "restores") == ids_in(shown, "pauses")
    expect running() == whole_workspace
  })
}

test "a change is refused if it would pause something other than what was agreed to" {
  with_workspace(() => {
    agreed = `{"plan":"free","version":1,"expected_pauses":["alerts","blog","digest","slack"]}`
    _ = use_at("blog", "2026-07-01T00:00:00Z")
    expect subscribe(agreed).text_at("error") == "preview_outdated"
    expect running() == whole_workspace
    _ = use_at("shop", "2026-08-01T00:00:00Z")
    expect subscribe(agreed).status() == 200
  })
}

test "whatever fails, a downgrade is whole, and going back restores the same set" {
  with_workspace(() => {
    _ = register("wiki", :project)
    _ = register("spare", :project)
    before = running()
    reply = simulate(() => subscribe(free))
    expect running() == ["shop"] or (running() == before and reply.end is not :status(200))
    expect subscribe(free).status() == 200

    // A fresh choice would now prefer "spare", which was paused before.
    _ = use_at("spare", "2026-07-01T00:00:00Z")
    power_loss()
    start([])
    expect subscribe(trio).status() == 200
    expect running() == before and not before.has("spare")
  })
}

test "a resource that's registered during a downgrade is held to the new limits" {
  with_workspace(() => {
    replies = simulate(only: [], () => {
      tasks.map_index(2, i => if i == 0 { subscribe(free) } else { register("wiki", :project) })
    })

    expect replies.all(reply => reply.status() == 200)
    expect running() == ["shop"]
    expect app().get("{acme_resources}/wiki").text_at("status") == "paused"
  })
}

test "a customer's uses are removed with them" {
  with_workspace(() => {
    _ = app().delete("/customers/acme")
    _ = join("acme", 2026, trio)
    for id in ["blog", "shop"] { _ = register(id, :project) }
    expect ids_in(preview(free), "pauses") == ["shop"]
  })
}

test "a downgrade keeps each favorite that can fit, with what it needs" {
  with_workspace(() => {
    // "alerts" needs an integration, and the free plan has none.
    expect prefer(["alerts", "digest", "shop"]).status() == 200
    _ = subscribe(free)
    expect running() == ["blog", "digest"]
    expect app().get("/customers/acme").json_at("favorites") == `["alerts","digest","shop"]`
    expect app().get("{acme_resources}/shop").json_at("is_favorite") == "true"
  })
}

test "after a downgrade, a new favorite takes another resource's place" {
  with_workspace(() => {
    _ = subscribe(free)
    expect prefer(["nothing"]).status() == 422
    reply = prefer(["blog"])
    expect ids_in(reply, "pauses") == ["shop"] and ids_in(reply, "restores") == ["blog", "digest"]
  })
}

test "a paused resource doesn't take a running one's place just by being used later" {
  with_acme(trio, ["a", "b", "c", "late"], () => {
    _ = use_at("late", "2026-07-01T00:00:00Z")
    _ = subscribe(free)
    expect running() == ["a"]
    expect prefer([]).status() == 200
    expect running() == ["a"]
    _ = subscribe(trio)
    expect running() == ["a", "b", "c"]
  })
}

test "a registration gives room to the latest used, counting the uses that it brings" {
  with_acme(trio, [], () => {
    _ = subscribe(free)
    resources = [
      project("a", last_used_at: "2026-01-01T00:00:00Z"),
      project("b", last_used_at: "2026-02-01T00:00:00Z"),
    ]

    expect ids_in(register_all(resources), "pauses") == ["a"]
  })
}

test "a new favorite takes the place of the resource that was used longest ago" {
  with_acme(trio, ["a", "b", "c", "best"], () => {
    _ = use_at("a", "2026-01-01T00:00:00Z")
    for id in ["b", "c"] { _ = use_at(id, "2026-02-01T00:00:00Z") }
    expect ids_in(prefer(["best"]), "pauses") == ["a"]
  })
}

test "an update that leaves out a resource's dependencies and last use keeps both" {
  with_workspace(() => {
    _ = use_at("digest", "2026-01-01T00:00:00Z")
    _ = register_all([automation("digest")])
    digest = app().get("{acme_resources}/digest")
    expect digest.json_at("depends_on") == `["blog"]`
    expect digest.text_at("last_used_at") == "2026-01-01T00:00:00.000Z"
  })
}

// "digest" depends on "blog", and a downgrade has paused both to keep "shop".
fn with_paused_digest(scene: fn()) {
  with_digest(["blog", "shop"], () => {
    expect ids_in(subscribe(free), "pauses") == ["blog", "digest"]
    scene()
  })
}

test "an update that only reports a use leaves a resource waiting for what it needs" {
  with_paused_digest(() => {
    reply = register_all([automation("digest", last_used_at: "2026-01-02T00:00:00Z")])
    expect reply.status() == 200
    expect reply.json_at("pauses") == "[]" and reply.json_at("restores") == "[]"

    digest = app().get("{acme_resources}/digest")
    expect digest.text_at("status") == "paused"
    expect digest.json_at("depends_on") == `["blog"]`
    expect digest.json_at("reason.waits_for") == `["blog"]`
    expect digest.text_at("last_used_at") == "2026-01-02T00:00:00.000Z"

    removal = app().delete("{acme_resources}/blog")
    expect removal.status() == 409 and removal.text_at("error") == "still_needed"
  })
}

test "an empty list clears a resource's dependencies" {
  with_paused_digest(() => {
    reply = register_all([automation("digest", [])])
    expect ids_in(reply, "restores") == ["digest"]
    expect app().get("{acme_resources}/digest").json_at("depends_on") == "[]"
    expect app().delete("{acme_resources}/blog").status() == 200
  })
}

test "a resource keeps its dependencies when the same request adds one that needs it" {
  with_paused_digest(() => {
    reply = register_all([automation("digest"), automation("alert", ["digest"])])
    expect ids_in(reply, "pauses") == ["alert"] and reply.json_at("restores") == "[]"
    expect reply.json_at("pauses.0.reason.waits_for") == `["digest"]`
  })
}

test "a resource that's removed and registered again doesn't get its old dependencies" {
  with_paused_digest(() => {
    expect app().delete("{acme_resources}/digest").status() == 200
    expect register_all([automation("digest")]).status() == 200
    digest = app().get("{acme_resources}/digest")
    expect digest.text_at("status") == "active" and digest.json_at("depends_on") == "[]"
  })
}

test "an update's dependencies can't be null, though its last use can" {
  with_paused_digest(() => {
    refused = `{"resources":[{"id":"digest","kind":"automation","depends_on":null,`
      + `"last_used_at":"2026-01-02T00:00:00Z"}]}`
    expect app().post(acme_resources, refused).status() == 400
    digest = app().get("{acme_resources}/digest")
    expect digest.json_at("depends_on") == `["blog"]` and not digest.contains("last_used_at")

    _ = use_at("shop", "2026-01-01T00:00:00Z")
    accepted = `{"resources":[{"id":"shop","kind":"project","last_used_at":null}]}`
    expect app().post(acme_resources, accepted).status() == 200
    expect app().get("{acme_resources}/shop").text_at("last_used_at") == "2026-01-01T00:00:00.000Z"
  })
}

test "an update that sends no dependencies keeps the way back" {
  with_acme(trio, [], () => {
    expect subscribe(duo).status() == 200
    first = register_all([project("a"), project("b"), project("c"), automation("digest", ["a"])])
    expect ids_in(first, "pauses") == ["c"]
    expect ids_in(subscribe(free), "pauses") == ["b"]

    // A fresh choice would now prefer "c".
    update =
      register_all([project("c", last_used_at: "2026-01-02T00:00:00Z"), automation("digest")])

    expect update.status() == 200
    expect ids_in(subscribe(duo), "restores") == ["b"]
    expect paused() == ["c"]
  })
}

test "the dependencies that an update keeps count toward the quota" {
  with_acme(trio, [], () => {
    // That's 200 times 100 dependencies, of which the first resource gives one up to "x".
    ids = List.filled_by(200, i => "r{i}")
    resources = List.filled_by(200, i => project(ids[i], copy ids[..if i == 0 { 99 } else { 100 }]))
    expect register_all(resources).status() == 200
    expect register("x", :project, ["r0"]).status() == 200

    y = project("y", ["x"])
    refused = register_all([project("x"), y])
    expect refused.status() == 409 and refused.text_at("error") == "over_quota"
    expect app().get("{acme_resources}/y").status() == 404
    expect register_all([project("x", []), y]).status() == 200
  })
}

test "a resource shows its last use, which doesn't outlive it" {
  with_acme(trio, [], () => {
    site = project("site", last_used_at: "2026-06-01T02:00:00+02:00")
    expect register_all([site]).status() == 200
    expect app().get("{acme_resources}/site").text_at("last_used_at") == "2026-06-01T00:00:00.000Z"
    _ = app().delete("{acme_resources}/site")
    _ = register("site", :project)
    expect not app().get("{acme_resources}/site").contains("last_used_at")
  })
}

test "each change that pauses or restores makes one event, and nothing else does" {
  with_digest(["blog", "shop"], () => {
    _ = preview(free)
    expect subscribe(`{"plan":"free","version":1,"expected_pauses":[]}`).status() == 409
    expect subscribe(duo).status() == 200 and events().is_empty()
    for client in [with_key(app(), "key"), with_key(app(), "key"), app()] {
      expect client.put("/customers/acme/subscription", free).status() == 200
    }

    _ = prefer(["blog"])
    for id in ["digest", "blog"] { expect app().delete("{acme_resources}/{id}").status() == 200 }
    expect events() == [
      "1 acme subscription -[blog,digest] +[]",
      "2 acme favorites -[shop] +[blog,digest]",
      "3 acme removal -[] +[shop]",
    ]

    wait(day * 32)
    expired = app().get("/events?after=2")
    expect expired.status() == 410 and expired.text_at("error") == "events_expired"
    expect events("?after=3").is_empty() and events().is_empty()
    _ = register("wiki", :project)
    expect app().delete("/customers/acme").status() == 204
    expect events() == ["4 acme registration -[wiki] +[]", "5 acme removal -[] +[] x[wiki]"]
  })
}

test "an event has its time, and the limits after the change" {
  with_digest(["blog", "shop"], () => {
    began = server_time()
    _ = subscribe(free)
    reply = staff().get("/events")
    at = reply.json_at("events.0.at")
    expect began <= json.decode<Moment>(at) <= server_time()
    expect reply.body
      == `{"events":[{"seq":1,"at":`
        + at
        + `,"customer":"acme","cause":"subscription",`
        + `"limits":{"projects":1,"automations":1,"integrations":0},`
        + `"pauses":["blog","digest"],"restores":[],"removed":[]}]}`
  })
}

test "the feed comes in pages of 100, after a whole number" {
  with_digest(["blog", "shop"], () => {
    for turn in 0..150 {
      _ = subscribe(if turn % 2 == 0 { free } else { pro })
    }

    all = List.filled_by(150, turn => {
      lists = if turn % 2 == 0 { "-[blog,digest] +[]" } else { "-[] +[blog,digest]" }
      "{turn + 1} acme subscription {lists}"
    })

    expect events() == all[..100] and events("?after=0") == all[..100]
    expect events("?after=1") == all[1..101] and events("?after=100") == all[100..]
    for after in [150, 151, Int.max_value()] { expect events("?after={after}").is_empty() }
    for after in ["-1", "1.5", "1e2", "x", "", "%201"] {
      expect app().get("/events?after={after}").status() == 400
    }
  })
}

test "a page stops before the event that would take it over 5,000 ids" {
  with_digest(["blog", "shop"], () => {
    _ = staff().put("/plans/all/versions/1", `{"limits":{"projects":null}}`)
    _ = join("big", 2026, `{"plan":"all","version":1}`)
    _ = register_all(List.filled_by(2_499, i => project("p{i}")), "big")

    // Each of big's moves lists 2,498 ids, and each of acme's lists two.
    for plan in [free, `{"plan":"all","version":1}`] {
      expect app().put("/customers/big/subscription", plan).status() == 200
    }

    for plan in [free, pro, free] { _ = subscribe(plan) }
    expect events("?after=0").size == 4 and events("?after=1").size == 4
    expect events("?after=4") == ["5 acme subscription -[blog,digest] +[]"]
  })
}

test "whatever fails, a change and its event are saved together" {
  with_digest(["blog", "shop"], () => {
    _ = simulate(() => subscribe(free))
    expect events().is_empty() == paused().is_empty()
    expect subscribe(free).status() == 200
    power_loss()
    start([])
    _ = subscribe(pro)
    expect events()
      == ["1 acme subscription -[blog,digest] +[]", "2 acme subscription -[] +[blog,digest]"]
  })
}

test "an event is kept for 30 days, is gone a day later, and its seq is never used again" {
  with_digest(["blog", "shop"], () => {
    _ = subscribe(free)
    wait(day * 2)
    _ = subscribe(pro)
    wait(day * 28)
    expect events("?after=0").size == 2 and stored_rows("feed.events").size == 2

    wait(day)
    expect app().get("/events?after=0").status() == 410 and stored_rows("feed.events").size == 1
    expect events() == ["2 acme subscription -[] +[blog,digest]"] and events("?after=1") == events()

    // The reply doesn't depend on whether the job that drops events has noticed the time yet.
    move_clock(day * 2)
    expect app().get("/events?after=1").status() == 410 and events().is_empty()
    wait(5s)
    expect stored_rows("feed.events").is_empty()

    kill()
    start([])
    _ = subscribe(free)
    expect app().get("/events?after=1").status() == 410
    expect events("?after=2") == ["3 acme subscription -[blog,digest] +[]"]
  })
}

test "a booking shows what a preview would, and changes nothing else" {
  with_digest(["blog", "shop"], () => {
    before = shown_of("acme")
    expect app().get(acme_booking).status() == 404 and not before[0].contains("booking")
    expect book(duo, server_time() + 1m).status() == 200

    booked = `{"subscription":{"plan":"free","version":1,"add_ons":{}},`
      + `"effective_at":"9999-12-31T23:59:59.000Z"}`
    reply =
      app().put(acme_booking, `{"plan":"free","version":1,"effective_at":"9999-12-31T23:59:59Z"}`)
    expect reply.status() == 200 and ids_in(reply, "pauses") == ["blog", "digest"]
    wait(2m)
    expect app().get(acme_booking).body == reply.body
    expect app().get("/customers/acme").json_at("booking") == booked
    expect present_plan() == "pro" and paused().is_empty() and events().is_empty()

    expect app().delete(acme_booking).status() == 204
    expect app().delete(acme_booking).status() == 404
    expect shown_of("acme") == before
    expect reply.body == merged(booked, preview(free).body)
  })
}

test "a refused request leaves the booking" {
  with_digest(["blog", "shop"], () => {
    time = server_time() + 1m
    booked = book(free, time)
    for (reply, status, code) in [
      (book(duo, time - day), 422, "not_in_future"),
      (book(duo, server_time()), 422, "not_in_future"),
      (book(`{"plan":"gold","version":1}`, time), 422, "unknown_plan"),
      (book(`{"plan":"duo","version":1,"add_ons":{"x":1}}`, time), 422, "unknown_add_on"),
      (
        book(`{"plan":"duo","version":1,"add_ons":{"extra":999999999}}`, time),
        422,
        "limit_too_large",
      ),
      (subscribe(`{"plan":"duo","version":1,"expected_pauses":["shop"]}`), 409, "preview_outdated"),
    ] {
      expect reply.status() == status and reply.text_at("error") == code
    }

    expect app().put(acme_booking, duo).status() == 400
    expect book(duo, time, "nobody").status() == 404
    expect app().get(acme_booking).body == booked.body
  })
}

test "an immediate change cancels a booking only if it's to another plan or version" {
  other = each(duo, `{"plan":"pro","version":2}`)
  with_digest(["blog", "shop"], () => {
    _ = staff().put("/plans/pro/versions/2", `{"limits":{"projects":11,"automations":10}}`)
    booked = book(free, server_time() + 10s)
    for reply in [preview(pro_and_extra), subscribe(pro_and_extra)] {
      expect reply.int_at("limits.projects") == 11 and not reply.contains("cancels_booking")
    }

    shown = preview(other)
    expect shown.json_at("cancels_booking") == "true"
    expect app().get(acme_booking).body == booked.body
    expect subscribe(other).body == shown.body
    expect app().get(acme_booking).status() == 404

    before = shown_of("acme")
    wait(15s)
    expect shown_of("acme") == before and events().is_empty()
  })
}

test "a customer's booking is removed with them" {
  with_digest(["blog", "shop"], () => {
    _ = book(free, server_time() + 10s)
    _ = app().delete("/customers/acme")
    expect not join("acme", 2026, pro).contains("booking")
    wait(15s)
    expect present_plan() == "pro" and events().is_empty()
  })
}

const booked_downgrade = "1 acme booking -[blog,digest] +[]"

test "a booking takes effect at its time, with no request to set it off" {
  // A change's time is in whole milliseconds, and a booking's needn't be.
  delay = each(10s, 10s + 500us)
  with_digest(["blog", "shop"], () => {
    time = server_time() + delay
    limits = book(free, time).json_at("limits")
    wait(9s)
    expect events().is_empty() and paused().is_empty()

    wait(6s)
    feed = app().get("/events")
    expect events() == [booked_downgrade] and feed.json_at("events.0.limits") == limits
    expect time <= json.decode<Moment>(feed.json_at("events.0.at")) <= time + 5s
    expect present_plan() == "free" and app().get(acme_booking).status() == 404
    expect ids_in(subscribe(pro), "restores") == ["blog", "digest"]
    expect events("?after=1") == ["2 acme subscription -[] +[blog,digest]"]
  })
}

test "a booking goes by the favorites and the uses of its time" {
  is_by_favorite = each(true, false)
  with_digest(["blog", "shop"], () => {
    _ = use_at("shop", "2026-01-01T00:00:00Z")
    if not is_by_favorite { _ = prefer([]) }
    expect ids_in(book(free, server_time() + 10s), "pauses") == ["blog", "digest"]
    _ = if is_by_favorite { prefer(["blog"]) } else { use_at("blog", "2026-02-01T00:00:00Z") }
    expect ids_in(app().get(acme_booking), "pauses") == ["shop"]
    wait(15s)
    expect paused() == ["shop"]
  })
}

test "only the booking that stands takes effect, and it makes an event even if it pauses nothing" {
  with_digest(["blog", "shop"], () => {
    _ = book(free, server_time() + 10s)
    expect app().delete(acme_booking).status() == 204
    wait(15s)
    expect present_plan() == "pro" and events().is_empty()

    time = server_time() + 10s
    for plan in [free, duo] { _ = book(plan, time) }
    wait(15s)
    expect present_plan() == "duo" and paused().is_empty()
    expect events() == ["1 acme booking -[] +[]"]

    _ = book(duo, server_time() + 10s)
    wait(15s)
    expect events("?after=1") == ["2 acme booking -[] +[]"]
  })
}

test "a booking can go straight back" {
  with_digest(["blog", "shop"], () => {
    before = shown_of("acme")
    _ = join("bo", 2026, duo)
    _ = register_all([project("a"), project("b"), project("c")], "bo")
    _ = book(free, server_time() + 10s, "bo")
    wait(15s)

    // A fresh choice would now prefer "c".
    expect app().post("/customers/bo/resources/c/uses", `{}`).status() == 204
    _ = book(duo, server_time() + 10s, "bo")
    wait(15s)
    expect events()
      == ["1 bo registration -[c] +[]", "2 bo booking -[b] +[]", "3 bo booking -[] +[b]"]
    expect shown_of("acme") == before
  })
}

test "a booking whose time passes while the service is down comes before the first request" {
  with_digest(["blog", "shop"], () => {
    _ = book(free, server_time() + 10s)
    kill()
    wait(15s)
    start([])
    expect ids_in(register("wiki", :project), "pauses") == ["wiki"]
    expect app().delete(acme_booking).status() == 404
    expected: List<Text> = [booked_downgrade, "2 acme registration -[wiki] +[]"]
    expect events() == expected

    kill()
    start([])
    wait(5s)
    expect events() == expected
  })
}

test "whatever fails, a booking takes effect exactly once" {
  with_digest(["blog", "shop"], () => {
    _ = book(free, server_time() + 1s)
    simulate(() => wait(2s))
    power_loss()
    start([])
    wait(5s)
    expect events() == [booked_downgrade] and paused() == ["blog", "digest"]
  })
}

test "requests that race with a due booking all come after it" {
  with_digest(["blog", "shop"], () => {
    _ = book(free, server_time() + 1h)
    wiki = registration([project("wiki")])
    replies = simulate(only: [], () => {
      skip_unnoticed(1h)
      tasks.map_index(3, i => {
        if i == 0 {
          app().delete(acme_booking)
        } else {
          with_key(app(), "key").post(acme_resources, wiki)
        }
      })
    })

    expect replies[0].status() == 404
    expect ids_in(replies[1], "pauses") == ["wiki"] and replies[2].body == replies[1].body
    wait(5s)
    expect events() == [booked_downgrade, "2 acme registration -[wiki] +[]"]
  })
}

test "a booking isn't shown as done while a cancellation that came in time is being saved" {
  with_digest(["blog", "shop"], () => {
    _ = book(free, server_time() + 1s)
    set_disk_fault(:slow(2s))
    (cancelled, plan) = tasks.all(
      () => app().delete(acme_booking),
      () => {
        wait(1500ms)
        present_plan()
      },
    )

    expect cancelled.status() == 204 and plan == "pro"
  })
}

test "a preview with favorites shows their effect, and saves nothing" {
  with_digest(["blog", "shop", "wiki"], () => {
    before = shown_of("acme")
    shown = preview(keeping(free, ["digest"]))
    expect ids_in(shown, "pauses") == ["shop", "wiki"]
    expect shown.json_at("pauses.0.is_favorite") == "false"
    expect preview(keeping(free, ["digest", "wiki"])).json_at("pauses.1.is_favorite") == "true"
    expect shown_of("acme") == before and events().is_empty()
    expect ids_in(preview(free), "pauses") == ["blog", "wiki", "digest"]
  })
}

test "a change with favorites does what its preview showed, and saves them" {
  with_digest(["blog", "shop", "wiki"], () => {
    shown = preview(keeping(free, ["digest"]))
    agreed = `{"plan":"free","version":1,"expected_pauses":["shop","wiki"]}`
    reply = subscribe(keeping(agreed, ["digest"]))
    expect reply.status() == 200 and reply.body == shown.body
    expect saved_favorites() == ["digest"]
    power_loss()
    start([])
    expect present_plan() == "free" and saved_favorites() == ["digest"]
    expect events() == ["1 acme subscription -[shop,wiki] +[]"]
  })
}

test "a change with an empty list clears the favorites" {
  with_digest(["blog", "shop", "wiki"], () => {
    expect ids_in(subscribe(keeping(free, [])), "pauses") == ["shop", "wiki"]
    expect saved_favorites().is_empty()
  })
}

test "an upgrade with favorites may pause what was running" {
  with_digest(["blog", "shop", "wiki"], () => {
    _ = subscribe(free)
    expect running() == ["shop"]
    reply = subscribe(keeping(duo, ["wiki", "blog"]))
    expect ids_in(reply, "pauses") == ["shop"]
    expect ids_in(reply, "restores") == ["blog", "wiki", "digest"]
    expect events() == [
      "1 acme subscription -[blog,wiki,digest] +[]",
      "2 acme subscription -[shop] +[blog,wiki,digest]",
    ]
  })
}

test "the same plan with other favorites makes a swap, and a repeat does nothing" {
  with_digest(["blog", "shop", "wiki"], () => {
    _ = subscribe(free)
    reply = subscribe(keeping(free, ["wiki"]))
    expect ids_in(reply, "pauses") == ["shop"] and ids_in(reply, "restores") == ["wiki"]
    again = subscribe(keeping(free, ["wiki"]))
    expect again.json_at("pauses") == "[]" and again.json_at("restores") == "[]"
    expect events("?after=1") == ["2 acme subscription -[shop] +[wiki]"]
  })
}

test "a refused change saves neither its subscription nor its favorites" {
  with_digest(["blog", "shop", "wiki"], () => {
    before = shown_of("acme")
    for (body, status, code) in [
      (keeping(free, ["nope"]), 422, "unknown_resource"),
      (keeping(free, ["blog", "blog"]), 422, "repeated_resource"),
      (keeping(`{"plan":"gold","version":1}`, ["nope"]), 422, "unknown_plan"),
      (keeping(`{"plan":"duo","version":1,"add_ons":{"x":1}}`, ["nope"]), 422, "unknown_add_on"),
    ] {
      for reply in [subscribe(body), preview(body)] {
        expect reply.status() == status and reply.text_at("error") == code
      }
    }

    for body in [keeping(free, ["a b"]), `{"plan":"free","version":1,"favorites":null}`] {
      expect subscribe(body).status() == 400 and preview(body).status() == 400
    }

    agreed = `{"plan":"free","version":1,"expected_pauses":["blog","wiki","digest"]}`
    outdated = subscribe(keeping(agreed, ["digest"]))
    expect outdated.status() == 409 and outdated.text_at("error") == "preview_outdated"
    for body in [agreed, pro] {
      expect subscribe(keeping(body, ["nope"])).body == prefer(["nope"]).body
    }

    expect preview(agreed).status() == 400
    expect book(keeping(free, ["digest"]), server_time() + day).status() == 400
    expect join("bo", 2026, keeping(free, [])).status() == 400
    expect shown_of("acme") == before and events().is_empty()
  })
}

test "favorites have no bearing on whether a change cancels a booking" {
  with_digest(["blog", "shop", "wiki"], () => {
    _ = book(free, server_time() + day * 31)
    stayed = subscribe(keeping(pro, ["wiki"]))
    expect stayed.json_at("pauses") == "[]" and stayed.json_at("restores") == "[]"
    expect not stayed.contains("cancels_booking")
    expect ids_in(app().get(acme_booking), "pauses") == ["blog", "shop", "digest"]

    moved = subscribe(keeping(duo, ["wiki", "shop"]))
    expect ids_in(moved, "pauses") == ["blog", "digest"]
    expect moved.json_at("cancels_booking") == "true" and app().get(acme_booking).status() == 404
  })
}

test "going straight back with favorites restores the old set, and sending them again swaps" {
  with_digest(["blog", "shop", "wiki"], () => {
    _ = subscribe(duo)
    expect paused() == ["wiki"]
    _ = subscribe(keeping(free, ["wiki"]))
    expect running() == ["wiki"]

    back = keeping(duo, ["wiki", "blog"])
    shown = preview(back)
    expect subscribe(back).body == shown.body
    expect paused() == ["wiki"] and saved_favorites() == ["wiki", "blog"]
    _ = subscribe(back)
    expect paused() == ["shop"]
  })
}

test "whatever fails, a subscription and its favorites are saved together" {
  with_digest(["blog", "shop", "wiki"], () => {
    before = shown_of("acme")
    reply = simulate(() => subscribe(keeping(free, ["digest"])))
    power_loss()
    start([])
    if present_plan() == "free" {
      expect saved_favorites() == ["digest"] and running() == ["blog", "digest"]
      expect events() == ["1 acme subscription -[shop,wiki] +[]"]
    } else {
      expect shown_of("acme") == before and events().is_empty() and reply.end is not :status(200)
    }
  })
}

test "when changes race, nobody sees one's plan with another's favorites" {
  with_digest(["blog", "shop", "wiki"], () => {
    replies = simulate(only: [], () => tasks.map_index(4, i => match i {
      0 => subscribe(keeping(free, ["digest"]))
      1 => subscribe(keeping(duo, ["wiki"]))
      2 => preview(keeping(free, ["blog"]))
      else => app().get("/customers/acme")
    }))

    expect replies.all(reply => reply.status() == 200) and present_plan() != "pro"
    for seen in [replies[3], app().get("/customers/acme")] {
      both = seen.text_at("subscription.plan") + seen.json_at("favorites")
      expect both is `pro["shop"]` | `free["digest"]` | `duo["wiki"]`
    }
  })
}

// Adds the field `expected_current` to a request's body.
fn expecting(body: Str, current: Str) -> Text {
  merged(body, json.object().raw("expected_current", current).finish())
}

// The subscription and any booking, just as acme's details show them.
fn current() -> Text {
  details = app().get("/customers/acme")
  booking = if details.contains("booking") {
    `,"booking":` + details.json_at("booking")
  } else {
    ""
  }

  `{"subscription":` + details.json_at("subscription") + booking + "}"
}

fn is_outdated(reply: Reply) -> Bool {
  reply.status() == 409 and reply.text_at("error") == "preview_outdated"
}

test "a confirmation before a booking's time leaves it standing, however that's spelled" {
  is_respelled = each(false, true)
  with_acme(pro, ["blog", "shop"], () => {
    _ = app().put(acme_booking, `{"plan":"free","version":1,"effective_at":"2030-01-01T00:00:00Z"}`)
    booked = app().get("/customers/acme").json_at("booking")
    respelled = `{"booking":{"effective_at":"2030-01-01T02:00:00+02:00","subscription":`
      + "{free}},\"subscription\":{pro}}"

    reply = subscribe(expecting(pro_and_extra, if is_respelled { respelled } else { current() }))
    expect reply.status() == 200 and reply.int_at("limits.projects") == 11
    expect app().get("/customers/acme").json_at("booking") == booked
  })
}

test "a confirmation may list the add-ons in any order" {
  with_acme(pro, [], () => {
    _ = staff().put("/add-ons/more", `{"adds":{}}`)
    expect subscribe(`{"plan":"pro","version":1,"add_ons":{"extra":1,"more":2}}`).status() == 200
    reordered = `{"subscription":{"add_ons":{"more":2,"extra":1},"version":1,"plan":"pro"}}`
    expect subscribe(expecting(duo, reordered)).status() == 200
  })
}

test "a confirmation after a booking's time doesn't undo it" {
  with_acme(pro, ["blog", "shop"], () => {
    _ = book(free, server_time() + 1h)
    seen = current()
    skip_unnoticed(1h)
    expect is_outdated(subscribe(expecting(pro_and_extra, seen)))
    expect present_plan() == "free" and paused() == ["shop"]
    expect events() == ["1 acme booking -[shop] +[]"]
  })
}

test "a confirmation doesn't cancel a booking that was made since its preview" {
  with_acme(pro, ["blog", "shop"], () => {
    unbooked = `{"subscription":` + pro + "}"
    booked = book(free, server_time() + 1h)
    expect is_outdated(subscribe(expecting(duo, unbooked)))
    expect present_plan() == "pro" and app().get(acme_booking).body == booked.body

    gold = subscribe(expecting(`{"plan":"gold","version":1}`, unbooked))
    expect gold.status() == 422 and gold.text_at("error") == "unknown_plan"
    expect subscribe(expecting(keeping(duo, ["x"]), unbooked)).text_at("error")
      == "unknown_resource"

    expect app().delete(acme_booking).status() == 204
    expect subscribe(expecting(duo, unbooked)).status() == 200 and present_plan() == "duo"
  })
}

test "only an immediate change takes `expected_current`, and no part of it may be null" {
  with_acme(pro, ["blog", "shop"], () => {
    before = shown_of("acme")
    for malformed in [
      "null",
      `{}`,
      `{"subscription":null}`,
      `{"booking":null,"subscription":` + pro + "}",
      `{"bookng":{},"subscription":` + pro + "}",
    ] {
      expect subscribe(expecting(free, malformed)).status() == 400
    }

    body = expecting(free, current())
    expect preview(body).status() == 400 and book(body, server_time() + 1h).status() == 400
    expect shown_of("acme") == before
  })
}

// Each of these differs from the first in one part.
const near_subscriptions: List<Text> = [
  pro_and_extra,
  pro,
  `{"plan":"pro","version":1,"add_ons":{"extra":2}}`,
  `{"plan":"pro","version":2,"add_ons":{"extra":1}}`,
  `{"plan":"free","version":1,"add_ons":{"extra":1}}`,
]

type Choice = Int where 0 <= it <= 4
type Turn = move(Choice) | book(Choice, is_a_bit_later: Bool) | cancel | pass_an_hour
type Turns = List<Turn> where it.size <= 3

fn take_turns(turns: Turns, edit next_hour: Moment) {
  for turn in turns {
    match turn {
      :move(choice) => expect subscribe(near_subscriptions[choice]).status() == 200
      :book(choice, is_a_bit_later) => {
        time = if is_a_bit_later { next_hour + 1us } else { next_hour }
        expect book(near_subscriptions[choice], time).status() == 200
      }
      :cancel => _ = app().delete(acme_booking)
      :pass_an_hour => {
        skip_unnoticed(1h)
        next_hour += 1h
      }
    }
  }
}

test "a confirmation goes through just if what it names still stands, whatever came between" (
  earlier: Turns,
  between: Turns,
  wanted: Choice,
) {
  set_time_limit(5m)
  with_acme(pro_and_extra, ["blog", "shop", "wiki"], () => {
    _ = staff().put("/plans/pro/versions/2", pro_plan)
    var next_hour = server_time() + 1h
    take_turns(earlier, edit next_hour)
    seen = current()
    take_turns(between, edit next_hour)

    body = keeping(near_subscriptions[wanted], ["wiki"])
    (is_as_seen, shown) = (current() == seen, preview(body))
    before = shown_of("acme") + events()
    reply = subscribe(expecting(body, seen))
    if is_as_seen {
      expect reply.status() == 200 and reply.body == shown.body and saved_favorites() == ["wiki"]
    } else {
      expect is_outdated(reply) and shown_of("acme") + events() == before
    }
  })
}

test "of confirmations that race from the same details, only one goes through" {
  with_acme(pro, ["blog", "shop"], () => {
    seen = current()
    wanted = [duo, free, pro_and_extra]
    replies =
      simulate(only: [], () => tasks.map_index(3, i => subscribe(expecting(wanted[i], seen))))
    expect replies.count(reply => is_outdated(reply)) == 2
    limits = app().get("/customers/acme").json_at("limits")
    expect replies.any(reply => reply.status() == 200 and reply.json_at("limits") == limits)
  })
}

// "acme" had "blog" and "shop" running on "duo", and has moved to "free" to keep only "wiki".
fn with_ticked_wiki(scene: fn()) {
  with_acme(duo, ["blog", "shop", "wiki"], () => {
    expect paused() == ["wiki"]
    expect subscribe(keeping(free, ["wiki"])).status() == 200 and running() == ["wiki"]
    scene()
  })
}

test "buying room with the same list leaves the ticked resource running" {
  body = keeping(each(free_and_extra, pair), ["wiki"])
  with_ticked_wiki(() => {
    shown = preview(body)
    expect shown.json_at("pauses") == "[]" and ids_in(shown, "restores") == ["blog"]
    expect subscribe(body).body == shown.body
    again = subscribe(body)
    expect again.json_at("pauses") == "[]" and again.json_at("restores") == "[]"
  })
}

test "the old set comes back on the old limits without a list, and on the old plan even with one" {
  (body, restarts) = (each(Text(pair), keeping(duo, ["wiki"])), each(false, true))
  with_ticked_wiki(() => {
    if restarts {
      kill()
      start([])
    }

    reply = subscribe(body)
    expect ids_in(reply, "pauses") == ["wiki"] and ids_in(reply, "restores") == ["blog", "shop"]
  })
}

test "removing a paused resource tells the feed, so that its id can be used again" {
  with_acme(duo, ["blog", "shop", "wiki"], () => {
    expect events() == ["1 acme registration -[wiki] +[]"]
    expect app().delete("{acme_resources}/wiki").body
      == `{"limits":{"projects":2,"automations":1,"integrations":0},"pauses":[],"restores":[]}`
    expect app().delete("{acme_resources}/shop").status() == 200
    expect register("wiki", :project).status() == 200 and running() == ["blog", "wiki"]
    expect events("?after=1") == ["2 acme removal -[] +[] x[wiki]"]
    expect app().get("/events").json_at("events.0.removed") == "[]"
  })
}

test "removing a customer tells the feed what was paused, with their last limits" {
  with_acme(duo, ["blog", "shop", "wiki"], () => {
    _ = book(free, server_time() + 1h)
    skip_unnoticed(1h)
    expect app().delete("/customers/acme").status() == 204
    expect join("acme", 2026, duo).status() == 201 and register("wiki", :project).status() == 200
    expect app().delete("/customers/acme").status() == 204
    expect events() == [
      "1 acme registration -[wiki] +[]",
      "2 acme booking -[shop] +[]",
      "3 acme removal -[] +[] x[shop,wiki]",
    ]

    expect app().get("/events").int_at("events.2.limits.projects") == 1
  })
}

fn is_unavailable(reply: Reply) -> Bool {
  reply.status() == 503 and reply.text_at("error") == "unavailable"
}

// Each way to read acme.
const acme_reads: List<Route> = [
  Route { method: "GET", path: "/customers/acme" },
  Route { method: "GET", path: "/customers/acme/resources/shop" },
  Route { method: "GET", path: "/customers/acme/resources?status=paused" },
  Route { method: "GET", path: acme_booking },
  Route { method: "POST", path: "/customers/acme/subscription/preview", body: pro },
]

test "reads get 503 while a cancellation that came in time takes long to save" {
  with_acme(pro, ["blog", "shop"], () => {
    _ = join("bo", 2026, pro)
    _ = book(free, server_time() + 1s)
    set_disk_fault(:slow(8s))
    (cancelled, replies) = tasks.all(
      () => app().delete(acme_booking),
      () => {
        wait(1100ms)
        began = server_time()
        expect app().get("/customers/bo").status() == 200 and server_time() < began + 1s
        tasks.map_index(acme_reads.size, i => acme_reads[i].send(app()))
      },
    )

    expect replies.all(reply => is_unavailable(reply))
    expect cancelled.status() == 204 and present_plan() == "pro" and events().is_empty()
  })
}

test "reads get 503 while there's no room to save a due booking, and then find it done" {
  with_acme(pro, ["blog", "shop"], () => {
    _ = join("bo", 2026, pro)
    _ = book(free, server_time() + 1s)
    set_disk_fault(:full)
    wait(2s)
    for route in acme_reads {
      began = server_time()
      expect is_unavailable(route.send(app())) and server_time() < began + 6s
    }

    expect app().get("/customers/bo").status() == 200
    set_disk_fault(:ok)
    wait(2m)
    expect paused() == ["shop"] and events() == ["1 acme booking -[shop] +[]"]
  })
}

// Each of these keeps a booking of "free" from taking effect, and pauses nothing.
type Escape = cancel | postpone | book_another | move
type Seconds = Int where 0 <= it <= 12

fn Escape.send(self, time: Moment) -> Reply {
  match self {
    :cancel => app().delete(acme_booking)
    :postpone => book(free, time + day)
    :book_another => book(duo, time)
    :move => subscribe(duo)
  }
}

test "no read shows a booking that was escaped in time as done, however slow the disk is" (
  escape: Escape,
  sync: Seconds,
  lateness: Seconds,
  has_other_event: Bool,
) {
  set_time_limit(5m)
  with_acme(pro, ["blog", "shop"], () => {
    _ = join("bo", 2026, free)
    time = server_time() + 1s
    _ = book(free, time)
    before = acme_reads.map(route => route.send(app()))
    set_disk_fault(:slow(1s * sync))
    (escaped, replies) = tasks.all(
      () => escape.send(time),
      () => {
        wait(1s + 1s * lateness)
        tasks.map_index(acme_reads.size + 1, i => {
          if i < acme_reads.size { return acme_reads[i].send(app()) }
          kind = if has_other_event { Kind.integration } else { :project }
          register("x", kind, customer: "bo")
        })
      },
    )

    set_disk_fault(:ok)
    wait(30s)
    expect escaped.status() is 200 | 204 and paused().is_empty()

    // A read shows how things stood before the escape or after it, or says that it can't tell.
    for i, route in acme_reads {
      is_true = replies[i].body == before[i].body or replies[i].body == route.send(app()).body
      expect is_true or (is_unavailable(replies[i]) and sync >= 2)
    }
  })
}

// The next three lists have every route but /healthz, as a request that works in `with_workspace`,
// in this order. Reading the booking needs one to be made first.
const catalog_writes: List<Route> = [
  Route { method: "PUT", path: "/plans/team/versions/1", body: `{"limits":{}}` },
  Route { method: "PUT", path: "/add-ons/more", body: `{"adds":{}}` },
]

const reads: List<Route> = [
  Route { method: "GET", path: "/plans/pro/versions/1" },
  Route { method: "GET", path: "/add-ons/extra" },
  Route { method: "GET", path: "/customers/acme" },
  Route { method: "GET", path: acme_resources },
  Route { method: "GET", path: "/customers/acme/resources/blog" },
  Route { method: "POST", path: "/customers/acme/subscription/preview", body: free },
  Route {
    method: "POST",
    path: "/customers/acme/subscription/preview",
    body: keeping(free, ["shop"]),
  },
  Route { method: "GET", path: acme_booking },
  Route { method: "GET", path: "/events" },
]

const customer_writes: List<Route> = [
  Route {
    method: "PUT",
    path: acme_booking,
    body: `{"plan":"free","version":1,"effective_at":"2999-01-01T00:00:00Z"}`,
  },
  Route { method: "DELETE", path: acme_booking },
  Route { method: "PUT", path: "/customers/acme/favorites", body: `{"favorites":["blog"]}` },
  Route { method: "POST", path: acme_resources, body: registration([project("wiki")]) },
  Route { method: "POST", path: "/customers/acme/resources/blog/uses", body: `{}` },
  Route { method: "DELETE", path: "/customers/acme/resources/alerts" },
  Route { method: "PUT", path: "/customers/acme/subscription", body: free },
  Route { method: "PUT", path: "/customers/acme/subscription", body: keeping(trio, ["shop"]) },
  Route { method: "DELETE", path: "/customers/acme" },
  Route { method: "PUT", path: "/customers/acme", body: new_customer(2026, trio) },
]

test "every route refuses a caller who has no token, or a wrong one" {
  with_workspace(() => {
    _ = book(trio, server_time() + day)
    strangers = [anonymous()]
      + [
        "Bearer",
        "Bearer wrong",
        "Bearer {app_token}x",
        "Bearer app:{app_token}",
        "Basic {staff_token}",
      ].map(header => anonymous().with_header("authorization", header))

    for route in catalog_writes + reads + customer_writes {
      before = shown_of("acme")
      for stranger in strangers {
        expect route.send(stranger).status() == 401
        wait(1m)
      }

      expect shown_of("acme") == before
      if catalog_writes.has(route) { expect route.send(app()).status() == 403 }
      expect 200 <= route.send(staff()).status() <= 204
    }

    expect anonymous().get("/healthz").status() == 200
  })
}

test "no request about one customer touches another, even with the same resource ids" {
  with_workspace(() => {
    // The one's id begins with the other's, so that their rows are next to each other.
    _ = join("acme2", 2026, trio)
    twins = [
      project("alerts", last_used_at: "2026-02-01T00:00:00Z"),
      project("blog", last_used_at: "2026-03-01T00:00:00Z"),
    ]

    expect register_all(twins, "acme2").status() == 200
    expect app().put("/customers/acme2/subscription", free).int_at("pauses.size") == 1
    expect not app().get("{acme_resources}/blog").contains("last_used_at")

    for customer in ["acme", "acme2"] { _ = book(trio, server_time() + day, customer) }
    before = shown_of("acme2")
    for route in reads + customer_writes {
      expect 200 <= route.send(app()).status() <= 204
      expect shown_of("acme2") == before
    }
  })
}

test "every route finds a due booking done, even before the job has got to it" {
  route = each(reads.filter(route => route.path.contains("acme")) + customer_writes)
  with_acme(trio, [], () => {
    // "twin" is the same as "acme", but makes the change at once.
    for customer in ["acme", "twin"] {
      _ = join(customer, 2026, trio)
      resources = [
        project("blog"),
        project("shop"),
        automation("digest", ["blog"]),
        project("alerts"),
      ]
      _ = register_all(resources, customer)
      _ = app().put("/customers/{customer}/favorites", `{"favorites":["alerts"]}`)
    }

    _ = app().put("/customers/twin/subscription", free)
    expected = Route { ..route, path: route.path.replace("acme", "twin") }.send(app())
    twin_events = events()
    _ = join("bo", 2026, free)
    _ = book(free, server_time() + 1h)
    skip_unnoticed(1h)

    // Another customer's event shows a read that no cancellation is still being saved. The job is
    // then kept from saving anything.
    _ = register("x", :integration, customer: "bo")
    earlier_events = twin_events + ["{twin_events.size + 1} bo registration -[x] +[]"]
    if reads.has(route) { set_disk_fault(:full) }
    expect events() == earlier_events
    reply = route.send(app())
    if reads.has(route) { expect events() == earlier_events }
    set_disk_fault(:ok)
    expect reply.status() == expected.status()
      and reply.body == expected.body.replace("twin", "acme")
    wait(5s)
    as_booked = twin_events.map(line => line.replace("1 twin subscription", "1 twin booking"))
    expect events("?after={earlier_events.size}").map(line => copy line.cut_text("acme").1)
      == as_booked.map(line => copy line.cut_text("twin").1)
  })
}

test "every write that's repeated under its key gets the first reply, and isn't done again" {
  with_workspace(() => {
    writes = catalog_writes + customer_writes
    first = List.filled_by(writes.size, at => writes[at].send(with_key(staff(), "key-{at}")))
    _ = register("blog", :project)
    before = shown_of("acme")
    power_loss()
    start([])
    for at, route in writes {
      again = route.send(with_key(staff(), "key-{at}"))
      expect 200 <= again.status() <= 204
      expect again.status() == first[at].status() and again.body == first[at].body
      expect shown_of("acme") == before
    }
  })
}

test "a key is for one request of one caller, and a refusal doesn't use it up" {
  with_workspace(() => {
    path = "/customers/acme/subscription"
    client = with_key(app(), "key")
    later = `{"plan":"later","version":1}`
    expect client.put(path, later).text_at("error") == "unknown_plan"
    _ = staff().put("/plans/later/versions/1", `{"limits":{}}`)
    expect client.put(path, later).status() == 200
    reused = client.put(path, trio)
    expect reused.status() == 409 and reused.text_at("error") == "key_reused"
    expect running().is_empty()
    expect with_key(staff(), "key").put(path, trio).status() == 200
    expect running() == whole_workspace
  })
}

test "whatever fails, a retried downgrade says what it paused, and a late retry changes nothing" {
  with_workspace(() => {
    downgrade = Route { method: "PUT", path: "/customers/acme/subscription", body: free }
    shown = preview(free)
    _ = simulate(() => downgrade.send(with_key(app(), "key")))
    expect downgrade.send(with_key(app(), "key")).body == shown.body
    expect subscribe(trio).status() == 200
    expect downgrade.send(with_key(app(), "key")).body == shown.body
    expect running() == whole_workspace
  })
}

test "repeats that are sent at the same time all get the one reply" {
  with_workspace(() => {
    client = with_key(app(), "key")
    replies =
      simulate(only: [], () => tasks.map_index(3, _ => client.delete("{acme_resources}/digest")))
    expect replies.all(reply => reply.status() == 200 and reply.body == replies[0].body)
    expect running() == ["blog", "shop", "slack", "alerts"]
  })
}

fn with_new_acme(scene: fn()) { with_acme(trio, [], scene) }

fn set_up_customer(name: Str) -> access_test.Customer {
  path = "/customers/{name}"
  resources = [project("a"), project("b"), automation("job", ["b"])]
  expect join(name, 2026, trio).status() == 201
  expect register_all(resources, name).status() == 200
  expect app().post("{path}/resources/a/uses", `{}`).status() == 204
  expect app().put("{path}/favorites", `{"favorites":["job"]}`).status() == 200
  expect app().put("{path}/subscription", free).status() == 200
  expect book(trio, server_time() + 1s, name).status() == 200
  access_test.Customer { people: [staff(), app()] }
}

test "no sequence of requests breaks a rule of the store, or gets a 500" (
  seed: request_search.Seed,
) {
  set_time_limit(5m)
  request_search.run(with_new_acme, seed, set_up_customer)
}
