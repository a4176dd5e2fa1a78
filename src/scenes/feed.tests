// The events that changes make, and reading them.
import json
import server/scenarios { day, kill, move_clock, power_loss, start, stored_rows, wait }
import ./client {
  acme_resources, app, book, events, join, paused, prefer, preview, project, register, register_all,
  running, staff, subscribe, with_key,
}
import ./setup { duo, free, pro, server_time, skip_unnoticed, with_acme, with_digest }

with scenarios

test "a request makes one event if it pauses, restores or removes something paused, or else none" {
  with_digest(["blog", "shop"], () => {
    _ = preview(free)
    expect subscribe(`{"plan":"free","version":1,"expected_pauses":[]}`).status() == 409
    expect subscribe(duo).status() == 200 and events().is_empty()
    for client in [with_key(app(), "key"), with_key(app(), "key"), app()] {
      expect client.put("/customers/acme/subscription", free).status() == 200
    }

    _ = prefer(["blog"])
    for id in ["digest", "blog"] { expect app().delete("{acme_resources}/{id}").status() == 200 }
    expect events() == [
      "1 acme subscription -[blog,digest] +[]",
      "2 acme favorites -[shop] +[blog,digest]",
      "3 acme removal -[] +[shop]",
    ]

    wait(day * 32)
    expired = app().get("/events?after=2")
    expect expired.status() == 410 and expired.text_at("error") == "events_expired"
    expect events("?after=3").is_empty() and events().is_empty()
    _ = register("wiki", :project)
    expect app().delete("/customers/acme").status() == 204
    expect events() == ["4 acme registration -[wiki] +[]", "5 acme removal -[] +[] x[wiki]"]
  })
}

test "an event has its time, and the limits after the change" {
  with_digest(["blog", "shop"], () => {
    began = server_time()
    _ = subscribe(free)
    reply = staff().get("/events")
    at = reply.json_at("events.0.at")
    expect began <= json.decode<Moment>(at) <= server_time()
    expect reply.body
      == `{"events":[{"seq":1,"at":`
        + at
        + `,"customer":"acme","cause":"subscription",`
        + `"limits":{"projects":1,"automations":1,"integrations":0},`
        + `"pauses":["blog","digest"],"restores":[],"removed":[]}]}`
  })
}

test "removing a paused resource tells the feed, so that its id can be used again" {
  with_acme(duo, ["blog", "shop", "wiki"], () => {
    expect events() == ["1 acme registration -[wiki] +[]"]
    expect app().delete("{acme_resources}/wiki").body
      == `{"limits":{"projects":2,"automations":1,"integrations":0},"pauses":[],"restores":[]}`
    expect app().delete("{acme_resources}/shop").status() == 200
    expect register("wiki", :project).status() == 200 and running() == ["blog", "wiki"]
    expect events("?after=1") == ["2 acme removal -[] +[] x[wiki]"]
    expect app().get("/events").json_at("events.0.removed") == "[]"
  })
}

test "removing a customer tells the feed what was paused, with their last limits" {
  with_acme(duo, ["blog", "shop", "wiki"], () => {
    _ = book(free, server_time() + 1h)
    skip_unnoticed(1h)
    expect app().delete("/customers/acme").status() == 204
    expect join("acme", 2026, duo).status() == 201 and register("wiki", :project).status() == 200
    expect app().delete("/customers/acme").status() == 204
    expect events() == [
      "1 acme registration -[wiki] +[]",
      "2 acme booking -[shop] +[]",
      "3 acme removal -[] +[] x[shop,wiki]",
    ]

    expect app().get("/events").int_at("events.2.limits.projects") == 1
  })
}

test "whatever fails, a change and its event are saved together" {
  with_digest(["blog", "shop"], () => {
    _ = simulate(() => subscribe(free))
    expect events().is_empty() == paused().is_empty()
    expect subscribe(free).status() == 200
    power_loss()
    start([])
    _ = subscribe(pro)
    expect events()
      == ["1 acme subscription -[blog,digest] +[]", "2 acme subscription -[] +[blog,digest]"]
  })
}

// Pages and expiry.

test "the feed comes in pages of 100, after a whole number" {
  with_digest(["blog", "shop"], () => {
    for turn in 0..150 {
      _ = subscribe(if turn % 2 == 0 { free } else { pro })
    }

    all = List.filled_by(150, turn => {
      lists = if turn % 2 == 0 { "-[blog,digest] +[]" } else { "-[] +[blog,digest]" }
      "{turn + 1} acme subscription {lists}"
    })

    expect events() == all[..100] and events("?after=0") == all[..100]
    expect events("?after=1") == all[1..101] and events("?after=100") == all[100..]
    for after in [150, 151, Int.max_value()] { expect events("?after={after}").is_empty() }
    for after in ["-1", "1.5", "1e2", "x", "", "%201"] {
      expect app().get("/events?after={after}").status() == 400
    }
  })
}

test "`after` may be as large as 2^63 - 1" {
  with_acme(pro, [], () => {
    expect app().get("/events?after=9223372036854775807").body == `{"events":[]}`
    expect app().get("/events?after=9223372036854775808").status() == 400
  })
}

test "a page stops before the event that would take it over 5,000 ids" {
  with_digest(["blog", "shop"], () => {
    _ = staff().put("/plans/all/versions/1", `{"limits":{"projects":null}}`)
    _ = join("big", 2026, `{"plan":"all","version":1}`)
    _ = register_all(List.filled_by(2_499, i => project("p{i}")), "big")

    // Each of big's moves lists 2,498 ids, and each of acme's lists two.
    for plan in [free, `{"plan":"all","version":1}`] {
      expect app().put("/customers/big/subscription", plan).status() == 200
    }

    for plan in [free, pro, free] { _ = subscribe(plan) }
    expect events("?after=0").size == 4 and events("?after=1").size == 4
    expect events("?after=4") == ["5 acme subscription -[blog,digest] +[]"]
  })
}

test "an event is kept for 30 days, is gone a day later, and its seq is never used again" {
  with_digest(["blog", "shop"], () => {
    _ = subscribe(free)
    wait(day * 2)
    _ = subscribe(pro)
    wait(day * 28)
    expect events("?after=0").size == 2 and stored_rows("feed.events").size == 2

    wait(day)
    expect app().get("/events?after=0").status() == 410 and stored_rows("feed.events").size == 1
    expect events() == ["2 acme subscription -[] +[blog,digest]"] and events("?after=1") == events()

    // The reply doesn't depend on whether the job that drops events has noticed the time yet.
    move_clock(day * 2)
    expect app().get("/events?after=1").status() == 410 and events().is_empty()
    wait(5s)
    expect stored_rows("feed.events").is_empty()

    kill()
    start([])
    _ = subscribe(free)
    expect app().get("/events?after=1").status() == 410
    expect events("?after=2") == ["3 acme subscription -[blog,digest] +[]"]
  })
}
