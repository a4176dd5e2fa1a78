// Registering, updating, using and removing resources.
import tasks
import server/scenarios
import ./client {
  acme_resources, app, automation, events, ids_in, paused, project, register, register_all, running,
  subscribe, use_at,
}
import ./setup { duo, free, trio, with_acme, with_digest, with_workspace }

with scenarios

test "a resource over the limit starts paused, and the latest used gets the next free slot" {
  with_acme(trio, [], () => {
    for id in ["a", "b", "c"] { expect register(id, :project).int_at("pauses.size") == 0 }
    for id in ["d", "e"] { expect ids_in(register(id, :project), "pauses") == [id] }
    _ = register("job", :automation, ["e"])
    expect app().get("{acme_resources}/e").json_at("reason") == `{"at_limit":true,"waits_for":[]}`
    expect app().get("{acme_resources}/job").json_at("reason")
      == `{"at_limit":false,"waits_for":["e"]}`

    expect app().post("{acme_resources}/e/uses", `{}`).status() == 204
    expect use_at("d", "2026-01-01T00:00:00Z").status() == 204
    expect use_at("e", "2025-01-01T00:00:00Z").status() == 204
    expect use_at("d", "2999-01-01T00:00:00Z").text_at("error") == "use_in_future"
    expect running() == ["a", "b", "c"]
    expect ids_in(app().delete("{acme_resources}/a"), "restores") == ["e", "job"]
  })
}

test "a registration gives room to the latest used, counting the uses that it brings" {
  with_acme(trio, [], () => {
    _ = subscribe(free)
    resources = [
      project("a", last_used_at: "2026-01-01T00:00:00Z"),
      project("b", last_used_at: "2026-02-01T00:00:00Z"),
    ]

    expect ids_in(register_all(resources), "pauses") == ["a"]
  })
}

test "a refusal names the resource, and changes nothing" {
  with_acme(trio, ["site"], () => {
    _ = register("job", :automation, ["site"])
    expect register("x", :project, ["y"]).text_at("message") == "There's no resource y."
    expect register("site", :automation).text_at("error") == "kind_changed"
    expect app().delete("{acme_resources}/site").text_at("message") == "job still depends on it."
    expect app().delete("{acme_resources}/x").status() == 404
    expect use_at("x", "2026-01-01T00:00:00Z").status() == 404
    expect running() == ["site", "job"]
  })
}

test "when several registrations want the last slot, only one gets it" {
  with_acme(trio, ["a", "b"], () => {
    replies = simulate(only: [], () => tasks.map_index(3, i => register("p{i}", :project)))
    expect replies.count(reply => reply.int_at("pauses.size") == 0) == 1
    expect app().get("/customers/acme").int_at("usage.projects") == 3
    expect app().get(acme_resources).int_at("resources.size") == 5
  })
}

test "a resource shows its last use, which doesn't outlive it" {
  with_acme(trio, [], () => {
    site = project("site", last_used_at: "2026-06-01T02:00:00+02:00")
    expect register_all([site]).status() == 200
    expect app().get("{acme_resources}/site").text_at("last_used_at") == "2026-06-01T00:00:00.000Z"
    _ = app().delete("{acme_resources}/site")
    _ = register("site", :project)
    expect not app().get("{acme_resources}/site").contains("last_used_at")
  })
}

test "a cycle is paused as a whole, and has to be broken before a member is removed" {
  with_acme(duo, [], () => {
    expect register_all([project("a", ["b"]), project("b", ["a"])]).json_at("pauses") == "[]"
    downgrade = subscribe(free)
    expect ids_in(downgrade, "pauses") == ["a", "b"]
    expect downgrade.json_at("pauses.0.reason") == `{"at_limit":false,"waits_for":["b"]}`
    expect downgrade.json_at("pauses.1.reason") == `{"at_limit":false,"waits_for":["a"]}`

    refused = app().delete("{acme_resources}/a")
    expect refused.status() == 409 and refused.text_at("error") == "still_needed"
    expect ids_in(register_all([project("b", [])]), "restores") == ["b"]
    expect app().delete("{acme_resources}/a").status() == 200
    expect events("?after=2") == ["3 acme removal -[] +[] x[a]"]
  })
}

test "ids that differ only in case are two resources, and the capital comes first" {
  with_acme(free, [], () => {
    expect register_all([project("blog"), project("Blog")]).status() == 200
    expect running() == ["Blog"] and paused() == ["blog"]
  })
}

// Updates, which may leave fields out.

test "an update that leaves out a resource's dependencies and last use keeps both" {
  with_workspace(() => {
    _ = use_at("digest", "2026-01-01T00:00:00Z")
    _ = register_all([automation("digest")])
    digest = app().get("{acme_resources}/digest")
    expect digest.json_at("depends_on") == `["blog"]`
    expect digest.text_at("last_used_at") == "2026-01-01T00:00:00.000Z"
  })
}

// "digest" depends on "blog", and a downgrade has paused both to keep "shop".
fn with_paused_digest(scene: fn()) {
  with_digest(["blog", "shop"], () => {
    expect ids_in(subscribe(free), "pauses") == ["blog", "digest"]
    scene()
  })
}

test "an update that only reports a use leaves a resource waiting for what it needs" {
  with_paused_digest(() => {
    reply = register_all([automation("digest", last_used_at: "2026-01-02T00:00:00Z")])
    expect reply.status() == 200
    expect reply.json_at("pauses") == "[]" and reply.json_at("restores") == "[]"

    digest = app().get("{acme_resources}/digest")
    expect digest.text_at("status") == "paused"
    expect digest.json_at("depends_on") == `["blog"]`
    expect digest.json_at("reason.waits_for") == `["blog"]`
    expect digest.text_at("last_used_at") == "2026-01-02T00:00:00.000Z"

    removal = app().delete("{acme_resources}/blog")
    expect removal.status() == 409 and removal.text_at("error") == "still_needed"
  })
}

test "an empty list clears a resource's dependencies" {
  with_paused_digest(() => {
    reply = register_all([automation("digest", [])])
    expect ids_in(reply, "restores") == ["digest"]
    expect app().get("{acme_resources}/digest").json_at("depends_on") == "[]"
    expect app().delete("{acme_resources}/blog").status() == 200
  })
}

test "a resource keeps its dependencies when the same request adds one that needs it" {
  with_paused_digest(() => {
    reply = register_all([automation("digest"), automation("alert", ["digest"])])
    expect ids_in(reply, "pauses") == ["alert"] and reply.json_at("restores") == "[]"
    expect reply.json_at("pauses.0.reason.waits_for") == `["digest"]`
  })
}

test "a resource that's removed and registered again doesn't get its old dependencies" {
  with_paused_digest(() => {
    expect app().delete("{acme_resources}/digest").status() == 200
    expect register_all([automation("digest")]).status() == 200
    digest = app().get("{acme_resources}/digest")
    expect digest.text_at("status") == "active" and digest.json_at("depends_on") == "[]"
  })
}

test "an update's dependencies can't be null, though its last use can" {
  with_paused_digest(() => {
    refused = `{"resources":[{"id":"digest","kind":"automation","depends_on":null,`
      + `"last_used_at":"2026-01-02T00:00:00Z"}]}`
    expect app().post(acme_resources, refused).status() == 400
    digest = app().get("{acme_resources}/digest")
    expect digest.json_at("depends_on") == `["blog"]` and not digest.contains("last_used_at")

    _ = use_at("shop", "2026-01-01T00:00:00Z")
    accepted = `{"resources":[{"id":"shop","kind":"project","last_used_at":null}]}`
    expect app().post(acme_resources, accepted).status() == 200
    expect app().get("{acme_resources}/shop").text_at("last_used_at") == "2026-01-01T00:00:00.000Z"
  })
}

test "the dependencies that an update keeps count toward the quota" {
  with_acme(trio, [], () => {
    // That's 200 times 100 dependencies, of which the first resource gives one up to "x".
    ids = List.filled_by(200, i => "r{i}")
    resources = List.filled_by(200, i => project(ids[i], copy ids[..if i == 0 { 99 } else { 100 }]))
    expect register_all(resources).status() == 200
    expect register("x", :project, ["r0"]).status() == 200

    y = project("y", ["x"])
    refused = register_all([project("x"), y])
    expect refused.status() == 409 and refused.text_at("error") == "over_quota"
    expect app().get("{acme_resources}/y").status() == 404
    expect register_all([project("x", []), y]).status() == 200
  })
}
