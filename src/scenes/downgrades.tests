// Immediate changes of subscription that send no favorites.
import tasks
import server/scenarios
import ./client {
  acme_resources, app, ids_in, prefer, preview, register, running, subscribe, use_at,
}
import ./setup { free, trio, whole_workspace, with_acme, with_workspace }

with scenarios

test "a downgrade does what its preview showed, and an upgrade brings everything back" {
  with_workspace(() => {
    shown = preview(free)
    expect ids_in(shown, "pauses") == ["blog", "slack", "alerts", "digest"]
    expect running() == whole_workspace
    expect subscribe(free).body == shown.body
    expect running() == ["shop"]
    expect app().get("/customers/acme").text_at("subscription.plan") == "free"
    expect ids_in(subscribe(trio), "restores") == ids_in(shown, "pauses")
    expect running() == whole_workspace
  })
}

test "a downgrade keeps each favorite that can fit, with what it needs" {
  with_workspace(() => {
    // "alerts" needs an integration, and the free plan has none.
    expect prefer(["alerts", "digest", "shop"]).status() == 200
    _ = subscribe(free)
    expect running() == ["blog", "digest"]
    expect app().get("/customers/acme").json_at("favorites") == `["alerts","digest","shop"]`
    expect app().get("{acme_resources}/shop").json_at("is_favorite") == "true"
  })
}

test "a paused resource doesn't take a running one's place just by being used later" {
  with_acme(trio, ["a", "b", "c", "late"], () => {
    _ = use_at("late", "2026-07-01T00:00:00Z")
    _ = subscribe(free)
    expect running() == ["a"]
    expect prefer([]).status() == 200
    expect running() == ["a"]
    _ = subscribe(trio)
    expect running() == ["a", "b", "c"]
  })
}

test "a resource that's registered during a downgrade is held to the new limits" {
  with_workspace(() => {
    replies = simulate(only: [], () => {
      tasks.map_index(2, i => if i == 0 { subscribe(free) } else { register("wiki", :project) })
    })

    expect replies.all(reply => reply.status() == 200)
    expect running() == ["shop"]
    expect app().get("{acme_resources}/wiki").text_at("status") == "paused"
  })
}
