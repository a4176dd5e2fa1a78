// Writes that are repeated under an idempotency key.
import tasks
import server/scenarios { power_loss, start }
import ./client {
  acme_resources, app, preview, register, running, shown_of, staff, subscribe, with_key,
}
import ./every_route { Route, catalog_writes, customer_writes }
import ./setup { free, trio, whole_workspace, with_workspace }

with scenarios

test "every write that's repeated under its key gets the first reply, and isn't done again" {
  with_workspace(() => {
    writes = catalog_writes + customer_writes
    first = List.filled_by(writes.size, at => writes[at].send(with_key(staff(), "key-{at}")))
    _ = register("blog", :project)
    before = shown_of("acme")
    power_loss()
    start([])
    for at, route in writes {
      again = route.send(with_key(staff(), "key-{at}"))
      expect 200 <= again.status() <= 204
      expect again.status() == first[at].status() and again.body == first[at].body
      expect shown_of("acme") == before
    }
  })
}

test "a key is for one request of one caller, and a refusal doesn't use it up" {
  with_workspace(() => {
    path = "/customers/acme/subscription"
    client = with_key(app(), "key")
    later = `{"plan":"later","version":1}`
    expect client.put(path, later).text_at("error") == "unknown_plan"
    _ = staff().put("/plans/later/versions/1", `{"limits":{}}`)
    expect client.put(path, later).status() == 200
    reused = client.put(path, trio)
    expect reused.status() == 409 and reused.text_at("error") == "key_reused"
    expect running().is_empty()
    expect with_key(staff(), "key").put(path, trio).status() == 200
    expect running() == whole_workspace
  })
}

test "whatever fails, a retried downgrade says what it paused, and a late retry changes nothing" {
  with_workspace(() => {
    downgrade = Route { method: "PUT", path: "/customers/acme/subscription", body: free }
    shown = preview(free)
    _ = simulate(() => downgrade.send(with_key(app(), "key")))
    expect downgrade.send(with_key(app(), "key")).body == shown.body
    expect subscribe(trio).status() == 200
    expect downgrade.send(with_key(app(), "key")).body == shown.body
    expect running() == whole_workspace
  })
}

test "repeats that are sent at the same time all get the one reply" {
  with_workspace(() => {
    client = with_key(app(), "key")
    replies =
      simulate(only: [], () => tasks.map_index(3, _ => client.delete("{acme_resources}/digest")))
    expect replies.all(reply => reply.status() == 200 and reply.body == replies[0].body)
    expect running() == ["blog", "shop", "slack", "alerts"]
  })
}
