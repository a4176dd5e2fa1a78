// Going straight back after a downgrade.
import server/scenarios { kill, power_loss, start }
import ./client {
  acme_resources, app, automation, events, ids_in, keeping, paused, preview, project, register,
  register_all, running, saved_favorites, subscribe, use_at,
}
import ./setup {
  duo, free, free_and_extra, pair, pro, trio, with_acme, with_digest, with_workspace,
}

with scenarios

test "whatever fails, a downgrade is whole, and going back restores the same set" {
  with_workspace(() => {
    _ = register("wiki", :project)
    _ = register("spare", :project)
    before = running()
    reply = simulate(() => subscribe(free))
    expect running() == ["shop"] or (running() == before and reply.end is not :status(200))
    expect subscribe(free).status() == 200

    // A fresh choice would now prefer "spare", which was paused before.
    _ = use_at("spare", "2026-07-01T00:00:00Z")
    power_loss()
    start([])
    expect subscribe(trio).status() == 200
    expect running() == before and not before.has("spare")
  })
}

test "an update that sends no dependencies keeps the way back" {
  with_acme(trio, [], () => {
    expect subscribe(duo).status() == 200
    first = register_all([project("a"), project("b"), project("c"), automation("digest", ["a"])])
    expect ids_in(first, "pauses") == ["c"]
    expect ids_in(subscribe(free), "pauses") == ["b"]

    // A fresh choice would now prefer "c".
    update =
      register_all([project("c", last_used_at: "2026-01-02T00:00:00Z"), automation("digest")])

    expect update.status() == 200
    expect ids_in(subscribe(duo), "restores") == ["b"]
    expect paused() == ["c"]
  })
}

test "going straight back with favorites restores the old set, and sending them again swaps" {
  with_digest(["blog", "shop", "wiki"], () => {
    _ = subscribe(duo)
    expect paused() == ["wiki"]
    _ = subscribe(keeping(free, ["wiki"]))
    expect running() == ["wiki"]

    back = keeping(duo, ["wiki", "blog"])
    shown = preview(back)
    expect subscribe(back).body == shown.body
    expect paused() == ["wiki"] and saved_favorites() == ["wiki", "blog"]
    _ = subscribe(back)
    expect paused() == ["shop"]
  })
}

// "acme" had "blog" and "shop" running on "duo", and has moved to "free" to keep only "wiki".
fn with_ticked_wiki(scene: fn()) {
  with_acme(duo, ["blog", "shop", "wiki"], () => {
    expect paused() == ["wiki"]
    expect subscribe(keeping(free, ["wiki"])).status() == 200 and running() == ["wiki"]
    scene()
  })
}

test "buying room with the same list leaves the ticked resource running" {
  body = keeping(each(free_and_extra, pair), ["wiki"])
  with_ticked_wiki(() => {
    shown = preview(body)
    expect shown.json_at("pauses") == "[]" and ids_in(shown, "restores") == ["blog"]
    expect subscribe(body).body == shown.body
    again = subscribe(body)
    expect again.json_at("pauses") == "[]" and again.json_at("restores") == "[]"
  })
}

test "the old set comes back on the old limits without a list, and on the old plan even with one" {
  (body, restarts) = (each(Text(pair), keeping(duo, ["wiki"])), each(false, true))
  with_ticked_wiki(() => {
    if restarts {
      kill()
      start([])
    }

    reply = subscribe(body)
    expect ids_in(reply, "pauses") == ["wiki"] and ids_in(reply, "restores") == ["blog", "shop"]
  })
}

test "a list that decides on the old limits uses up the way back" {
  with_ticked_wiki(() => {
    expect ids_in(subscribe(keeping(pair, ["wiki"])), "restores") == ["blog"]
    earlier_events = events()
    reply = subscribe(duo)
    expect reply.json_at("pauses") == "[]" and reply.json_at("restores") == "[]"
    expect events() == earlier_events and paused() == ["shop"]
  })
}

test "undoing an upgrade is an ordinary downgrade" {
  with_acme(duo, ["blog", "shop", "wiki"], () => {
    expect ids_in(subscribe(pro), "restores") == ["wiki"]
    expect app().post("{acme_resources}/wiki/uses", `{}`).status() == 204
    expect ids_in(subscribe(duo), "pauses") == ["shop"]
    expect running() == ["blog", "wiki"]
  })
}
