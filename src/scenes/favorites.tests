// Choosing favorites, alone or with a change of subscription.
import tasks
import server/scenarios { day, power_loss, start }
import ./client {
  app, book, events, ids_in, join, keeping, prefer, present_plan, preview, running, saved_favorites,
  shown_of, subscribe, use_at,
}
import ./setup { duo, free, pro, server_time, trio, with_acme, with_digest, with_workspace }

with scenarios

test "after a downgrade, a new favorite takes another resource's place" {
  with_workspace(() => {
    _ = subscribe(free)
    expect prefer(["nothing"]).status() == 422
    reply = prefer(["blog"])
    expect ids_in(reply, "pauses") == ["shop"] and ids_in(reply, "restores") == ["blog", "digest"]
  })
}

test "a new favorite takes the place of the resource that was used longest ago" {
  with_acme(trio, ["a", "b", "c", "best"], () => {
    _ = use_at("a", "2026-01-01T00:00:00Z")
    for id in ["b", "c"] { _ = use_at(id, "2026-02-01T00:00:00Z") }
    expect ids_in(prefer(["best"]), "pauses") == ["a"]
  })
}

// Favorites that are sent with a change.

test "a preview with favorites shows their effect, and saves nothing" {
  with_digest(["blog", "shop", "wiki"], () => {
    before = shown_of("acme")
    shown = preview(keeping(free, ["digest"]))
    expect ids_in(shown, "pauses") == ["shop", "wiki"]
    expect shown.json_at("pauses.0.is_favorite") == "false"
    expect preview(keeping(free, ["digest", "wiki"])).json_at("pauses.1.is_favorite") == "true"
    expect shown_of("acme") == before and events().is_empty()
    expect ids_in(preview(free), "pauses") == ["blog", "wiki", "digest"]
  })
}

test "a change with favorites does what its preview showed, and saves them" {
  with_digest(["blog", "shop", "wiki"], () => {
    shown = preview(keeping(free, ["digest"]))
    agreed = `{"plan":"free","version":1,"expected_pauses":["shop","wiki"]}`
    reply = subscribe(keeping(agreed, ["digest"]))
    expect reply.status() == 200 and reply.body == shown.body
    expect saved_favorites() == ["digest"]
    power_loss()
    start([])
    expect present_plan() == "free" and saved_favorites() == ["digest"]
    expect events() == ["1 acme subscription -[shop,wiki] +[]"]
  })
}

test "a change with an empty list clears the favorites" {
  with_digest(["blog", "shop", "wiki"], () => {
    expect ids_in(subscribe(keeping(free, [])), "pauses") == ["shop", "wiki"]
    expect saved_favorites().is_empty()
  })
}

test "an upgrade with favorites may pause what was running" {
  with_digest(["blog", "shop", "wiki"], () => {
    _ = subscribe(free)
    expect running() == ["shop"]
    reply = subscribe(keeping(duo, ["wiki", "blog"]))
    expect ids_in(reply, "pauses") == ["shop"]
    expect ids_in(reply, "restores") == ["blog", "wiki", "digest"]
    expect events() == [
      "1 acme subscription -[blog,wiki,digest] +[]",
      "2 acme subscription -[shop] +[blog,wiki,digest]",
    ]
  })
}

test "the same plan with other favorites makes a swap, and a repeat does nothing" {
  with_digest(["blog", "shop", "wiki"], () => {
    _ = subscribe(free)
    reply = subscribe(keeping(free, ["wiki"]))
    expect ids_in(reply, "pauses") == ["shop"] and ids_in(reply, "restores") == ["wiki"]
    again = subscribe(keeping(free, ["wiki"]))
    expect again.json_at("pauses") == "[]" and again.json_at("restores") == "[]"
    expect events("?after=1") == ["2 acme subscription -[shop] +[wiki]"]
  })
}

test "a refused change saves neither its subscription nor its favorites" {
  with_digest(["blog", "shop", "wiki"], () => {
    before = shown_of("acme")
    for (body, status, code) in [
      (keeping(free, ["nope"]), 422, "unknown_resource"),
      (keeping(free, ["blog", "blog"]), 422, "repeated_resource"),
      (keeping(`{"plan":"gold","version":1}`, ["nope"]), 422, "unknown_plan"),
      (keeping(`{"plan":"duo","version":1,"add_ons":{"x":1}}`, ["nope"]), 422, "unknown_add_on"),
    ] {
      for reply in [subscribe(body), preview(body)] {
        expect reply.status() == status and reply.text_at("error") == code
      }
    }

    for body in [keeping(free, ["a b"]), `{"plan":"free","version":1,"favorites":null}`] {
      expect subscribe(body).status() == 400 and preview(body).status() == 400
    }

    agreed = `{"plan":"free","version":1,"expected_pauses":["blog","wiki","digest"]}`
    outdated = subscribe(keeping(agreed, ["digest"]))
    expect outdated.status() == 409 and outdated.text_at("error") == "preview_outdated"
    for body in [agreed, pro] {
      expect subscribe(keeping(body, ["nope"])).body == prefer(["nope"]).body
    }

    expect preview(agreed).status() == 400
    expect book(keeping(free, ["digest"]), server_time() + day).status() == 400
    expect join("bo", 2026, keeping(free, [])).status() == 400
    expect shown_of("acme") == before and events().is_empty()
  })
}

test "whatever fails, a subscription and its favorites are saved together" {
  with_digest(["blog", "shop", "wiki"], () => {
    before = shown_of("acme")
    reply = simulate(() => subscribe(keeping(free, ["digest"])))
    power_loss()
    start([])
    if present_plan() == "free" {
      expect saved_favorites() == ["digest"] and running() == ["blog", "digest"]
      expect events() == ["1 acme subscription -[shop,wiki] +[]"]
    } else {
      expect shown_of("acme") == before and events().is_empty() and reply.end is not :status(200)
    }
  })
}

test "when changes race, nobody sees one's plan with another's favorites" {
  with_digest(["blog", "shop", "wiki"], () => {
    replies = simulate(only: [], () => tasks.map_index(4, i => match i {
      0 => subscribe(keeping(free, ["digest"]))
      1 => subscribe(keeping(duo, ["wiki"]))
      2 => preview(keeping(free, ["blog"]))
      else => app().get("/customers/acme")
    }))

    expect replies.all(reply => reply.status() == 200) and present_plan() != "pro"
    for seen in [replies[3], app().get("/customers/acme")] {
      both = seen.text_at("subscription.plan") + seen.json_at("favorites")
      expect both is `pro["shop"]` | `free["digest"]` | `duo["wiki"]`
    }
  })
}
