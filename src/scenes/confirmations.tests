// Immediate changes that say what the customer saw.
import json
import tasks
import server/scenarios { Reply }
import ./client {
  acme_booking, app, book, events, keeping, merged, paused, present_plan, preview, running,
  saved_favorites, shown_of, staff, subscribe, use_at, with_key,
}
import ./setup {
  duo, free, pro, pro_and_extra, pro_plan, server_time, skip_unnoticed, whole_workspace, with_acme,
  with_workspace,
}

with scenarios

// Adds the field `expected_current` to a request's body.
fn expecting(body: Str, current: Str) -> Text {
  merged(body, json.object().raw("expected_current", current).finish())
}

// The subscription and any booking, just as acme's details show them.
fn current() -> Text {
  details = app().get("/customers/acme")
  booking = if details.contains("booking") {
    `,"booking":` + details.json_at("booking")
  } else {
    ""
  }

  `{"subscription":` + details.json_at("subscription") + booking + "}"
}

fn is_outdated(reply: Reply) -> Bool {
  reply.status() == 409 and reply.text_at("error") == "preview_outdated"
}

test "a change is refused if it would pause something other than what was agreed to" {
  with_workspace(() => {
    agreed = `{"plan":"free","version":1,"expected_pauses":["alerts","blog","digest","slack"]}`
    _ = use_at("blog", "2026-07-01T00:00:00Z")
    expect subscribe(agreed).text_at("error") == "preview_outdated"
    expect running() == whole_workspace
    _ = use_at("shop", "2026-08-01T00:00:00Z")
    expect subscribe(agreed).status() == 200
  })
}

test "a confirmation before a booking's time leaves it standing, however that's spelled" {
  is_respelled = each(false, true)
  with_acme(pro, ["blog", "shop"], () => {
    _ = app().put(acme_booking, `{"plan":"free","version":1,"effective_at":"2030-01-01T00:00:00Z"}`)
    booked = app().get("/customers/acme").json_at("booking")
    respelled = `{"booking":{"effective_at":"2030-01-01T02:00:00+02:00","subscription":`
      + "{free}},\"subscription\":{pro}}"

    reply = subscribe(expecting(pro_and_extra, if is_respelled { respelled } else { current() }))
    expect reply.status() == 200 and reply.int_at("limits.projects") == 11
    expect app().get("/customers/acme").json_at("booking") == booked
  })
}

test "a confirmation may list the add-ons in any order" {
  with_acme(pro, [], () => {
    _ = staff().put("/add-ons/more", `{"adds":{}}`)
    expect subscribe(`{"plan":"pro","version":1,"add_ons":{"extra":1,"more":2}}`).status() == 200
    reordered = `{"subscription":{"add_ons":{"more":2,"extra":1},"version":1,"plan":"pro"}}`
    expect subscribe(expecting(duo, reordered)).status() == 200
  })
}

test "a confirmation after a booking's time doesn't undo it" {
  with_acme(pro, ["blog", "shop"], () => {
    _ = book(free, server_time() + 1h)
    seen = current()
    skip_unnoticed(1h)
    expect is_outdated(subscribe(expecting(pro_and_extra, seen)))
    expect present_plan() == "free" and paused() == ["shop"]
    expect events() == ["1 acme booking -[shop] +[]"]
  })
}

test "a confirmation doesn't cancel a booking that was made since its preview" {
  with_acme(pro, ["blog", "shop"], () => {
    unbooked = `{"subscription":` + pro + "}"
    booked = book(free, server_time() + 1h)
    expect is_outdated(subscribe(expecting(duo, unbooked)))
    expect present_plan() == "pro" and app().get(acme_booking).body == booked.body

    gold = subscribe(expecting(`{"plan":"gold","version":1}`, unbooked))
    expect gold.status() == 422 and gold.text_at("error") == "unknown_plan"
    expect subscribe(expecting(keeping(duo, ["x"]), unbooked)).text_at("error")
      == "unknown_resource"

    expect app().delete(acme_booking).status() == 204
    expect subscribe(expecting(duo, unbooked)).status() == 200 and present_plan() == "duo"
  })
}

test "only an immediate change takes `expected_current`, and no part of it may be null" {
  with_acme(pro, ["blog", "shop"], () => {
    before = shown_of("acme")
    for malformed in [
      "null",
      `{}`,
      `{"subscription":null}`,
      `{"booking":null,"subscription":` + pro + "}",
      `{"bookng":{},"subscription":` + pro + "}",
    ] {
      expect subscribe(expecting(free, malformed)).status() == 400
    }

    body = expecting(free, current())
    expect preview(body).status() == 400 and book(body, server_time() + 1h).status() == 400
    expect shown_of("acme") == before
  })
}

test "a confirmation that's repeated gets its first reply under its key, and is outdated without it" {
  with_acme(pro, [], () => {
    body = expecting(free, `{"subscription":{"plan":"pro","version":1}}`)
    client = with_key(app(), "key")
    first = client.put("/customers/acme/subscription", body)
    again = client.put("/customers/acme/subscription", body)
    expect first.status() == 200 and again.status() == 200 and again.body == first.body
    expect is_outdated(subscribe(body))
  })
}

// Each of these differs from the first in one part.
const near_subscriptions: List<Text> = [
  pro_and_extra,
  pro,
  `{"plan":"pro","version":1,"add_ons":{"extra":2}}`,
  `{"plan":"pro","version":2,"add_ons":{"extra":1}}`,
  `{"plan":"free","version":1,"add_ons":{"extra":1}}`,
]

type Choice = Int where 0 <= it <= 4
type Turn = move(Choice) | book(Choice, is_a_bit_later: Bool) | cancel | pass_an_hour
type Turns = List<Turn> where it.size <= 3

fn take_turns(turns: Turns, edit next_hour: Moment) {
  for turn in turns {
    match turn {
      :move(choice) => expect subscribe(near_subscriptions[choice]).status() == 200
      :book(choice, is_a_bit_later) => {
        time = if is_a_bit_later { next_hour + 1us } else { next_hour }
        expect book(near_subscriptions[choice], time).status() == 200
      }
      :cancel => _ = app().delete(acme_booking)
      :pass_an_hour => {
        skip_unnoticed(1h)
        next_hour += 1h
      }
    }
  }
}

test "a confirmation goes through just if what it names still stands, whatever came between" (
  earlier: Turns,
  between: Turns,
  wanted: Choice,
) {
  set_time_limit(5m)
  with_acme(pro_and_extra, ["blog", "shop", "wiki"], () => {
    _ = staff().put("/plans/pro/versions/2", pro_plan)
    var next_hour = server_time() + 1h
    take_turns(earlier, edit next_hour)
    seen = current()
    take_turns(between, edit next_hour)

    body = keeping(near_subscriptions[wanted], ["wiki"])
    (is_as_seen, shown) = (current() == seen, preview(body))
    before = shown_of("acme") + events()
    reply = subscribe(expecting(body, seen))
    if is_as_seen {
      expect reply.status() == 200 and reply.body == shown.body and saved_favorites() == ["wiki"]
    } else {
      expect is_outdated(reply) and shown_of("acme") + events() == before
    }
  })
}

test "of confirmations that race from the same details, only one goes through" {
  with_acme(pro, ["blog", "shop"], () => {
    seen = current()
    wanted = [duo, free, pro_and_extra]
    replies =
      simulate(only: [], () => tasks.map_index(3, i => subscribe(expecting(wanted[i], seen))))
    expect replies.count(reply => is_outdated(reply)) == 2
    limits = app().get("/customers/acme").json_at("limits")
    expect replies.any(reply => reply.status() == 200 and reply.json_at("limits") == limits)
  })
}
