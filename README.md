# Graceful plan downgrades

When a customer moves to a cheaper plan, they often own more projects, automations and integrations than it
allows. This HTTP service decides which of those resources to pause, and which to restore when there's room
again.

Your staff publish plans and add-ons. Your application registers each customer's resources, what they depend
on and when they were last used, and then pauses and restores what the service tells it to.

The service goes down the customer's favorites in their order, and then the other resources. Among those,
running ones come before paused ones, then the most recently used come first, and ties go by id. Each resource
is kept, with all that it depends on, if they all fit. A downgrade also saves the *way back*, so that a
customer who goes straight back to their old plan gets exactly the old set again.

It's proved that every count stays within its limit, that nothing active depends on something paused, that
nothing stays paused if it could be restored alone, and that going straight back restores the same set. The
replies, the checking of tokens and what happens in a crash are only tested.
[The last section](#whats-proved-and-whats-only-tested) says how far each rule is proved.

## A first downgrade

You need `stet`, `openssl` and curl 7.82 or later. From the project's top, build the service and start it on
an empty folder, with one token for staff and one for the application:

    stet build
    STAFF=$(openssl rand -hex 16) APP=$(openssl rand -hex 16)
    DATA=$(mktemp -d) STAFF_TOKENS=pat:$STAFF APP_TOKENS=app:$APP tmp/main &
    curl -sw '\n' --retry 10 --retry-connrefused 127.0.0.1:8080/healthz

    staff() { curl -sw '\n' -X "$1" "127.0.0.1:8080$2" --oauth2-bearer "$STAFF" --json "$3"; }
    app() { curl -sw '\n' -X "$1" "127.0.0.1:8080$2" --oauth2-bearer "$APP" --json "$3"; }

Publish two plans. Then add the customer acme, who has two projects and an automation that depends on one of
them, and whose favorite is shop:

    staff PUT /plans/pro/versions/1 '{"limits":{"projects":10,"automations":null}}'
    staff PUT /plans/free/versions/1 '{"limits":{"projects":1,"automations":1}}'
    app PUT /customers/acme '{"joined_at":"2024-05-01T00:00:00Z","subscription":{"plan":"pro","version":1}}'
    app POST /customers/acme/resources '{"resources":[{"id":"blog","kind":"project"},
      {"id":"shop","kind":"project"}, {"id":"digest","kind":"automation","depends_on":["blog"]}]}'
    app PUT /customers/acme/favorites '{"favorites":["shop"]}'

Preview the move to free, and then make it:

    app POST /customers/acme/subscription/preview '{"plan":"free","version":1}'
    app PUT /customers/acme/subscription '{"plan":"free","version":1,"expected_pauses":["blog","digest"]}'

Both get this reply, on one line. The only place for a project goes to shop, so blog is paused. There's room
for digest, but it has to wait for blog.

```json
{"limits":{"projects":1,"automations":1,"integrations":0},
 "pauses":[
   {"id":"blog","kind":"project","depends_on":[],"is_favorite":false,"status":"paused",
    "reason":{"at_limit":true,"waits_for":[]}},
   {"id":"digest","kind":"automation","depends_on":["blog"],"is_favorite":false,"status":"paused",
    "reason":{"at_limit":false,"waits_for":["blog"]}}],
 "restores":[]}
```

Going back to pro lists the same two under `restores`. The last line stops the service.

    app PUT /customers/acme/subscription '{"plan":"pro","version":1}'
    kill $!

## Routes

Only staff may publish a plan or an add-on. The other routes take either kind of token, and
`GET /healthz` needs none. A `?` marks a field that may be left out.

| Route | Body |
|-|-|
| `PUT`, `GET /plans/:plan/versions/:version` | `limits`, `kept_limits?: [{joined_before, limits}]` |
| `PUT`, `GET /add-ons/:add_on` | `adds`, the limits that each one bought adds |
| `PUT`, `GET`, `DELETE /customers/:c` | `joined_at`, `subscription` |
| `POST /customers/:c/subscription/preview` | A subscription: `plan`, `version`, `add_ons?: {id: quantity}`. Beside it, `favorites?: [id]` |
| `PUT /customers/:c/subscription` | The same, and `expected_pauses?: [id]` and `expected_current?: {subscription, booking?}`, for a 409 if the preview is out of date |
| `PUT`, `GET`, `DELETE /customers/:c/subscription/booking` | A subscription, and `effective_at` |
| `PUT /customers/:c/favorites` | `favorites: [id]`, with the most wanted first |
| `POST /customers/:c/resources` | `resources: [{id, kind, depends_on?, last_used_at?}]`, to add or update |
| `GET /customers/:c/resources` | None. Add `?status=active` or `?status=paused` to filter |
| `GET`, `DELETE /customers/:c/resources/:r` | None |
| `POST /customers/:c/resources/:r/uses` | `at?`, which defaults to now |
| `GET /events` | None. Add `?after=N` for the events whose `seq` is above N |

Limits are `{projects, automations, integrations}`, where null is unlimited and one that's left out
is 0. A customer gets the best of the plan's limit and those that they may keep, plus their add-ons.

A resource is always listed with its `id` and `kind`. Its other two fields work like this:

| Field | Left out of an update | Left out of a new resource | Sent | Null |
|-|-|-|-|-|
| `depends_on` | Keeps its dependencies | It depends on nothing | Replaces the whole list, and `[]` clears it | 400 |
| `last_used_at` | Keeps its last use | It has no last use | The later use is kept | As if left out |

An update without `depends_on` is answered just as if it had listed the dependencies that it keeps, also
for the way back and the limit of 20,000 dependencies. An id that was removed and is registered again is new. A
subscription, though, is replaced whole, so add-ons that it leaves out are dropped.

A preview, or a change to a subscription, favorites or resources, replies with `limits`, `pauses` and
`restores`. A paused resource has a `reason`: whether its kind is `at_limit`, and which paused
resources it `waits_for`. An error is `{error, message}`.

A write that's repeated within a day under the same `idempotency-key` header gets the first reply, and
isn't done again. If that reply was over 1 MiB, the repeat gets 409 `already_done`. Another request
under a used key gets 409 `key_reused`.

## Choosing what to keep

A preview or an immediate change may bring `favorites`, as in
`{"plan":"free","version":1,"favorites":["digest"]}`. The change saves the list with the subscription, and
picks what runs under the new limits as a choice of favorites does, even for an upgrade or unchanged
limits. The preview saves nothing. `[]` clears the favorites, and null gets 400. The list is checked as on
the favorites route, after the subscription and before `expected_pauses`, though a malformed body gets 400
before any of those. A booking doesn't take the field.

The reply, and the one event if there is one, compare how things stood before the request with how they
stand after it.

Going straight back to the very plan, version and add-ons from before a downgrade restores exactly the
old set. The list is then only saved, and sending it again picks by it. On any other subscription the list
decides, even if that has the old limits. Without a list, the old limits are enough to restore the old set.

## Confirming a change

An immediate change may say what the customer saw. `expected_pauses` has the ids that the preview would
pause. `expected_current` has the `subscription` and any `booking`, as the customer's details show them, and
leaving `booking` out means that none is expected. If either field no longer fits, the change gets 409
`preview_outdated` and does nothing. So a late confirmation can't undo a booking that has taken effect, or
cancel one that was made since.

Values are compared, so a time's offset and the order of add-ons don't matter. Both fields are checked after
the subscription and the favorites. Null gets 400, also for `booking`, and so does either field on a preview
or a booking.

## Bookings

A booking is a change of subscription that waits until its `effective_at`, which has to be in the future,
or gets 422 `not_in_future`. A customer has one at most, and a new one replaces it. Making or reading it
replies with its `subscription` and `effective_at`, and the `limits`, `pauses` and `restores` that a
preview would give now. The customer's details show it as `booking`.

`DELETE` cancels it. So does an immediate change to another plan or version, whose reply and preview then
have `"cancels_booking":true`. A change to the add-ons alone leaves the booking as it was made.

At its time, the booking does what an immediate change would do then, and is gone. It's in the feed
within five seconds of that time, or of the service starting again, or within a minute if 10,000 are due
together. Every request about the customer finds it done from its time on, so it's too late to cancel.

A read or a preview waits until it's sure that no cancellation is still being saved. If it can't tell within
five seconds, as on a stalled disk, it gets 503 `unavailable`. Reads of customers with no booking due go on.

## The feed

`GET /events?after=N` replies with up to 100 `events`, of all customers and oldest first. A page also stops
before the event that would take it over 5,000 listed ids. Pass the last `seq` that you've handled, and only
an empty list means that you've caught up. Without `after`, it starts at the oldest that's kept.

    {"seq":1,"at":"2027-02-01T00:00:00.012Z","customer":"acme","cause":"booking",
     "limits":{"projects":1,"automations":1,"integrations":0},"pauses":["blog","digest"],"restores":[],
     "removed":[]}

Each change that pauses or restores anything makes one event, and so does every booking that takes
effect. So does removing a paused resource, or a customer who has any. `removed` lists the paused resources
that went, in order of registration, and a removed customer's event has their last limits. To know what's
paused, add each event's `pauses`, and take away its `restores` and `removed`.

`cause` is `booking`, `subscription`, `favorites`, `registration` or `removal`. Events are kept for 30 days
and an hour, even a removed customer's. If one above N has expired, the reply is 410 `events_expired`.

## Operating it

### Settings
`STAFF_TOKENS` and `APP_TOKENS` are each a list of `name:token`, with commas between. `HOST`, `PORT` and `DATA`
default to 127.0.0.1, 8080 and the folder data/. When you deploy the service, set `HOSTS` to the server's
names. `STET_MEMORY` limits its memory, as in `STET_MEMORY=256M`.

### Memory and disk
| What's kept | The memory that it takes |
|-|-|
| A customer | About 100 KB with 1,000 resources whose ids have 36 characters |
| An event, for 30 days | About 300 bytes, plus 1.2 bytes for each character of the ids that it lists. That's some 43 KB for 1,000 ids of 36 characters, and 390 KB for 5,000 of 64 |
| An idempotency key, for a day | About 200 bytes for a use. Any other write's key holds its reply too |

Only memory limits how many keys are kept. Once 70% of `STET_MEMORY` is in use, a write under a new key may get
507 until older keys expire, while writes without one go on. So an application that records very many uses can
send them without keys.

Once three quarters is in use, writes that add data get 507. The feed can still be read, and the `DELETE`
routes may use a reserve. With a limit under 128M, that reserve is too small to remove a customer who has 5,000
long ids paused.

While the memory or the disk is too full, due bookings wait to be saved. A read of such a customer may then get
503, and a write may get 507.

### The clock
Bookings and the expiry of events trust the machine's clock. One that's ahead, even briefly, carries out
bookings early and drops events early, and putting it right undoes neither. One that's over 30 days behind
makes events that expire as soon as it's right, which hides those before them too.

### Data from earlier releases
An earlier release refuses the data that this one writes, so take a backup if you may want to go back. This
release opens the data of any earlier one, with these differences:

- Data from before bookings and the feed opens with neither.
- Events from before `removed` show it as `[]`. Those releases recorded nothing when a paused resource was
  removed, and no events are made up for that, so a replay can leave a removed id paused. A follower puts that
  right by reading each customer's paused resources once.
- Some releases saved a downgrade's way back without its subscription. After such a downgrade, any subscription
  with the old limits restores the old set, even if it comes with `favorites`.

## What's proved and what's only tested

The numbers are those of the rules in NOTES.md. A statement is checked in one of three ways:

- **Proved everywhere** means that it holds for every route and job, including any that's added later.
- **Proved of the decision** means that it holds for the function that decides. That a route passes that
  function what was sent, and saves its answer, is only tested.
- **Only tested** means that tests try it, and no proof covers it.

The proofs cover calls that finish, and don't say that a valid request is accepted. They take the store's
tables on trust. No change may skip its proof.

### Rules 1 and 2: counts stay within the limits, and nothing active depends on something paused
- **Proved everywhere.** Both rules hold in full.

### Rule 3: nothing stays paused that could be restored
- **Proved everywhere.** No paused resource could be restored alone. After a change of limits, other than
  going straight back, none could be restored even together with others, as a cycle has to be.
- **Proved of the decision.** Nor could they after a choice of favorites, a registration or a removal that
  changes the account.

### Rule 4: going straight back restores the same set
- **Proved everywhere.** Returning to the very subscription from before a downgrade restores exactly what was
  active then, and so does a booking of any subscription with its limits. An immediate change to another with
  those limits either does that too, or picks as a downgrade does under rule 5. The way back lasts until the
  limits, the resources, the favorites or what's active next change. Favorites that are sent with the downgrade
  or the return don't end it. Every change is also checked as it runs, for keeping the way back and for
  following it to the very subscription.
- **Proved of the decision.** An immediate change to another subscription with the old limits restores the old
  set if it has no `favorites`. If it has some, they decide, unless an earlier release saved the downgrade
  without its subscription.

### Rule 5: favorites are honored
A change *honors the favorites* if it leaves one paused only when that can't be active beside the active
favorites listed before it. It *spares what's running* if it pauses a resource only when that can't be active
beside the active favorites and the running resources that stay. None of this applies to a change that gets the
old set by rule 4.

- **Proved everywhere.** A downgrade does both, by the favorites as they are after it. A booked upgrade pauses
  nothing, and gives its room to the favorites first, in their order. An immediate upgrade does the same as one
  of those two.
- **Proved of the decision.** A choice of favorites honors them and spares what's running. So does a change
  with `favorites`, whether the limits fall, rise or stay. A change without them keeps the old favorites, and if
  it's an upgrade, it pauses nothing.
- **Only tested.** Among the other resources, the most recently used come first, and then they go by id.

### Rule 6: a preview shows what the change would do
- **Only tested.** A preview matches its change, with or without favorites. The compiler checks that a preview
  saves nothing.

### Rule 7: limits come from the subscription
- **Proved everywhere.** A customer's limits are exactly the best of the plan's and those that they may keep,
  plus their add-ons. That proof assumes that they were right to begin with, as in an empty store. Published
  plan versions and add-ons never change, and nor does when a customer joined. Every change is also checked
  for all of this as it runs.
- **Proved of the decision.** Limits are refused as too large exactly when one would be over 1,000,000,000.

### Rule 8: customers are kept apart
- **Proved everywhere.** A request changes the account and uses of one customer at most, and publishing
  changes no customer's.
- **Proved of the decision.** Carrying out a booking changes no other customer.
- **Only tested.** The customer who changes is the one in the path, and no reply shows another customer's uses.

### Rule 9: dependencies change only when they're sent
- **Proved of the decision.** A resource keeps its dependencies unless a `depends_on` is sent for it, and a new
  one without that has none. A registration that lists only known resources, and sends no `depends_on`, leaves
  the account as it was, including what's active and the way back.
- **Only tested.** A `depends_on` that's left out of a request's JSON is read as not sent, and the dependencies
  that an update keeps count toward the limit.

### Rule 10: a booking does nothing before its time
- **Proved everywhere.** Making, replacing or cancelling a booking leaves the subscription, the limits, what's
  active and the way back alone, unless a move to another plan or version is what cancels it. No booking's
  event comes before its time.
- **Proved of the decision.** Before a booking's time, a read shows the customer just as they're stored.
- **Only tested.** An immediate change cancels a booking just if it's to another plan or version.

### Rule 11: a booking that stands takes effect exactly once
- **Proved everywhere.** Once a booking is due, nothing else can change that customer or their uses until it's
  carried out. Carrying it out makes it the subscription and removes it, so it takes effect at most once.
- **Proved of the decision.** From its time on, reading the customer or carrying it out gives what an immediate
  change without `favorites` would, including the way back.
- **Only tested.** A due booking is carried out at all, and within the times given above. No reply shows one as
  done if it was cancelled or replaced in time, and a read that can't tell gets 503.

### Rule 12: the feed records just what happened
- **Proved everywhere.** A change that pauses or restores anything, or removes something paused, is saved
  together with one event. That names just those resources, and the limits after it, or a removed customer's
  last. Only a booking's event may name nothing. Each event gets the next `seq`, none is edited, and none is
  removed within 30 days. Someone who knows what's paused before a change, and applies its event if it has one,
  knows what's paused after it, so long as no customer has two resources with one id.
- **Only tested.** No customer has two resources with one id. An event that isn't a booking's has the right
  cause, and any event's ids come once each and in a reply's order. Pages stop where they should, old events
  do get dropped, and a follower who missed one gets 410. An event's ids are saved as the same plain lists as
  in earlier releases.

### Rule 13: a subscription and its favorites are saved together
- **Proved of the decision.** A change with `favorites` puts them and the subscription in one record.
- **Only tested.** No race or crash leaves a subscription saved without its favorites.

### Rule 14: a confirmation replaces only what it names
- **Proved of the decision.** A change with `expected_current` is refused unless the subscription and the
  booking are those that it names.
- **Only tested.** It goes through if they are.

### Registrations, removals and uses
- **Proved of the decision.**
  - Kinds, dependencies and favorites are stored as they were sent.
  - A registration pauses a running resource only if the spare room is too small for what it needs, beside
    what the others that stay need. It pauses none that could be active beside those that stay, and none that
    depends, directly or not, only on what was running.
  - Removing a resource pauses nothing, and gives its room to the favorites first. It's refused exactly when
    another resource depends on that one.
  - Recording a use changes no account, and the latest use is kept.
- **Only tested.** A registration gives out room in the right order, and a removed customer's or resource's
  uses go too.

### Callers and replies
- **Proved everywhere.** Only the health check is open to a caller who isn't signed in.
- **Only tested.** Tokens and roles are checked, valid requests are accepted, and the others get the right
  refusal. Replies say what they should, also under idempotency keys, races and crashes.

### The tests
`stet prove` checks the proofs, and `stet test --scripts` runs the tests.

- The files in src/scenes/ run the real server on a simulated network, disk and clock, one subject to a file.
  Among them, model.tests judges generated requests, plans, kept limits, add-ons and bookings, and the events
  that they make, by a plain model. every_route.tests searches for requests that get a 500.
- The scripts in test/ run the built server. largest.py takes the largest customer through it, busy_day.py
  sends it 128,000 writes under idempotency keys, month_end.py has 10,000 bookings fall due together, and
  full_feed.py reads a feed of large events with 256 MB of memory.
