# Graceful plan downgrades

An HTTP service that decides which projects, automations and integrations to pause when a customer's
plan shrinks, following what depends on what.

It goes down the customer's favorites in their order, and then the other resources: running before
paused, then the most recently used, and then by id. Each is kept, with all that it depends on, if
they all fit.

## Running it

    stet build
    export STAFF=$(openssl rand -hex 16) APP=$(openssl rand -hex 16)
    STAFF_TOKENS=pat:$STAFF APP_TOKENS=app:$APP tmp/main &

Each of those settings is a list of `name:token`, with commas between. `HOST`, `PORT` and `DATA`
default to 127.0.0.1, 8080 and the folder data/. When deployed, set `HOSTS` to the server's names.

    staff() { curl -sw '\n' -X "$1" "127.0.0.1:8080$2" --oauth2-bearer "$STAFF" --json "$3"; }
    app() { curl -sw '\n' -X "$1" "127.0.0.1:8080$2" --oauth2-bearer "$APP" --json "$3"; }

    staff PUT /plans/pro/versions/1 '{"limits":{"projects":10,"automations":null}}'
    staff PUT /plans/free/versions/1 '{"limits":{"projects":1,"automations":1}}'
    app PUT /customers/acme '{"joined_at":"2024-05-01T00:00:00Z","subscription":{"plan":"pro","version":1}}'
    app POST /customers/acme/resources '{"resources":[{"id":"blog","kind":"project"},
      {"id":"shop","kind":"project"}, {"id":"digest","kind":"automation","depends_on":["blog"]}]}'
    app PUT /customers/acme/favorites '{"favorites":["shop"]}'
    app POST /customers/acme/subscription/preview '{"plan":"free","version":1}'
    app PUT /customers/acme/subscription '{"plan":"free","version":1,"expected_pauses":["blog","digest"]}'
    app PUT /customers/acme/subscription '{"plan":"pro","version":1}'

## Routes

Only staff may publish a plan or an add-on. The other routes take either kind of token, and
`GET /healthz` needs none. A `?` marks a field that may be left out.

| Route | Body |
|-|-|
| `PUT`, `GET /plans/:plan/versions/:version` | `limits`, `kept_limits?: [{joined_before, limits}]` |
| `PUT`, `GET /add-ons/:add_on` | `adds`, the limits that each one bought adds |
| `PUT`, `GET`, `DELETE /customers/:c` | `joined_at`, `subscription` |
| `POST /customers/:c/subscription/preview` | A subscription: `plan`, `version`, `add_ons?: {id: quantity}` |
| `PUT /customers/:c/subscription` | The same, and `expected_pauses?: [id]`, for a 409 if the preview is out of date |
| `PUT /customers/:c/favorites` | `favorites: [id]`, with the most wanted first |
| `POST /customers/:c/resources` | `resources: [{id, kind, depends_on?, last_used_at?}]`, to add or update |
| `GET /customers/:c/resources` | None. Add `?status=active` or `?status=paused` to filter |
| `GET`, `DELETE /customers/:c/resources/:r` | None |
| `POST /customers/:c/resources/:r/uses` | `at?`, which defaults to now |

Limits are `{projects, automations, integrations}`, where null is unlimited and one that's left out
is 0. A customer gets the best of the plan's limit and those that they may keep, plus their add-ons.

A preview, or a change to a subscription, favorites or resources, replies with `limits`, `pauses` and
`restores`. A paused resource has a `reason`: whether its kind is `at_limit`, and which paused
resources it `waits_for`. An error is `{error, message}`. Writes accept an `idempotency-key` header.

## What's proved

- In every stored account, each count is within the account's limit, nothing active depends on
  something paused, and no paused resource could be restored alone.
- Lowering an account's limits and then putting them back restores exactly the same set, whatever
  was used in between.
- After a downgrade, or a choice of favorites, a favorite is paused only if it can't be active beside
  the active favorites listed before it. An upgrade pauses nothing. Going straight back is the
  exception to both, since it restores the old set.
- The limits that are worked out are never below the plan's, or any that the customer may keep.
- No route edits or removes a published plan version or add-on.

That a customer's stored limits are those of their subscription is checked on every change.

The rest is only tested: the exact sum of the limits, the order among resources that aren't
favorites, matching ids to resources, the routes and their replies (including that a preview matches
its change), sign-in, races and crashes. src/main.tests also judges generated requests by a plain
model, and test/largest.py runs the largest customer through the built server.
