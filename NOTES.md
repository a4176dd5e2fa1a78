# Notes

## Rules that must always hold
"I" am a customer. README.md says how far each rule is proved, under the same number.

1. I never have more active projects, automations or integrations than my limits allow.
2. Nothing of mine is active while something that it depends on is paused.
3. Nothing of mine stays paused if it could be restored alone.
4. If I go straight back to my old plan, version and add-ons after a downgrade, exactly what was active
   before is active again. The same goes for any other subscription with the old limits, unless I send
   favorites with it.
5. A downgrade pauses a favorite of mine only if it can't fit beside those that I listed before it,
   unless rule 4 says otherwise.
6. A preview, with or without favorites, shows just what the change would do, and saves nothing.
7. My limits are what my plan version, my kept limits and my add-ons give, and change only when my
   subscription does.
8. A request about another customer, or about the catalog, leaves my account and my uses alone.
9. A resource's dependencies change only when a request sends a `depends_on` for that resource. A
   registration that sends none, and lists only resources I already have, pauses nothing, restores nothing,
   and leaves my way back as it was.
10. Before its time, a booking leaves my limits, what's active and my way back alone.
11. A booking that still stands at its time takes effect exactly once, just as an immediate change would
    then. No reply shows one as done if it was cancelled or replaced in time.
12. The feed records every pause, every restore and every removal of something paused exactly once, in
    order, and none that didn't happen, even across a crash. So replaying it from its start gives exactly
    what's paused now, unless the data predates the feed or its `removed`.
13. My subscription and the favorites sent with it are saved together, or neither is.
14. A change with `expected_current` never replaces a subscription or booking other than the one that it
    names.

## Other rules

### Changes of subscription
- A change that lowers any limit is a downgrade, even if it raises another.
- A downgrade may swap a running resource for a paused favorite, even of a kind whose limit it keeps.
- An upgrade without `favorites` pauses nothing to make room for a favorite. Sending the favorites, with
  it or afterward, makes that swap, even if the list is the same as before.
- Undoing an upgrade is an ordinary downgrade, so it may keep other resources than those that ran
  before the upgrade.
- A longtime customer is one who joined before a date that staff put on a plan version. They have its
  kept limits whenever they're on that version, even after leaving it and coming back.

### The way back
- Going "straight" back means that the next change of limits after a downgrade returns to the ones
  before, and that no resource was added, removed or given other dependencies, and no choice of
  favorites changed anything, in between. Time may pass, and uses may be recorded.
- Favorites that are sent with the downgrade, or with the return, don't come "in between". Going back
  restores what was active before the downgrade's request, but not the earlier favorites. A list that's
  sent with unchanged limits is an ordinary choice of favorites, so it ends the way back if it changes
  anything.
- A move to another subscription with the old limits uses up the way back, even if its list decides. Going
  on from there to the old subscription doesn't change the limits, so it restores nothing.
- Going straight back may pause something. A downgrade can free a slot, which a paused resource then
  has to take. Going back pauses it again, since the set has to be exactly the old one.

### Resources
- A resource that's registered when there's no room is accepted, and starts paused, unless it gets a
  place that the same request frees by the next rule.
- A registration pauses a running resource only if that now depends, directly or not, on one that
  there's no room for while all that was running holds its place. If several compete for room,
  favorites come first.
- Such a resource is paused even if it's a favorite, and the others keep running. Its place is filled if
  anything fits, which may be the very resource that it waits for. So with room for two projects, and p1
  and p2 running, making p1 depend on a new p3 leaves p2 and p3 running. If p1 is a favorite, sending the
  favorites again swaps it for p2.
- Dependencies may form a cycle, which is active or paused as a whole.
- A dependency has to be registered first or in the same request, and can't be removed while another
  resource depends on it. So a cycle has to be broken before its members are removed.
- A use is recorded even for a paused resource. One over 5 minutes in the future gets 422.

### Bookings
- An immediate change cancels a booking if its plan or version isn't the present one, even if it's the
  one that was booked.
- A booking replaces the whole subscription, so an add-on that's bought after it was made is dropped at
  its time.
- A booking whose time and subscription are both wrong gets `not_in_future`.

### Requests
- A published plan version or add-on never changes, and nor does a customer's `joined_at` or a
  resource's kind. Sending the same again is fine, and anything else gets 409.
- Removing a customer removes their resources, favorites, uses and booking. A booking whose time has
  come takes effect first, and makes its event. A reply that was kept under an idempotency key can still
  be repeated until the key is a day old.
- An `after` that's above the feed's latest `seq` gets an empty list, or 400 if it's 2^63 or more.
- An id is 1 to 64 ASCII letters, digits, hyphens or underscores, and case matters. A customer's
  resources share one set of ids, whatever their kinds.
- A customer may have 5,000 resources and 20,000 dependencies, even on an unlimited plan. A limit that
  would add up to over 1,000,000,000 gets 422.
- Only the application and staff call the service. The application calls for the customers, and is
  trusted with them all.
