# Reviews

## 2027-01-07, of 8026e24
**No bug found.**

Tried on the built server:
- 72,000 drawn steps over 1,200 customers, 12 at a time, against a separately written model: cycles, ties,
  add-ons, bookings that fall due, going back, and changes with and without `favorites`. Previews, replies
  and the feed agreed, also after a restart. A registration's choice was judged only by the rules.
- Eight callers changing plan and favorites under idempotency keys, through 43 kills. No plan was seen with
  another's favorites, every repeat got its first reply, and the feed added up to what was paused.
- Strangers, the wrong role, null, repeated and unknown fields, and times from the year 0 to 9999.
- 5,000 resources in dense cycles that only just fail to fit (under 0.2 s a request), and 10,000 bookings
  due together, for customers with 200 resources each (under 3 s).
- A booking that fell due while the service was down, data from before bookings, and full memory. A second
  server on the same data, and a journal cut in half, are both refused at the start.

Not tried: a full disk, a step of the clock, and events reaching 30 days.

### For the owner to decide
Each of these follows from NOTES.md or README.md, but could hurt a customer. The plan duo allows 2 projects
and free allows 1. In the first two, acme starts on duo with blog and shop active, and wiki paused.

1. **An upgrade can pause the very resource that the customer ticked.** Move to free with
   `"favorites":["wiki"]`, so that only wiki runs. Move to duo with the same list. That pauses wiki, and
   restores blog and shop. The ticket would keep wiki, but rule 4 wins (the open question in NOTES.md).
   - It also happens on a move to *another* plan with duo's limits, or on buying an add-on that brings
     free up to them. SPEC.md asks for the old set only on the old plan, so there the ticket could be
     followed with no clash.
   - The same request again, without an idempotency key, pauses shop and restores wiki. So what runs
     depends on whether the application retried.
2. **Undoing an upgrade can pause something that was running before it.** Move to a plan with 10 projects,
   record a use of wiki, and go straight back to duo. That pauses shop, and leaves wiki running. SPEC.md's
   "going straight back" could be read to cover this.
3. **A registration can pause a favorite and keep the others.** On duo, with blog and shop running and blog
   the favorite, make blog depend on a new project, cdn. That pauses blog, and leaves shop and cdn running,
   though blog and cdn would fit together.
4. **`expected_pauses` doesn't protect a booking.** From a larger plan, preview duo, which shows no
   `cancels_booking`. Book free, and then confirm duo with the preview's pauses. That gets 200 and cancels
   the booking, which only the reply mentions.
5. **One large customer's events can block the feed for everyone.** With `STET_MEMORY=256M`, move a customer
   with 5,000 ids of 64 characters between an unlimited plan and an empty one. After about 200 moves,
   `GET /events?after=0` is refused, and after 400 it gets 503 and the next move gets 507. Neither a restart
   nor removing the customer helps, and a caller can't ask for a smaller page. Nothing is lost: with 1G,
   every event can be read.
