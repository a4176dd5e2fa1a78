# Reviews

## 2027-01-07, of 8026e24
**No bug found.**

Tried on the built server:
- 72,000 drawn steps over 1,200 customers, 12 at a time, against a separately written model: cycles, ties,
  add-ons, bookings that fall due, going back, and changes with and without `favorites`. Previews, replies
  and the feed agreed, also after a restart. A registration's choice was judged only by the rules.
- Eight callers changing plan and favorites under idempotency keys, through 43 kills. No plan was seen with
  another's favorites, every repeat got its first reply, and the feed added up to what was paused.
- Strangers, the wrong role, null, repeated and unknown fields, and times from the year 0 to 9999.
- 5,000 resources in dense cycles that only just fail to fit (under 0.2 s a request), and 10,000 bookings
  due together, for customers with 200 resources each (under 3 s).
- A booking that fell due while the service was down, data from before bookings, and full memory. A second
  server on the same data, and a journal cut in half, are both refused at the start.

Not tried: a full disk, a step of the clock, and events reaching 30 days.

### For the owner to decide
Each of these follows from NOTES.md or README.md, but could hurt a customer. The plan duo allows 2 projects
and free allows 1. In the first two, acme starts on duo with blog and shop active, and wiki paused.

1. **An upgrade can pause the very resource that the customer ticked.** Move to free with
   `"favorites":["wiki"]`, so that only wiki runs. Move to duo with the same list. That pauses wiki, and
   restores blog and shop. The ticket would keep wiki, but rule 4 wins (the open question in NOTES.md).
   - It also happens on a move to *another* plan with duo's limits, or on buying an add-on that brings
     free up to them. SPEC.md asks for the old set only on the old plan, so there the ticket could be
     followed with no clash.
   - The same request again, without an idempotency key, pauses shop and restores wiki. So what runs
     depends on whether the application retried.
2. **Undoing an upgrade can pause something that was running before it.** Move to a plan with 10 projects,
   record a use of wiki, and go straight back to duo. That pauses shop, and leaves wiki running. SPEC.md's
   "going straight back" could be read to cover this.
3. **A registration can pause a favorite and keep the others.** On duo, with blog and shop running and blog
   the favorite, make blog depend on a new project, cdn. That pauses blog, and leaves shop and cdn running,
   though blog and cdn would fit together.
4. **`expected_pauses` doesn't protect a booking.** From a larger plan, preview duo, which shows no
   `cancels_booking`. Book free, and then confirm duo with the preview's pauses. That gets 200 and cancels
   the booking, which only the reply mentions.
5. **One large customer's events can block the feed for everyone.** With `STET_MEMORY=256M`, move a customer
   with 5,000 ids of 64 characters between an unlimited plan and an empty one. After about 200 moves,
   `GET /events?after=0` is refused, and after 400 it gets 503 and the next move gets 507. Neither a restart
   nor removing the customer helps, and a caller can't ask for a smaller page. Nothing is lost: with 1G,
   every event can be read.

## 2027-01-07, of ea8d6f7
**One bug found, which needs a stalled disk.** This review looked where the one above didn't.

### Bug: a read can show a booking as done, though it was cancelled in time
- **Input.** The plan pro allows 10 projects, and free allows 1. acme is on pro with blog and shop, and has
  booked free for T. Make a sync of the disk take 8 s. Cancel the booking at T - 1 s. Just after T, send
  `GET /customers/acme`, `GET /customers/acme/resources/shop` and `GET /customers/acme/resources?status=paused`.
- **Right answer.** acme is on pro and nothing is paused, or else an error that says to try again. The
  cancellation came in time and gets 204, so acme is never on free. Only a booking that still stands takes
  effect (rule 12), and the feed has every pause (rule 13).
- **What it did.** At T + 5 s, all three reads got 200, showing acme on free and shop paused. At T + 7 s the
  cancellation got 204. From then on acme was on pro, shop was active, and the feed was empty. So an
  application that stopped shop on that read is never told to start it again. What's stored is right, and
  with a sync of 3 s so are the reads.
- **To see it.** On the built server, attach `strace -f -e inject=fdatasync:delay_exit=8000000 -p PID` after
  booking. Or, in the scene "a booking isn't shown as done while a cancellation that came in time is being
  saved", make the disk `:slow(10s)`.

### What else I tried
On the built server:
- 46,000 drawn steps over 1,000 customers, against a model that gives a registration's exact choice. In
  5,000 of them a registration paused something that was running. Replies, statuses and reasons agreed.
- 3,000 bookings, each raced within a few milliseconds of its time by reads and by a cancellation, a
  replacement or an immediate change, on four cores. Every read and the feed agreed with whichever won.
- Offsets, leap seconds and fractions in times, the order of add-ons, odd numbers, paths and queries, and
  tokens that share a name or a value.
- Hubs and long chains near the quotas (0.15 s a request at most), 5,000 resources registered one at a time
  (7 ms each), and 1,000 customers with 5,000 resources each due together (6 s).

In scenes, on a simulated disk and clock:
- A full disk across a booking's time, a start on a full disk, and a failed sync. Nothing was lost, and the
  booking took effect once, when there was room.
- Steps back of 30 s, 2 minutes and 2 hours on each side of a booking's time, and 80 days of events with
  restarts. Bookings, expiry and the 410 were right. For larger steps, see 6.

Not tried: backups, and a disk that's really full.

### For the owner to decide
These go on from the five above.

6. **A clock that's briefly wrong by over 30 days does lasting harm** (seen in scenes).
   - *Behind:* make events 1 and 2. Start with the clock 31 days back, make event 3, and put the clock
     right. Event 3 expires at once, and hides 1 and 2, which are seconds old and still stored. `after=0`
     gets 410, and the feed without `after` starts at 4, also after a restart.
   - *Ahead:* five seconds with the clock a year ahead dropped every event, and carried out a booking 20
     days early. A use that was recorded then kept next year's date.
7. **A month's end can fill a memory that was only half used, and block the feed.** With `STET_MEMORY=256M`,
   1,100 customers with 1,000 ids of 36 characters each book a plan with 1 project, for the same time. The
   feed could be read up to event 532, and then got 503, also after a restart, while `/healthz` said ok.
   With 1G, all 1,100 could be read. This is 5 again, but with no unusual caller. README.md says that events
   take memory, but not that they can take nearly as much as the resources that they name.
8. **The feed's last word on a reused id can be wrong.** On duo, register blog, shop and wiki, so that an
   event pauses wiki. Remove wiki and shop, and register wiki again. It's active, and no event says so, or
   that the old one was removed. A follower that's behind pauses the new wiki, and nothing restores it.
9. **Buying an add-on can undo a booked downgrade.** On pro, book free, and preview pro with an add-on,
   which lists nothing. After the booking's time, confirm with `"expected_pauses":[]`. That gets 200, and
   puts the customer back on pro with no booking. As in 4, only the pauses are checked.
