#!/usr/bin/env python3
"""Has 10,000 small customers' bookings fall due together on the built server."""
import time

from service import Server, booking, call, events_after, in_parallel, join, publish

CUSTOMERS = [f"c{i:05}" for i in range(10_000)]


def for_every_customer(work):
    in_parallel(16, work, [f"/customers/{customer}" for customer in CUSTOMERS])


def month_end():
    publish("pro", projects=2)
    publish("free", projects=1)
    began = time.time()
    for_every_customer(lambda customer: join(customer, "pro", ["blog", "shop"]))

    # Booking takes half as many requests as joining did, so this leaves it ample time.
    due = time.time() + 2 * (time.time() - began) + 5
    booked = booking("free", due)
    for_every_customer(lambda customer: call("PUT", f"{customer}/subscription/booking", booked))
    time.sleep(due - time.time() + 0.01)

    # The job starts with the first customers, so these requests get to the last ones before it does.
    events, unasked, slowest = [], list(CUSTOMERS), 0
    while len(events) < len(CUSTOMERS):
        asked = time.time()
        assert asked < due + 60, len(events)
        assert call("GET", f"/customers/{unasked.pop()}/resources/shop")["status"] == "paused"
        call("DELETE", f"/customers/{unasked.pop()}/subscription/booking", status=404)
        slowest = max(slowest, time.time() - asked)
        page = events_after(len(events))
        events += page
        if len(page) < 100:
            time.sleep(0.05)

    print(f"all done after {time.time() - due:.1f}s, and the slowest requests took {slowest:.3f}s")
    assert slowest < 5
    assert events_after(len(events)) == []
    assert [event["seq"] for event in events] == list(range(1, len(CUSTOMERS) + 1))
    assert sorted(event["customer"] for event in events) == CUSTOMERS
    assert all(event["cause"] == "booking" and event["pauses"] == ["shop"] for event in events)


with Server():
    month_end()
