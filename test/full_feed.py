#!/usr/bin/env python3
"""Reads a feed of large events to its end, from a built server that has little memory to spare."""
import time

from service import (
    LONG_IDS, Server, booking, call, events_after, in_parallel, join, new_customer, pages_after, plan,
    projects, publish, send,
)


def publish_plans():
    for name, limit in [("all", None), ("free", 1), ("none", 0)]:
        publish(name, projects=limit)


def page_sizes():
    """Reads the whole feed, and returns how many events each page had."""
    sizes, seen = [], 0
    for page in pages_after(0):
        assert [event["seq"] for event in page] == list(range(seen + 1, seen + 1 + len(page)))
        sizes.append(len(page))
        seen += len(page)
    return sizes


def many_customers():
    customers = [f"/customers/c{i}" for i in range(1100)]
    ids = [f"{i:036}" for i in range(1000)]
    with Server(memory="256M") as server:
        publish_plans()
        began = time.time()
        in_parallel(4, lambda customer: join(customer, "all", ids), customers)

        # Booking is about as much work as joining was, so this leaves it ample time.
        due = time.time() + 2 * (time.time() - began) + 5
        booked = booking("free", due)
        in_parallel(4, lambda customer: call("PUT", f"{customer}/subscription/booking", booked), customers)
        while not events_after(len(customers) - 1):
            assert time.time() < due + 60
            time.sleep(0.2)
        assert page_sizes() == [5] * 220

        server.crash_and_restart()
        assert page_sizes() == [5] * 220


def move_big(turn):
    return send("PUT", "/customers/big/subscription", plan("all" if turn % 2 else "none"))[0]


def one_large_customer():
    with Server(memory="256M") as server:
        publish_plans()
        join("/customers/big", "all", LONG_IDS)
        assert all(move_big(turn) == 200 for turn in range(350))
        assert page_sizes() == [1] * 350

        # It can still be read once its events have filled the memory.
        moves = 350
        while (status := move_big(moves)) == 200 and moves < 1000:
            moves += 1
        assert status == 507 and page_sizes() == [1] * moves

        server.crash_and_restart()
        assert page_sizes() == [1] * moves


def removals_from_full_memory():
    with Server(memory="160M"):
        publish_plans()
        join("/customers/small", "none", ["blog", "shop"])
        call("PUT", "/customers/small/subscription/booking", booking("all", time.time() + 3600))
        join("/customers/large", "none", LONG_IDS)
        join("/customers/big", "all", LONG_IDS)
        assert any(move_big(turn) == 507 for turn in range(1000))

        # The large events leave a little room, which small customers take.
        for i in range(50_000):
            if send("PUT", f"/customers/c{i}", new_customer("all"))[0] == 507:
                break
            send("POST", f"/customers/c{i}/resources", projects(LONG_IDS[:50]))
        else:
            assert False, "the memory never filled"

        seen = sum(page_sizes())
        call("DELETE", "/customers/small/subscription/booking", status=204)
        call("DELETE", "/customers/small/resources/shop")
        for customer in ["small", "large"]:
            call("DELETE", f"/customers/{customer}", status=204)
        for after, lists in [(seen, [["shop"], ["blog"]]), (seen + 2, [LONG_IDS])]:
            assert [event["removed"] for event in events_after(after)] == lists


many_customers()
one_large_customer()
removals_from_full_memory()
