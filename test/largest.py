#!/usr/bin/env python3
"""Runs the largest customer through each route of the built server, and through crashes.

Each scene starts from fresh data, with only the plans published, so any one can be run alone.
"""
import random
import time

from service import LONG_IDS as IDS
from service import Server, booking, call, events_after, join, pages_after, plan, publish

CUSTOMER = "/customers/big"
BOOKING = f"{CUSTOMER}/subscription/booking"


def publish_plans():
    publish("all", projects=None)
    publish("rooted", projects=None, integrations=1)
    publish("one-short", projects=len(IDS) - 1)
    publish("none")


def latest_seq():
    return max((page[-1]["seq"] for page in pages_after(0)), default=0)


def book(name, seconds):
    return call("PUT", BOOKING, booking(name, time.time() + seconds))


def chain(lowest_needed):
    """Each resource depends on the four before it, down to that position. The first, which is the
    root, is an integration, so only the plan "rooted" has room for it."""
    resources = [
        {"id": id, "kind": "project", "depends_on": IDS[max(at - 4, lowest_needed) : at]}
        for at, id in enumerate(IDS)
    ]
    resources[0]["kind"] = "integration"
    return resources


def join_with_rootless_chain():
    """Leaves the customer on "all" with the whole chain paused, and its far end as first favorite."""
    join(CUSTOMER, "all")
    resources = chain(lowest_needed=1)
    assert len(call("POST", f"{CUSTOMER}/resources", {"resources": resources})["pauses"]) == 1
    call("PUT", f"{CUSTOMER}/favorites", {"favorites": IDS[::-1]})

    # The slowest registration known: the chain is walked with its places held, and then again.
    first_link = {**resources[1], "depends_on": IDS[:1]}
    paused = call("POST", f"{CUSTOMER}/resources", {"resources": [first_link]})["pauses"]
    assert [resource["id"] for resource in paused] == IDS[1:]


def downgrade_and_go_back(server):
    join(CUSTOMER, "all")

    # One cycle, which just fails to fit the smaller plan.
    others = random.Random(1)
    resources = [
        {
            "id": id,
            "kind": "project",
            "depends_on": [IDS[at - 1]] + others.sample(IDS, 3),
            "last_used_at": "2020-01-01T00:00:00Z",
        }
        for at, id in enumerate(IDS)
    ]
    assert call("POST", f"{CUSTOMER}/resources", {"resources": resources})["pauses"] == []
    call("PUT", f"{CUSTOMER}/favorites", {"favorites": IDS})
    shown = call("POST", f"{CUSTOMER}/subscription/preview", plan("one-short"))
    agreed = {**plan("one-short"), "expected_pauses": IDS}
    assert call("PUT", f"{CUSTOMER}/subscription", agreed, key="down") == shown
    # That reply is too large to keep, so a repeat is only told that it was done.
    assert call("PUT", f"{CUSTOMER}/subscription", agreed, 409, key="down")["error"] == "already_done"
    call("PUT", f"{CUSTOMER}/favorites", {"favorites": IDS})

    flood = [{**resources[0], "id": str(i), "depends_on": []} for i in range(40_000)]
    assert call("POST", f"{CUSTOMER}/resources", {"resources": flood}, 409)["error"] == "over_quota"

    server.crash_and_restart()
    assert len(call("GET", f"{CUSTOMER}/resources?status=paused")["resources"]) == len(IDS)
    call("POST", f"{CUSTOMER}/resources/{IDS[-1]}/uses", {}, 204)
    uses = [{"id": id, "kind": "project", "last_used_at": "2021-01-01T00:00:00Z"} for id in IDS]
    reply = call("POST", f"{CUSTOMER}/resources", {"resources": uses})
    assert reply["pauses"] == reply["restores"] == []
    assert len(call("PUT", f"{CUSTOMER}/subscription", plan("all"))["restores"]) == len(IDS)
    assert call("GET", f"{CUSTOMER}/resources/{IDS[-1]}")["status"] == "active"
    assert call("GET", CUSTOMER)["usage"]["projects"] == len(IDS)
    call("DELETE", f"{CUSTOMER}/resources/{IDS[0]}", status=409)
    call("DELETE", CUSTOMER, status=204)

    server.crash_and_restart()
    join(CUSTOMER, "all")


def long_chain(server):
    # The slowest shape known: each try walks the rest of the chain, and fails at its very end.
    join(CUSTOMER, "all")
    call("POST", f"{CUSTOMER}/resources", {"resources": chain(lowest_needed=0)})
    call("PUT", f"{CUSTOMER}/favorites", {"favorites": IDS[::-1]})
    call("DELETE", f"{CUSTOMER}/resources/{IDS[-1]}")
    assert call("GET", CUSTOMER)["usage"]["projects"] == 0

    server.crash_and_restart()
    call("DELETE", CUSTOMER, status=204)


def book_the_chain_back(server):
    join_with_rootless_chain()
    server.crash_and_restart()
    booked = book("rooted", 3600)
    assert len(booked["restores"]) == len(IDS) and call("GET", BOOKING) == booked
    call("DELETE", BOOKING, status=204)

    last_seq = latest_seq()
    book("rooted", 2)
    time.sleep(7)
    [event] = events_after(last_seq)
    assert event["cause"] == "booking" and event["restores"] == IDS

    # The slowest booking known takes the chain's root away again.
    book("all", 2)
    time.sleep(7)
    [event] = events_after(last_seq + 1)
    assert event["cause"] == "booking" and event["pauses"] == IDS

    server.crash_and_restart()
    assert call("GET", CUSTOMER)["usage"]["projects"] == 0 and latest_seq() == last_seq + 2


def choose_with_the_plan(server):
    # After this trip to "rooted", the first change below goes straight back.
    join_with_rootless_chain()
    for name in ["rooted", "all"]:
        call("PUT", f"{CUSTOMER}/subscription", plan(name))
    server.crash_and_restart()

    # The second is the slowest known: every resource is a favorite, and the chain loses its root.
    for name, favorites, pauses in [("rooted", IDS, []), ("all", IDS[::-1], IDS)]:
        wanted = {**plan(name), "favorites": favorites}
        shown = call("POST", f"{CUSTOMER}/subscription/preview", wanted)
        current = {"subscription": call("GET", CUSTOMER)["subscription"]}
        agreed = {**wanted, "expected_pauses": pauses, "expected_current": current}
        assert call("PUT", f"{CUSTOMER}/subscription", agreed) == shown
        assert call("GET", CUSTOMER)["favorites"] == favorites

    server.crash_and_restart()
    call("DELETE", CUSTOMER, status=204)


def fullest_pages(server):
    join(CUSTOMER, "all", IDS)
    for name in ["none", "all"] * 50:
        call("PUT", f"{CUSTOMER}/subscription", plan(name))
    pages = pages_after(0)
    assert [(event["pauses"], event["restores"]) for [event] in pages] == [(IDS, []), ([], IDS)] * 50

    server.crash_and_restart()
    assert latest_seq() == 100


def remove_what_is_paused(server):
    join(CUSTOMER, "all", IDS)
    server.crash_and_restart()
    call("PUT", f"{CUSTOMER}/subscription", plan("none"))
    last_seq = latest_seq()
    call("DELETE", f"{CUSTOMER}/resources/{IDS[0]}")
    call("DELETE", CUSTOMER, status=204)
    [page] = pages_after(last_seq)
    assert [event["removed"] for event in page] == [IDS[:1], IDS[1:]]


def run(scene):
    with Server() as server:
        publish_plans()
        began = time.monotonic()
        scene(server)
        print(f"{scene.__name__} took {time.monotonic() - began:.1f}s")


run(downgrade_and_go_back)
run(long_chain)
run(book_the_chain_back)
run(choose_with_the_plan)
run(fullest_pages)
run(remove_what_is_paused)
