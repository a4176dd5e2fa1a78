#!/usr/bin/env python3
"""Reads a feed of large events to its end, from a built server that has little memory to spare."""
import concurrent.futures
import contextlib
import datetime
import http.client
import json
import os
import subprocess
import time

STAFF, APP = "staff-token-for-tests", "application-token-for-tests"
LONG_IDS = [f"{i:064}" for i in range(5000)]


def send(method, path, body=None, token=APP):
    headers = {"authorization": f"Bearer {token}", "content-type": "application/json"}
    connection = http.client.HTTPConnection("127.0.0.1", os.environ["PORT"], 60)
    with contextlib.closing(connection):
        connection.request(method, path, body and json.dumps(body), headers)
        reply = connection.getresponse()
        return reply.status, reply.read()


def call(method, path, body=None, status=200, token=APP):
    got, text = send(method, path, body, token)
    assert got == status, (method, path, got, text[:300])
    return json.loads(text) if text.startswith(b"{") else None


@contextlib.contextmanager
def server(data, memory="256M"):
    tokens = {"STAFF_TOKENS": f"pat:{STAFF}", "APP_TOKENS": f"app:{APP}"}
    env = dict(os.environ, **tokens, DATA=data, STET_MEMORY=memory)
    with open("server.log", "a") as log:
        process = subprocess.Popen([os.environ["PROGRAM"]], env=env, stderr=log)
    try:
        for _ in range(300):
            try:
                call("GET", "/healthz")
                break
            except OSError:
                time.sleep(0.1)
        yield
    finally:
        process.kill()
        process.wait()


def plan(name):
    return {"plan": name, "version": 1}


def publish_plans():
    for name, projects in [("all", None), ("free", 1), ("none", 0)]:
        call("PUT", f"/plans/{name}/versions/1", {"limits": {"projects": projects}}, 201, STAFF)


def new_customer(name):
    return {"joined_at": "2020-01-01T00:00:00Z", "subscription": plan(name)}


def projects(ids):
    return {"resources": [{"id": id, "kind": "project"} for id in ids]}


def join(customer, name, ids):
    call("PUT", customer, new_customer(name), 201)
    call("POST", f"{customer}/resources", projects(ids))


def page_sizes():
    """Reads the whole feed, and returns how many events each page had."""
    sizes, seen = [], 0
    while page := call("GET", f"/events?after={seen}")["events"]:
        assert [event["seq"] for event in page] == list(range(seen + 1, seen + 1 + len(page)))
        sizes.append(len(page))
        seen += len(page)
    return sizes


def many_customers():
    customers = [f"/customers/c{i}" for i in range(1100)]
    ids = [f"{i:036}" for i in range(1000)]
    with server("many"), concurrent.futures.ThreadPoolExecutor(4) as senders:
        publish_plans()
        began = time.time()
        list(senders.map(lambda customer: join(customer, "all", ids), customers))

        # Booking is about as much work as joining was, so this leaves it ample time.
        due = time.time() + 2 * (time.time() - began) + 5
        effective_at = datetime.datetime.fromtimestamp(due, datetime.timezone.utc).isoformat()
        booking = {**plan("free"), "effective_at": effective_at}
        list(senders.map(lambda c: call("PUT", f"{c}/subscription/booking", booking), customers))
        while not call("GET", f"/events?after={len(customers) - 1}")["events"]:
            assert time.time() < due + 60
            time.sleep(0.2)
        assert page_sizes() == [5] * 220

    with server("many"):
        assert page_sizes() == [5] * 220


def move_big(turn):
    return send("PUT", "/customers/big/subscription", plan("all" if turn % 2 else "none"))[0]


def one_large_customer():
    with server("large"):
        publish_plans()
        join("/customers/big", "all", LONG_IDS)
        assert all(move_big(turn) == 200 for turn in range(350))
        assert page_sizes() == [1] * 350

        # It can still be read once its events have filled the memory.
        moves = 350
        while (status := move_big(moves)) == 200 and moves < 1000:
            moves += 1
        assert status == 507 and page_sizes() == [1] * moves

    with server("large"):
        assert page_sizes() == [1] * moves


def removals_from_full_memory():
    with server("removals", memory="160M"):
        publish_plans()
        join("/customers/small", "none", ["blog", "shop"])
        join("/customers/large", "none", LONG_IDS)
        join("/customers/big", "all", LONG_IDS)
        assert any(move_big(turn) == 507 for turn in range(1000))

        # The large events leave a little room, which small customers take.
        for i in range(50_000):
            if send("PUT", f"/customers/c{i}", new_customer("all"))[0] == 507:
                break
            send("POST", f"/customers/c{i}/resources", projects(LONG_IDS[:50]))
        else:
            assert False, "the memory never filled"

        seen = sum(page_sizes())
        call("DELETE", "/customers/small/resources/shop")
        for customer in ["small", "large"]:
            call("DELETE", f"/customers/{customer}", status=204)
        for after, lists in [(seen, [["shop"], ["blog"]]), (seen + 2, [LONG_IDS])]:
            assert [event["removed"] for event in call("GET", f"/events?after={after}")["events"]] == lists


many_customers()
one_large_customer()
removals_from_full_memory()
