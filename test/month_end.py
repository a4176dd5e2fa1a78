#!/usr/bin/env python3
"""Has 10,000 small customers' bookings fall due together on the built server."""
import concurrent.futures
import datetime
import http.client
import json
import os
import subprocess
import threading
import time

STAFF, APP = "staff-token-for-tests", "application-token-for-tests"
CUSTOMERS = [f"c{i:05}" for i in range(10_000)]
PRO, FREE = {"plan": "pro", "version": 1}, {"plan": "free", "version": 1}
this_thread = threading.local()


def call(method, path, body=None, status=200, token=APP):
    if not hasattr(this_thread, "connection"):
        this_thread.connection = http.client.HTTPConnection("127.0.0.1", os.environ["PORT"], 60)
    headers = {"authorization": f"Bearer {token}", "content-type": "application/json"}
    this_thread.connection.request(method, path, body and json.dumps(body), headers)
    reply = this_thread.connection.getresponse()
    text = reply.read()
    assert reply.status == status, (method, path, reply.status, text)
    return json.loads(text) if text.startswith(b"{") else None


def for_every_customer(send):
    with concurrent.futures.ThreadPoolExecutor(16) as senders:
        list(senders.map(lambda customer: send(f"/customers/{customer}"), CUSTOMERS))


def join(customer):
    call("PUT", customer, {"joined_at": "2020-01-01T00:00:00Z", "subscription": PRO}, 201)
    projects = [{"id": id, "kind": "project"} for id in ["blog", "shop"]]
    call("POST", f"{customer}/resources", {"resources": projects})


def month_end():
    call("PUT", "/plans/pro/versions/1", {"limits": {"projects": 2}}, 201, STAFF)
    call("PUT", "/plans/free/versions/1", {"limits": {"projects": 1}}, 201, STAFF)
    this_thread.connection.close()  # It would be idle for too long.
    began = time.time()
    for_every_customer(join)

    # Booking takes half as many requests as joining did, so this leaves it ample time.
    due = time.time() + 2 * (time.time() - began) + 5
    effective_at = datetime.datetime.fromtimestamp(due, datetime.timezone.utc).isoformat()
    booking = {**FREE, "effective_at": effective_at}
    for_every_customer(lambda customer: call("PUT", f"{customer}/subscription/booking", booking))
    time.sleep(due - time.time() + 0.01)

    # The job starts with the first customers, so these requests get to the last ones before it does.
    events, unasked, slowest = [], list(CUSTOMERS), 0
    while len(events) < len(CUSTOMERS):
        asked = time.time()
        assert asked < due + 60, len(events)
        assert call("GET", f"/customers/{unasked.pop()}/resources/shop")["status"] == "paused"
        call("DELETE", f"/customers/{unasked.pop()}/subscription/booking", status=404)
        slowest = max(slowest, time.time() - asked)
        page = call("GET", f"/events?after={len(events)}")["events"]
        events += page
        if len(page) < 100:
            time.sleep(0.05)

    print(f"all done after {time.time() - due:.1f}s, and the slowest requests took {slowest:.3f}s")
    assert slowest < 5
    assert call("GET", f"/events?after={len(events)}")["events"] == []
    assert [event["seq"] for event in events] == list(range(1, len(CUSTOMERS) + 1))
    assert sorted(event["customer"] for event in events) == CUSTOMERS
    assert all(event["cause"] == "booking" and event["pauses"] == ["shop"] for event in events)


env = dict(os.environ, STAFF_TOKENS=f"pat:{STAFF}", APP_TOKENS=f"app:{APP}")
with open("server.log", "w") as log:
    server = subprocess.Popen([os.environ["PROGRAM"]], env=env, stderr=log)
try:
    for _ in range(300):
        try:
            call("GET", "/healthz")
            break
        except OSError:
            this_thread.connection.close()
            time.sleep(0.1)
    month_end()
finally:
    server.kill()
    server.wait()
