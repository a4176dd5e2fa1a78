#!/usr/bin/env python3
"""Sends a busy day's writes through the built server, each under an idempotency key."""
import concurrent.futures
import http.client
import json
import os
import socket
import subprocess
import time

STAFF, APP = "staff-token-for-tests", "application-token-for-tests"
PORT = int(os.environ["PORT"])
# That's 128,000 uses, which is more keys than the server library allows one caller by default.
CONNECTIONS, ROUNDS, USES_IN_A_ROUND = 32, 40, 100


def call(method, path, body=None, status=200, token=APP, key=None):
    headers = {"authorization": f"Bearer {token}", "content-type": "application/json"}
    if key:
        headers["idempotency-key"] = key
    connection = http.client.HTTPConnection("127.0.0.1", PORT, timeout=60)
    connection.request(method, path, None if body is None else json.dumps(body), headers)
    reply = connection.getresponse()
    text = reply.read()
    assert reply.status == status, (method, path, reply.status, text)
    return text


def use(key):
    return (
        "POST /customers/busy/resources/blog/uses HTTP/1.1\r\nhost: 127.0.0.1\r\n"
        f"authorization: Bearer {APP}\r\nidempotency-key: {key}\r\n"
        "content-type: application/json\r\ncontent-length: 2\r\n\r\n{}"
    ).encode()


def send_uses(sender):
    """Sends each round's requests without waiting for replies, and returns how many got a 204."""
    recorded = 0
    with socket.create_connection(("127.0.0.1", PORT), timeout=60) as connection:
        replies = connection.makefile("rb")
        for turn in range(ROUNDS):
            connection.sendall(b"".join(use(f"{sender}-{turn}-{i}") for i in range(USES_IN_A_ROUND)))
            for _ in range(USES_IN_A_ROUND):
                recorded += replies.readline().startswith(b"HTTP/1.1 204")
                size = 0
                while (header := replies.readline().lower()).strip():
                    if header.startswith(b"content-length:"):
                        size = int(header.split(b":")[1])
                replies.read(size)
    return recorded


def busy_day():
    pro, free = {"plan": "pro", "version": 1}, {"plan": "free", "version": 1}
    call("PUT", "/plans/pro/versions/1", {"limits": {"projects": 1}}, 201, STAFF)
    call("PUT", "/plans/free/versions/1", {"limits": {}}, 201, STAFF)
    for customer in ["/customers/busy", "/customers/quiet"]:
        call("PUT", customer, {"joined_at": "2020-01-01T00:00:00Z", "subscription": pro}, 201)
        call("POST", f"{customer}/resources", {"resources": [{"id": "blog", "kind": "project"}]})

    subscription = "/customers/quiet/subscription"
    morning = call("PUT", subscription, free, key="morning")
    with concurrent.futures.ThreadPoolExecutor(CONNECTIONS) as senders:
        recorded = sum(senders.map(send_uses, range(CONNECTIONS)))

    # Another customer can still upgrade, and the day's first key hasn't been forgotten.
    assert len(json.loads(call("PUT", subscription, pro, key="evening"))["restores"]) == 1
    assert call("PUT", subscription, free, key="morning") == morning
    assert json.loads(call("GET", "/customers/quiet"))["usage"]["projects"] == 1
    assert recorded == CONNECTIONS * ROUNDS * USES_IN_A_ROUND, recorded


env = dict(os.environ, STAFF_TOKENS=f"pat:{STAFF}", APP_TOKENS=f"app:{APP}")
with open("server.log", "w") as log:
    server = subprocess.Popen([os.environ["PROGRAM"]], env=env, stderr=log)
try:
    for _ in range(300):
        try:
            call("GET", "/healthz")
            break
        except OSError:
            time.sleep(0.1)
    busy_day()
finally:
    server.kill()
    server.wait()
