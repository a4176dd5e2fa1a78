#!/usr/bin/env python3
"""Sends a busy day's writes through the built server, each under an idempotency key."""
import socket

from service import APP, HOST, PORT, TIMEOUT, Server, call, in_parallel, join, plan, publish, send

# That's 128,000 uses, which is more keys than the server library allows one caller by default.
CONNECTIONS, ROUNDS, USES_IN_A_ROUND = 32, 40, 100


def use(key):
    return (
        f"POST /customers/busy/resources/blog/uses HTTP/1.1\r\nhost: {HOST}\r\n"
        f"authorization: Bearer {APP}\r\nidempotency-key: {key}\r\n"
        "content-type: application/json\r\ncontent-length: 2\r\n\r\n{}"
    ).encode()


def send_uses(sender):
    """Sends each round's requests without waiting for replies, and returns how many got a 204."""
    recorded = 0
    with socket.create_connection((HOST, PORT), TIMEOUT) as connection:
        replies = connection.makefile("rb")
        for turn in range(ROUNDS):
            connection.sendall(b"".join(use(f"{sender}-{turn}-{i}") for i in range(USES_IN_A_ROUND)))
            for _ in range(USES_IN_A_ROUND):
                recorded += replies.readline().startswith(b"HTTP/1.1 204")
                size = 0
                while (header := replies.readline().lower()).strip():
                    if header.startswith(b"content-length:"):
                        size = int(header.split(b":")[1])
                replies.read(size)
    return recorded


def busy_day():
    publish("pro", projects=1)
    publish("free")
    for customer in ["/customers/busy", "/customers/quiet"]:
        join(customer, "pro", ["blog"])

    subscription = "/customers/quiet/subscription"
    status, morning = send("PUT", subscription, plan("free"), key="morning")
    assert status == 200
    recorded = sum(in_parallel(CONNECTIONS, send_uses, range(CONNECTIONS)))

    # Another customer can still upgrade, and the day's first key hasn't been forgotten.
    assert len(call("PUT", subscription, plan("pro"), key="evening")["restores"]) == 1
    assert send("PUT", subscription, plan("free"), key="morning") == (200, morning)
    assert call("GET", "/customers/quiet")["usage"]["projects"] == 1
    assert recorded == CONNECTIONS * ROUNDS * USES_IN_A_ROUND, recorded


with Server():
    busy_day()
