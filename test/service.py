"""What the scripts share: starting the built server, and calling it."""
import concurrent.futures
import datetime
import http.client
import json
import os
import subprocess
import tempfile
import threading
import time

STAFF, APP = "staff-token-for-tests", "application-token-for-tests"
HOST, PORT = "127.0.0.1", int(os.environ["PORT"])
TIMEOUT = 60
# As many resources as a customer may have, with the longest ids.
LONG_IDS = [f"{i:064}" for i in range(5000)]

this_thread = threading.local()


class Server:
    """Runs the built server for a `with` block, on data of its own that starts empty."""

    def __init__(self, memory=None):
        self.env = dict(
            os.environ,
            STAFF_TOKENS=f"pat:{STAFF}",
            APP_TOKENS=f"app:{APP}",
            DATA=tempfile.mkdtemp(prefix="data-", dir="."),
        )
        if memory:
            self.env["STET_MEMORY"] = memory

    def __enter__(self):
        self.start()
        return self

    def __exit__(self, *_):
        self.kill()

    def crash_and_restart(self):
        self.kill()
        self.start()

    def start(self):
        with open("server.log", "a") as log:
            self.process = subprocess.Popen([os.environ["PROGRAM"]], env=self.env, stderr=log)
        try:
            wait_until_up()
        except BaseException:
            self.kill()
            raise

    def kill(self):
        self.process.kill()
        self.process.wait()


def wait_until_up():
    for _ in range(300):
        try:
            return call("GET", "/healthz")
        except OSError:
            time.sleep(0.1)
    raise TimeoutError("the server didn't start")


def connect():
    return http.client.HTTPConnection(HOST, PORT, TIMEOUT)


def send(method, path, body=None, token=APP, key=None):
    """Returns the reply's status and bytes."""
    headers = {"authorization": f"Bearer {token}", "content-type": "application/json"}
    if key:
        headers["idempotency-key"] = key
    kept = getattr(this_thread, "connection", None)
    connection = kept or connect()
    try:
        connection.request(method, path, None if body is None else json.dumps(body), headers)
        reply = connection.getresponse()
        return reply.status, reply.read()
    finally:
        if not kept:
            connection.close()


def call(method, path, body=None, status=200, token=APP, key=None):
    """Insists on the reply's status, and returns its JSON, if it has any."""
    got, text = send(method, path, body, token, key)
    assert got == status, (method, path, got, text[:300])
    return json.loads(text) if text.startswith(b"{") else None


def in_parallel(senders, work, items):
    """Maps `work` over the items on several threads, each of which keeps one connection open."""

    def keep_connection():
        this_thread.connection = connect()

    with concurrent.futures.ThreadPoolExecutor(senders, initializer=keep_connection) as pool:
        return list(pool.map(work, items))


def publish(name, **limits):
    call("PUT", f"/plans/{name}/versions/1", {"limits": limits}, 201, STAFF)


def plan(name):
    return {"plan": name, "version": 1}


def booking(name, due):
    """`due` is in seconds since 1970."""
    effective_at = datetime.datetime.fromtimestamp(due, datetime.timezone.utc).isoformat()
    return {**plan(name), "effective_at": effective_at}


def new_customer(name):
    return {"joined_at": "2020-01-01T00:00:00Z", "subscription": plan(name)}


def projects(ids):
    return {"resources": [{"id": id, "kind": "project"} for id in ids]}


def join(customer, name, ids=()):
    """Adds the customer at that path, on the named plan, with those projects."""
    call("PUT", customer, new_customer(name), 201)
    if ids:
        call("POST", f"{customer}/resources", projects(ids))


def events_after(seq):
    """One page of the feed."""
    return call("GET", f"/events?after={seq}")["events"]


def pages_after(seq):
    while page := events_after(seq):
        yield page
        seq = page[-1]["seq"]
