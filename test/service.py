"""Starts the built program and calls it, for the scripts beside this file."""
import collections
import contextlib
import json
import os
import subprocess
import time
import urllib.error
import urllib.request

ADMIN = "the-admin-token-for-scripts"
PORT = int(os.environ["PORT"])
TODAY = time.strftime("%Y-%m-%d", time.gmtime())


def call(token, method, path, body=None, port=PORT):
    """Returns the reply's status and its JSON."""
    request = urllib.request.Request(
        f"http://127.0.0.1:{port}{path}",
        method=method,
        data=None if body is None else json.dumps(body).encode(),
        headers={"authorization": f"Bearer {token}", "content-type": "application/json"},
    )
    try:
        reply = urllib.request.urlopen(request, timeout=60)
    except urllib.error.HTTPError as error:
        reply = error
    return reply.status, json.loads(reply.read() or "null")


def ok(token, method, path, body=None, port=PORT):
    status, reply = call(token, method, path, body, port)
    assert status < 300, (method, path, status, reply)
    return reply


def refusal(token, method, path, body=None):
    """Returns the code of the 409 that this request has to get."""
    status, reply = call(token, method, path, body)
    assert status == 409, (method, path, status, reply)
    return reply["code"]


@contextlib.contextmanager
def server(port=PORT):
    settings = dict(os.environ, PORT=str(port), ADMIN_TOKEN=ADMIN)
    with open(f"server-{port}.log", "w") as log:
        process = subprocess.Popen([os.environ["PROGRAM"]], env=settings, stdout=log, stderr=log)
    try:
        deadline = time.monotonic() + 60
        while True:
            try:
                urllib.request.urlopen(f"http://127.0.0.1:{port}/healthz", timeout=5)
                break
            except OSError:
                assert process.poll() is None and time.monotonic() < deadline, "it didn't start"
                time.sleep(0.1)
        yield
    finally:
        process.terminate()
        process.wait()


# A deal's path, and the tokens of its buyer's agent, seller's agent and coordinator.
Deal = collections.namedtuple("Deal", "path buyer seller coordinator")


def open_deal():
    buyer, seller, coordinator = (
        ok(ADMIN, "POST", "/accounts", {"name": role, "role": role})
        for role in ("agent", "agent", "coordinator")
    )
    deal = ok(coordinator["token"], "POST", "/deals", {
        "address": "1 Elm Street",
        "closing_on": "2027-03-31",
        "buyer_agent_id": buyer["id"],
        "seller_agent_id": seller["id"],
        "coordinator_id": coordinator["id"],
    })
    return Deal(f"/deals/{deal['id']}", buyer["token"], seller["token"], coordinator["token"])
