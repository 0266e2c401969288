#!/usr/bin/env python3
"""Takes the database away behind a relay and brings it back, and watches /healthz."""
import contextlib
import os
import socket
import threading
import time
import urllib.error
import urllib.parse
import urllib.request
from concurrent.futures import ThreadPoolExecutor

from service import PORT, ok, open_deal, server

DATABASE = urllib.parse.urlsplit(os.environ["DATABASE_URL"])


class Relay:
    """Passes connections on to the database while its state is "up".

    While it's "down" it ends them, and while it's "silent" it drops their bytes. One that has been
    through a silence stays silent, as it would after a failover.
    """

    def __init__(self):
        self.listener = socket.create_server(("127.0.0.1", 0))
        self.state = "up"
        self.sockets = []
        self.silenced = set()
        threading.Thread(target=self.accept, daemon=True).start()

    def accept(self):
        while True:
            client, _ = self.listener.accept()
            self.sockets.append(client)
            if self.state == "down":
                client.close()
            elif self.state == "up":
                database = socket.create_connection((DATABASE.hostname, DATABASE.port))
                self.sockets.append(database)
                for ends in (client, database), (database, client):
                    threading.Thread(target=self.pass_on, args=ends, daemon=True).start()

    def pass_on(self, source, sink):
        with contextlib.suppress(OSError):
            while data := source.recv(65536):
                if source not in self.silenced:
                    sink.sendall(data)
            sink.shutdown(socket.SHUT_RDWR)

    def set(self, state):
        self.state = state
        if state == "silent":
            self.silenced.update(self.sockets)
        if state == "down":
            for each in self.sockets:
                with contextlib.suppress(OSError):
                    each.shutdown(socket.SHUT_RDWR)


def health():
    """Returns the status, which has to come within five seconds of a change half a second ago."""
    try:
        return urllib.request.urlopen(f"http://127.0.0.1:{PORT}/healthz", timeout=4.5).status
    except urllib.error.HTTPError as refusal:
        return refusal.status


relay = Relay()
login = DATABASE.netloc.rpartition("@")[0]
os.environ["DATABASE_URL"] = DATABASE._replace(netloc=f"{login}@127.0.0.1:{relay.listener.getsockname()[1]}").geturl()

with server():
    deal, _, _, coordinator = open_deal()
    for outage in "down", "silent":
        # This fills the pool with connections for the outage to spoil.
        with ThreadPoolExecutor(32) as pool:
            list(pool.map(lambda _: ok(coordinator, "GET", f"{deal}/statement"), range(200)))

        assert health() == 200
        relay.set(outage)
        time.sleep(0.5)  # An answer is reused for a moment.
        assert health() == 503, outage

        relay.set("up")
        time.sleep(0.5)
        assert health() == 200, outage
