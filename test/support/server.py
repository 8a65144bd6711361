"""Runs the built server for a script, and calls it.

`stet test --scripts` sets a script up. To run one by hand, start it in an empty folder, with the
built server's path in PROGRAM and a free port in PORT.
"""
import http.client
import json
import os
import subprocess
import threading
import time
from concurrent.futures import ThreadPoolExecutor

MANAGER = "the-managers-token-for-this-script"
local = threading.local()


class Server:
    """Runs for the length of a `with` block, and then has to stop cleanly."""

    def __init__(self, data="data"):
        self.data = data

    def start(self):
        local.connection = None
        self.process = subprocess.Popen(
            [os.environ["PROGRAM"]],
            env={**os.environ, "MANAGER_TOKEN": MANAGER, "DATA": self.data},
            stdout=subprocess.PIPE,
            stderr=open("server.log", "a"),
        )
        assert self.process.stdout.readline(), "the server didn't start"

    def kill(self):
        self.process.kill()
        self.process.wait()

    def __enter__(self):
        self.start()
        return self

    def __exit__(self, failure, *_):
        try:
            if failure is None:
                self.process.terminate()
                assert self.process.wait(20) == 0
        finally:
            self.kill()


def call(token, method, path, body=None, status=200):
    if getattr(local, "connection", None) is None:
        local.connection = http.client.HTTPConnection("127.0.0.1", int(os.environ["PORT"]))
    headers = {"Authorization": f"Bearer {token}", "Content-Type": "application/json"}
    local.connection.request(method, path, None if body is None else json.dumps(body), headers)
    reply = local.connection.getresponse()
    text = reply.read()
    assert reply.status == status, (method, path, reply.status, text[:300])
    return json.loads(text)


def timed(label, action):
    local.connection = None  # The server closes one that has been idle.
    began = time.monotonic()
    result = action()
    print(f"{time.monotonic() - began:7.2f} s  {label}", flush=True)
    return result


def together(action, count):
    with ThreadPoolExecutor(8) as pool:
        return list(pool.map(action, range(count)))
