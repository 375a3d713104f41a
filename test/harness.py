"""Starts the built server, and talks to it over real sockets.

The server's path is in PROGRAM, and a free port in PORT.
"""
import contextlib
import itertools
import json
import os
import socket
import subprocess
import time

PROGRAM = os.environ["PROGRAM"]
PORT = int(os.environ["PORT"])
MAX_LINE = 4 << 20


@contextlib.contextmanager
def server(**settings):
    command = [PROGRAM, "--port", str(PORT)]
    process = subprocess.Popen(command, stdout=subprocess.PIPE, env={**os.environ, **settings})
    try:
        assert process.stdout.readline().startswith(b"listening")
        yield process
        process.terminate()
        assert process.wait(20) == 0
    finally:
        process.kill()


@contextlib.contextmanager
def stopwatch(name):
    start = time.monotonic()
    yield
    print(f"{name}: {time.monotonic() - start:.2f} s")


def answer(reply):
    """Returns a final reply's `ok`, or else its error's code."""
    return reply["ok"] if "ok" in reply else reply["error"]["code"]


class Viewer:
    def __init__(self):
        self.socket = socket.create_connection(("127.0.0.1", PORT), timeout=120)
        self.lines = self.socket.makefile("rb")
        self.ids = itertools.count(1)

    def send(self, op, **fields):
        request = {"id": next(self.ids), "op": op, **fields}
        self.socket.sendall(json.dumps(request, separators=(",", ":")).encode() + b"\n")
        return request["id"]

    def leave(self):
        self.lines.close()
        self.socket.close()

    def receive(self):
        return json.loads(self.lines.readline())

    def finals(self, count):
        """Returns the next `count` replies that aren't a stream's items."""
        replies = (json.loads(line) for line in self.lines if b',"item":' not in line[:30])
        return [next(replies) for _ in range(count)]

    def ask(self, op, **fields):
        """Returns the `answer` to a request that streams nothing."""
        request, reply = self.send(op, **fields), self.receive()
        assert reply["id"] == request, reply
        return answer(reply)

    def timed(self, op, **fields):
        with stopwatch(op):
            return self.ask(op, **fields)

    def stream(self, op, **fields):
        """Returns the items of a stream that must succeed, and its final reply's `ok`."""
        with stopwatch(op):
            request, items = self.send(op, **fields), []
            while "item" in (reply := self.receive()):
                items.append(reply["item"])
        assert reply["id"] == request and "ok" in reply, reply
        return items, reply["ok"]

    def ask_at_once(self, count, op, **fields):
        """Sends a request many times before reading, and returns each one's `answer`."""
        requests = [self.send(op, **fields) for _ in range(count)]
        replies = sorted(self.finals(count), key=lambda reply: reply["id"])
        assert [reply["id"] for reply in replies] == requests, replies
        return [answer(reply) for reply in replies]

    def cancel(self, request):
        """Cancels a request that must still be at work."""
        assert self.ask("cancel", request=request) == {}
        assert answer(self.receive()) == "canceled"

    def fill_server(self, samples):
        """Uploads these to new runs until one is refused. Returns the names of those that weren't."""
        runs = []
        while (summary := self.ask("upload", run=f"filler {len(runs)}", samples=samples)) != "over_limit":
            runs.append(summary["run"])
        return runs
