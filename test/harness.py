"""Starts the built server, and talks to it over real sockets.

The server's path is in PROGRAM, and a free port in PORT.
"""
import contextlib
import itertools
import json
import os
import socket
import subprocess
import time

PORT = int(os.environ["PORT"])
MAX_LINE = 4 << 20


@contextlib.contextmanager
def server(**settings):
    command = [os.environ["PROGRAM"], "--port", str(PORT)]
    process = subprocess.Popen(command, stdout=subprocess.PIPE, env={**os.environ, **settings})
    try:
        assert process.stdout.readline().startswith(b"listening")
        yield process
        process.terminate()
        assert process.wait(20) == 0
    finally:
        process.kill()


class Viewer:
    def __init__(self):
        self.socket = socket.create_connection(("127.0.0.1", PORT), timeout=120)
        self.lines = self.socket.makefile("rb")
        self.ids = itertools.count(1)

    def send(self, op, **fields):
        request = {"id": next(self.ids), "op": op, **fields}
        self.socket.sendall(json.dumps(request, separators=(",", ":")).encode() + b"\n")
        return request["id"]

    def leave(self):
        self.lines.close()
        self.socket.close()

    def receive(self):
        return json.loads(self.lines.readline())

    def ask(self, op, **fields):
        """Returns the final reply's `ok` or its error's code. A stream's items go in `items`."""
        request, items = self.send(op, **fields), []
        while "item" in (reply := self.receive()):
            items.append(reply["item"])
        assert reply["id"] == request, reply
        return {**reply["ok"], "items": items} if "ok" in reply else reply["error"]["code"]

    def ask_at_once(self, count, op, **fields):
        """Sends a request many times before reading. Returns each one's `ok` or error's code."""
        requests = [self.send(op, **fields) for _ in range(count)]
        finals = (json.loads(line) for line in self.lines if b',"item":' not in line[:30])
        replies = sorted(itertools.islice(finals, count), key=lambda reply: reply["id"])
        assert [reply["id"] for reply in replies] == requests, replies
        return [reply["ok"] if "ok" in reply else reply["error"]["code"] for reply in replies]

    def timed(self, op, **fields):
        start = time.monotonic()
        reply = self.ask(op, **fields)
        print(f"{op}: {time.monotonic() - start:.2f} s")
        return reply
