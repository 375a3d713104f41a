#!/usr/bin/env python3
"""Runs the built server at its limits, over real sockets.

The server's path is in PROGRAM, and a free port in PORT. Behavior and races are in src/main.tests.
"""
import contextlib
import itertools
import json
import os
import socket
import subprocess
import threading
import time

PORT = int(os.environ["PORT"])
MAX_LINE = 4 << 20


@contextlib.contextmanager
def server(**settings):
    command = [os.environ["PROGRAM"], "--port", str(PORT)]
    process = subprocess.Popen(command, stdout=subprocess.PIPE, env={**os.environ, **settings})
    try:
        assert process.stdout.readline().startswith(b"listening")
        yield
        process.terminate()
        assert process.wait(20) == 0
    finally:
        process.kill()


class Viewer:
    def __init__(self):
        self.socket = socket.create_connection(("127.0.0.1", PORT), timeout=120)
        self.lines = self.socket.makefile("rb")
        self.ids = itertools.count(1)

    def send(self, op, **fields):
        request = {"id": next(self.ids), "op": op, **fields}
        self.socket.sendall(json.dumps(request, separators=(",", ":")).encode() + b"\n")
        return request["id"]

    def receive(self):
        return json.loads(self.lines.readline())

    def ask(self, op, **fields):
        """Returns the final reply's `ok` or its error's code. A stream's items go in `items`."""
        request, items = self.send(op, **fields), []
        while "item" in (reply := self.receive()):
            items.append(reply["item"])
        assert reply["id"] == request, reply
        return {**reply["ok"], "items": items} if "ok" in reply else reply["error"]["code"]

    def ask_at_once(self, count, op, **fields):
        """Sends a request many times before reading. Returns "ok" or an error's code for each."""
        requests = [self.send(op, **fields) for _ in range(count)]
        finals = (json.loads(line) for line in self.lines if b',"item":' not in line[:30])
        replies = sorted(itertools.islice(finals, count), key=lambda reply: reply["id"])
        assert [reply["id"] for reply in replies] == requests, replies
        return ["ok" if "ok" in reply else reply["error"]["code"] for reply in replies]

    def timed(self, op, **fields):
        start = time.monotonic()
        reply = self.ask(op, **fields)
        print(f"{op}: {time.monotonic() - start:.2f} s")
        return reply


def largest_runs():
    """Compares two runs that each have 1,000,000 distinct stacks and 10,000,000 frames."""
    viewer = Viewer()
    stacks = itertools.product(*([f"{level}{i}" for i in range(10)] for level in "abcdef"))
    while upload := [["main", "loop", "step", "loop", *s] for s in itertools.islice(stacks, 40_000)]:
        viewer.ask("upload", run="old", samples=[{"stack": s} for s in upload])
        samples = [{"stack": s, "count": 3 if s[4] == "a7" else 1} for s in upload]
        summary = viewer.ask("upload", run="new", samples=samples)
    assert (summary["stacks"], summary["frames"]) == (1_000_000, 10_000_000)
    assert viewer.ask("upload", run="new", samples=[{"stack": []}]) == "over_limit"

    opened = viewer.timed("open", run="new", baseline="old", hide=["main"], fold=True)
    tree, root = opened["tree"], opened["root"]
    assert (root["total"], root["baseline"]["total"]) == (1_200_000, 1_000_000)
    [loop] = viewer.timed("expand", handle=root["handle"])["children"]
    branches = viewer.timed("expand", handle=loop["handle"])["children"]
    assert [branch["total"] for branch in branches] == [300_000] + [100_000] * 9

    totals = {f["function"]: f["total"] for f in viewer.timed("functions", tree=tree)["functions"]}
    assert totals["loop"] == totals["step"] == 1_200_000
    assert viewer.timed("callers", tree=tree, function="f0")["root"]["total"] == 120_000
    assert viewer.timed("paths", handle=root["handle"])["items"][0]["samples"] == 3
    grown = viewer.timed("search", handle=root["handle"], limit=1_000_000)["items"]
    assert len(grown) == 100_000 and all(item["path"][1] == "a7" for item in grown)

    # A branch opens while a slow request is still at work, and that one can be canceled.
    slow = viewer.send("open", run="new", baseline="old", fold=True)
    assert viewer.timed("expand", handle=branches[0]["handle"])["count"] == 10
    assert viewer.ask("cancel", request=slow) == {"items": []}
    assert viewer.receive()["error"]["code"] == "canceled"


def deepest_stack():
    """One stack fills a whole line, first with recursion and then with distinct functions."""
    viewer = Viewer()
    for run, stack, folded_depth in [
        ("recursive", ["a", "b"] * 524_000, 2),
        ("distinct", [str(i) for i in range(470_000)], 470_000),
    ]:
        assert viewer.ask("upload", run=run, samples=[{"stack": stack}])["samples"] == 1
        opened = viewer.timed("open", run=run, fold=True)
        [busiest] = viewer.timed("paths", handle=opened["root"]["handle"])["items"]
        assert busiest["path"] == stack[:folded_depth]
        assert viewer.timed("functions", tree=opened["tree"])["functions"][0]["total"] == 1
        assert viewer.timed("callers", tree=opened["tree"], function=stack[-1])["root"]["total"] == 1


def flood_of_requests():
    """A viewer sends requests as fast as it can, and each gets one reply."""
    viewer = Viewer()
    viewer.ask("upload", run="small", samples=[{"stack": ["main"]}])
    root = viewer.ask("open", run="small")["root"]["handle"]
    requests = []
    sender = threading.Thread(
        target=lambda: requests.extend(viewer.send("expand", handle=root) for _ in range(20_000))
    )
    sender.start()
    replies = [viewer.receive() for _ in range(20_000)]
    sender.join()
    assert sorted(reply["id"] for reply in replies if reply["ok"]["count"] == 1) == requests


def most_unanswered_requests():
    """A request is answered at once behind 31 long streams, but behind 32 it waits for one to end."""
    viewer = Viewer()
    viewer.ask("upload", run="flat", samples=[{"stack": [str(i)]} for i in range(20_000)])
    root = viewer.ask("open", run="flat")["root"]["handle"]
    for streams in (31, 32):
        requests = [{"id": i, "op": "paths", "handle": root, "limit": 20_000} for i in range(streams)]
        requests.append({"id": -1, "op": "cancel", "request": -2})

        # A stream takes about 80 turns, and the server reads at least one of these lines in each.
        viewer.socket.sendall("".join(json.dumps(request) + "\n" for request in requests).encode())
        finals = (json.loads(line) for line in viewer.lines if b'"item"' not in line)
        answered = [reply["id"] for reply in itertools.islice(finals, len(requests)) if "ok" in reply]
        assert sorted(answered) == list(range(-1, streams))
        assert (answered[0] == -1) == (streams == 31), answered


def ends_of_connections():
    # A line holds exactly 4 MiB, apart from its newline.
    viewer = Viewer()
    viewer.socket.sendall(b'{"id":1,"op":"runs"}'.ljust(MAX_LINE) + b"\n")
    assert "ok" in viewer.receive()
    viewer.socket.sendall(b'{"id":2,"op":"runs"}'.ljust(MAX_LINE + 1) + b"\n")
    assert viewer.receive()["error"]["code"] == "over_limit" and viewer.lines.read() == b""

    viewer = Viewer()
    viewer.socket.sendall(b" " * (MAX_LINE + 2) + b"\n")
    assert viewer.receive()["error"]["code"] == "over_limit" and viewer.lines.read() == b""

    # A viewer that has closed its sending side still gets what it asked for.
    viewer = Viewer()
    requests = [viewer.send("open", run="distinct") for _ in range(3)]
    viewer.socket.sendall(b'{"id":')
    viewer.socket.shutdown(socket.SHUT_WR)
    replies = [json.loads(line) for line in viewer.lines]
    assert sorted(reply["id"] for reply in replies if "ok" in reply) == requests
    assert [reply["id"] for reply in replies if "error" in reply] == [None]


def short_of_memory():
    """Trees and uploads are refused when memory runs low, and closing trees makes room."""
    viewer = Viewer()
    samples = [{"stack": [str(i), "work"]} for i in range(100_000)]
    viewer.ask("upload", run="wide", samples=samples)
    trees = []
    while isinstance(opened := viewer.ask("open", run="wide"), dict):
        trees.append(opened["tree"])
    assert opened == "over_limit" and 0 < len(trees) < 64, (opened, trees)

    for tree in trees:
        viewer.ask("close", tree=tree)
    assert viewer.ask("open", run="wide")["root"]["total"] == 100_000

    # Viewers that leave partway through a stream take their trees with them.
    for _ in range(2 * len(trees)):
        leaver = Viewer()
        leaver.send("paths", handle=leaver.ask("open", run="wide")["root"]["handle"], limit=100_000)
        assert "item" in leaver.receive()
        leaver.lines.close()
        leaver.socket.close()

    uploads = 0
    while isinstance(summary := viewer.ask("upload", run=str(uploads), samples=samples), dict):
        uploads += 1
    assert summary == "over_limit" and len(viewer.ask("runs")["runs"]) == uploads + 1


def upload_one_at_a_time(viewer, run):
    """Makes a run of 200,000 uploads, as a viewer would that sent each sample as it was taken."""
    for _ in range(200):
        assert set(viewer.ask_at_once(1000, "upload", run=run, samples=[{"stack": []}])) == {"ok"}


def fill_memory(viewer):
    """Uploads runs until one is refused, and returns the names of those that weren't."""
    runs, samples = [], [{"stack": [str(i), "work"]} for i in range(20_000)]
    while (summary := viewer.ask("upload", run=f"filler {len(runs)}", samples=samples)) != "over_limit":
        runs.append(summary["run"])
    return runs


def opening_a_live_run_short_of_memory():
    viewer = Viewer()
    upload_one_at_a_time(viewer, "live")
    root = viewer.ask("open", run="live")["root"]
    assert root["total"] == 200_000

    fill_memory(viewer)
    outcomes = viewer.ask_at_once(32, "open", run="live", baseline="live")
    assert set(outcomes) - {"ok"} == {"over_limit"}, outcomes
    assert viewer.ask("paths", handle=root["handle"])["items"][0]["samples"] == 200_000


with server():
    largest_runs()
    deepest_stack()
    flood_of_requests()
    most_unanswered_requests()
    ends_of_connections()

with server(STET_MEMORY="256M"):
    short_of_memory()

with server(STET_MEMORY="256M"):
    opening_a_live_run_short_of_memory()
