#!/usr/bin/env python3
"""Sends uploads again over real sockets, while the first ones may still be on their way."""
import itertools
import time

from harness import Viewer, server

STACKS = [{"stack": ["main", str(i)]} for i in range(5000)]


def samples_by_run():
    return {run["run"]: run["samples"] for run in Viewer().ask("runs")["runs"]}


def outcome(reply):
    return "ok" if "ok" in reply else reply["error"]["code"]


def after_leaving(run, uploads):
    """A viewer sends its uploads and leaves without reading. It comes back and sends them again."""
    first = Viewer()
    for key, samples in enumerate(uploads):
        first.send("upload", run=run, key=str(key), samples=samples)
    first.leave()

    second = Viewer()
    for key, samples in enumerate(uploads):
        second.send("upload", run=run, key=str(key), samples=samples)
    assert {outcome(second.receive()) for _ in uploads} <= {"ok", "duplicate_key"}
    second.leave()


def at_the_same_moment(run):
    viewers = [Viewer(), Viewer()]
    for viewer in viewers:
        viewer.send("upload", run=run, key="k", samples=STACKS)
    assert sorted(outcome(viewer.receive()) for viewer in viewers) == ["duplicate_key", "ok"]


def most_keys():
    """Fills a run, or else the server, with the longest keys. Returns how many were counted."""
    viewer = Viewer()
    line = b'{"id":1,"op":"upload","run":"live","key":"%256d","samples":[{"stack":[]}]}\n'
    for start in itertools.count(0, 500):
        viewer.socket.sendall(b"".join(line % key for key in range(start, start + 500)))
        outcomes = {outcome(viewer.receive()) for _ in range(500)}
        if outcomes != {"ok"}:
            assert outcomes - {"ok"} == {"over_limit"}, outcomes
            break

    for key in (0, start - 1):
        viewer.socket.sendall(line % key)
        assert outcome(viewer.receive()) == "duplicate_key"
    return samples_by_run()["live"]


with server(STET_MEMORY="256M"):
    assert most_keys() < 1_000_000

with server():
    assert most_keys() == 1_000_000

with server():
    expected = {}
    for attempt in range(20):
        after_leaving(f"large {attempt}", [STACKS])
        after_leaving(f"small {attempt}", [[sample] for sample in STACKS[:200]])
        at_the_same_moment(f"raced {attempt}")
        expected |= {f"large {attempt}": 5000, f"small {attempt}": 200, f"raced {attempt}": 5000}
        assert samples_by_run() == expected

    time.sleep(1)
    assert samples_by_run() == expected
