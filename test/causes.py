#!/usr/bin/env python3
"""Finds 1,000 causes in two runs of a million stacks of ten frames, over 3,000 functions."""
import random
import time

from harness import Viewer, server

STACKS = 1_000_000
NAMES = [f"f{i}" for i in range(3000)]


def upload(viewer, run, workers):
    """Each stack has nine callers from the first half of the functions, and then a worker."""
    draw = random.Random(run).choices
    for _ in range(STACKS // 25_000):
        frames = draw(NAMES[:1500], k=9 * 25_000)
        leaves = draw(workers, k=25_000)
        samples = [{"stack": [*frames[9 * i : 9 * i + 9], leaf]} for i, leaf in enumerate(leaves)]
        viewer.ask("upload", run=run, samples=samples)


with server():
    viewer = Viewer()
    upload(viewer, "old", NAMES[1500:])
    upload(viewer, "new", NAMES[1500:2550])  # The share of each of these grows.
    opened = viewer.timed("open", run="new", baseline="old")
    tree, root = opened["tree"], opened["root"]["handle"]

    start = time.monotonic()
    causes, blame = viewer.stream("causes", handle=root, limit=1000)
    assert time.monotonic() - start < 10

    assert blame["count"] == len({cause["function"] for cause in causes}) == 1000, blame["count"]
    assert all(cause["samples"] > cause["baseline"] for cause in causes)
    for side in ("samples", "baseline"):
        assert sum(cause[side] for cause in causes) + blame["rest"][side] == STACKS

    # Nothing is taken before the first cause, so it has all of its function's samples.
    [most_grown] = viewer.timed("functions", tree=tree, limit=1)["functions"]
    callees = viewer.timed("callees", tree=tree, function=causes[0]["function"])["root"]
    assert causes[0]["growth"] == most_grown["growth"] == callees["growth"]
    assert causes[0]["samples"] == callees["total"]

    # A branch opens while causes are being found, and they can be canceled.
    slow = viewer.send("causes", handle=root, limit=1000)
    assert "count" in viewer.timed("expand", handle=causes[0]["handle"])
    viewer.cancel(slow)
