#!/usr/bin/env python3
"""Renames a recursive function, so that a path takes far more than the line that uploaded it."""
from harness import Viewer, server

LONGEST = "x" * 65_536


def open_deep(viewer, depth):
    """Returns the root's handle of a tree in which one path has the longest name `depth` times."""
    viewer.ask("upload", run=str(depth), samples=[{"stack": ["a"] * depth}, {"stack": ["z"]}])
    return viewer.ask("open", run=str(depth), rename=[{"from": "a", "to": LONGEST}])["root"]["handle"]


with server(STET_MEMORY="1G"):
    viewer = Viewer()
    for depth in (64, 65, 1000):
        paths, _ = viewer.stream("paths", handle=open_deep(viewer, depth))
        assert [item["path"] for item in paths] == [[LONGEST] * depth, ["z"]]

    # This path would take 64 GB. Its viewer browses while it's being written, and can cancel it.
    root = open_deep(viewer, 1_000_000)
    slow = viewer.send("paths", handle=root)
    for _ in range(3):
        assert viewer.timed("expand", handle=root)["count"] == 2
    viewer.cancel(slow)

    # If it's left to run, it costs her only that request.
    assert viewer.ask_at_once(4, "paths", handle=root) == ["over_limit"] * 4
    assert viewer.ask("expand", handle=root)["count"] == 2
