#!/usr/bin/env python3
"""Runs the built server short of memory, which a simulated one never is."""
from harness import Viewer, server


def short_of_memory():
    """Trees and uploads are refused when memory runs low, and closing trees makes room."""
    viewer = Viewer()
    samples = [{"stack": [str(i), "work"]} for i in range(100_000)]
    viewer.ask("upload", run="wide", samples=samples)
    trees = []
    while isinstance(opened := viewer.ask("open", run="wide"), dict):
        trees.append(opened["tree"])
    assert opened == "over_limit" and 0 < len(trees) < 64, (opened, trees)

    for tree in trees:
        viewer.ask("close", tree=tree)
    assert viewer.ask("open", run="wide")["root"]["total"] == 100_000

    # Viewers that leave partway through a stream take their trees with them.
    for _ in range(2 * len(trees)):
        leaver = Viewer()
        leaver.send("paths", handle=leaver.ask("open", run="wide")["root"]["handle"], limit=100_000)
        assert "item" in leaver.receive()
        leaver.lines.close()
        leaver.socket.close()

    uploads = 0
    while isinstance(summary := viewer.ask("upload", run=str(uploads), samples=samples), dict):
        uploads += 1
    assert summary == "over_limit" and len(viewer.ask("runs")["runs"]) == uploads + 1


def upload_one_at_a_time(viewer, run):
    """Makes a run of 200,000 uploads, as a viewer would that sent each sample as it was taken."""
    for _ in range(200):
        assert set(viewer.ask_at_once(1000, "upload", run=run, samples=[{"stack": []}])) == {"ok"}


def fill_memory(viewer):
    """Uploads runs until one is refused, and returns the names of those that weren't."""
    runs, samples = [], [{"stack": [str(i), "work"]} for i in range(20_000)]
    while (summary := viewer.ask("upload", run=f"filler {len(runs)}", samples=samples)) != "over_limit":
        runs.append(summary["run"])
    return runs


def opening_a_live_run_short_of_memory():
    viewer = Viewer()
    upload_one_at_a_time(viewer, "live")
    root = viewer.ask("open", run="live")["root"]
    assert root["total"] == 200_000

    fill_memory(viewer)
    outcomes = viewer.ask_at_once(32, "open", run="live", baseline="live")
    assert set(outcomes) - {"ok"} == {"over_limit"}, outcomes
    assert viewer.ask("paths", handle=root["handle"])["items"][0]["samples"] == 200_000


with server(STET_MEMORY="256M"):
    short_of_memory()

with server(STET_MEMORY="256M"):
    opening_a_live_run_short_of_memory()
