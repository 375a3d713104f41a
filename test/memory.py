#!/usr/bin/env python3
"""Runs the built server short of memory, which a simulated one never is."""
import itertools
import reprlib

from harness import MAX_LINE, Viewer, server

FILLER = [{"stack": [str(i), "work"]} for i in range(20_000)]


def short_of_memory():
    """Trees and uploads are refused when memory runs low, and closing trees makes room."""
    viewer = Viewer()
    samples = [{"stack": [str(i), "work"]} for i in range(100_000)]
    viewer.ask("upload", run="wide", samples=samples)
    trees = []
    while isinstance(opened := viewer.ask("open", run="wide"), dict):
        trees.append(opened["tree"])
    assert opened == "over_limit" and 0 < len(trees) < 64, (opened, trees)

    for tree in trees:
        viewer.ask("close", tree=tree)
    assert viewer.ask("open", run="wide")["root"]["total"] == 100_000

    # Viewers that leave partway through a stream take their trees with them.
    for _ in range(2 * len(trees)):
        leaver = Viewer()
        leaver.send("paths", handle=leaver.ask("open", run="wide")["root"]["handle"], limit=100_000)
        assert "item" in leaver.receive()
        leaver.leave()

    fillers = viewer.fill_server(samples)
    assert len(viewer.ask("runs")["runs"]) == len(fillers) + 1


def upload_one_at_a_time(viewer, run):
    """Makes a run of 200,000 uploads, as a viewer would that sent each sample as it was taken."""
    for _ in range(200):
        viewer.ask_at_once(1000, "upload", run=run, samples=[{"stack": ["0"]}])


def opening_a_live_run_short_of_memory():
    viewer = Viewer()
    upload_one_at_a_time(viewer, "live")
    root = viewer.ask("open", run="live")["root"]
    assert root["total"] == 200_000

    viewer.fill_server(FILLER)
    outcomes = viewer.ask_at_once(32, "open", run="live", baseline="live")
    assert "over_limit" in outcomes
    assert all(opened == "over_limit" or opened["root"]["total"] == 200_000 for opened in outcomes)
    busiest, _ = viewer.stream("paths", handle=root["handle"])
    assert busiest[0]["samples"] == 200_000


def function_lists_short_of_memory():
    """These lists don't all fit. Each tree still answers, and closing the trees makes room."""
    viewer = Viewer()
    samples = [{"stack": [str(i)]} for i in range(100_000)]
    viewer.ask("upload", run="wide", samples=samples)
    source = viewer.ask("open", run="wide")["tree"]
    trees = [viewer.ask("callers", tree=source, function="0")["tree"] for _ in range(63)]
    assert viewer.ask("upload", run="more", samples=samples) != "over_limit"

    page = viewer.ask("functions", tree=source)
    assert page["count"] == 100_000
    for tree in trees:
        assert viewer.ask("functions", tree=tree) == page

    viewer.fill_server(FILLER)
    for tree in trees:
        viewer.ask("close", tree=tree)
    for _ in range(3):
        assert viewer.ask("upload", run="more", samples=samples) != "over_limit"


def longest_function_list_when_full():
    """A list that's far too large to keep is still made for each page."""
    viewer = Viewer()
    for start in range(0, 1_000_000, 100_000):
        viewer.ask("upload", run="wide", samples=[{"stack": [str(start + i)]} for i in range(100_000)])
    tree = viewer.ask("open", run="wide")["tree"]

    viewer.fill_server([{"stack": [f"{i:1000}"]} for i in range(2000)])
    assert viewer.ask("functions", tree=tree)["count"] == 1_000_000


def heavy_requests(viewer):
    """Opens a tree of each shape. Returns their roots, and requests with how many to send at once.

    Each request is tried on each tree, as many times as a viewer may leave unanswered. It's also
    tried with each of its texts and lists filling a line, in several forms.
    """
    viewer.ask("upload", run="wide", samples=[{"stack": [str(i)]} for i in range(20_000)])
    viewer.ask("upload", run="deep", samples=[{"stack": ["0"] * 50_000}])
    viewer.ask("upload", run="long", samples=[{"stack": [f"{i:4096}", "0"]} for i in range(200)])
    upload_one_at_a_time(viewer, "live")

    roots, requests = [], []
    for run in ["wide", "deep", "long", "live"]:
        opened = viewer.ask("open", run=run, baseline="wide")
        tree, handle = opened["tree"], opened["root"]["handle"]
        roots.append(handle)
        browsing = {
            "open": {"run": run, "baseline": run, "rename": [], "hide": [], "hide_prefixes": []},
            "expand": {"handle": handle, "limit": 1000},
            "functions": {"tree": tree, "limit": 1000},
            "callers": {"tree": tree, "function": "0"},
            "callees": {"tree": tree, "function": "0"},
            "causes": {"handle": handle, "limit": 1000},
            "paths": {"handle": handle},
            "search": {"handle": handle},
        }
        requests += [(32, op, fields) for op, fields in browsing.items()]

    size = MAX_LINE - 1000
    forms = [
        "." * size,
        ["a" * size],
        ["a"] * (size // 4),
        [str(i) for i in range(size // 10)],
        [{"stack": ["a"] * (size // 4)}],
        [{"stack": []}] * (size // 13),
        [{"from": str(i), "to": str(i + 1)} for i in range(size // 32)],
        [{"from": str(i), "to": f"{i:65536}"} for i in range(63)],
    ]
    upload = {"run": "new", "samples": [{"stack": []}], "key": "k"}
    changes = {"upload": upload, "delete": {"run": "new"}}
    for op, fields in (browsing | changes).items():
        for (field, value), form in itertools.product(fields.items(), forms):
            if type(form) is type(value):
                requests.append((1, op, fields | {field: form}))

    return roots, requests


def outcomes_of(viewer, count, op, fields):
    """Returns "ok" and the errors' codes that requests got, and undoes what they added."""
    replies = viewer.ask_at_once(count, op, **fields)
    for reply in replies:
        if isinstance(reply, dict) and "tree" in reply:
            viewer.ask("close", tree=reply["tree"])
    viewer.ask("delete", run="new")
    return {"ok" if isinstance(reply, dict) else reply for reply in replies}


def any_request_short_of_memory():
    """Lack of memory can turn a request's outcome into over_limit, and costs the viewer no more."""
    with server():
        viewer = Viewer()
        roots, requests = heavy_requests(viewer)
        branches = [viewer.ask("expand", handle=root, limit=1) for root in roots]
        usual = [outcomes_of(viewer, 1, op, fields) for _, op, fields in requests]

    with server(STET_MEMORY="256M"):
        viewer = Viewer()
        assert heavy_requests(viewer) == (roots, requests)
        fillers = viewer.fill_server(FILLER)

        # When it's full, a request fails early on. With some room, it gets further.
        for freed in [[], fillers[:15]]:
            for run in freed:
                assert viewer.ask("delete", run=run) == {}

            for (count, op, fields), outcomes in zip(requests, usual):
                print(count, op, reprlib.repr(fields), flush=True)
                assert outcomes_of(viewer, count, op, fields) <= outcomes | {"over_limit"}

        for run in fillers[15:]:
            viewer.ask("delete", run=run)
        assert [viewer.ask("expand", handle=root, limit=1) for root in roots] == branches


with server(STET_MEMORY="256M"):
    short_of_memory()

with server(STET_MEMORY="256M"):
    opening_a_live_run_short_of_memory()

with server(STET_MEMORY="256M"):
    function_lists_short_of_memory()

with server(STET_MEMORY="1G"):
    longest_function_list_when_full()

any_request_short_of_memory()
