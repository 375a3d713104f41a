#!/usr/bin/env python3
"""Runs the built server at its limits. Behavior and races are in src/scenes/."""
import itertools
import json
import socket
import threading
import time

from harness import MAX_LINE, Viewer, server


def distinct_stacks():
    """Yields 1,000,000 stacks of ten frames."""
    for callees in itertools.product(*([f"{level}{i}" for i in range(10)] for level in "abcdef")):
        yield ["main", "loop", "step", "loop", *callees]


def upload_largest_runs():
    """Fills two runs, and returns the fields of an `open` that compares them. `a7` got slower."""
    viewer, stacks = Viewer(), distinct_stacks()
    while upload := list(itertools.islice(stacks, 40_000)):
        viewer.ask("upload", run="old", samples=[{"stack": s} for s in upload])
        samples = [{"stack": s, "count": 3 if s[4] == "a7" else 1} for s in upload]
        summary = viewer.ask("upload", run="new", samples=samples)
    assert (summary["stacks"], summary["frames"]) == (1_000_000, 10_000_000)
    assert viewer.ask("upload", run="new", samples=[{"stack": []}]) == "over_limit"
    return {"run": "new", "baseline": "old"}


def browse_largest_runs(comparison):
    viewer = Viewer()
    opened = viewer.timed("open", **comparison, hide=["main"], fold=True)
    tree, root = opened["tree"], opened["root"]
    assert (root["total"], root["baseline"]["total"]) == (1_200_000, 1_000_000)
    [loop] = viewer.timed("expand", handle=root["handle"])["children"]
    branches = viewer.timed("expand", handle=loop["handle"])["children"]
    assert [branch["total"] for branch in branches] == [300_000] + [100_000] * 9

    totals = {f["function"]: f["total"] for f in viewer.timed("functions", tree=tree)["functions"]}
    assert totals["loop"] == totals["step"] == 1_200_000
    assert viewer.timed("callers", tree=tree, function="f0")["root"]["total"] == 120_000
    assert viewer.timed("callees", tree=tree, function="step")["root"]["total"] == 1_200_000
    [cause], _ = viewer.stream("causes", handle=root["handle"], limit=1000)
    assert (cause["function"], cause["samples"], cause["baseline"]) == ("a7", 300_000, 100_000)
    busiest, _ = viewer.stream("paths", handle=root["handle"])
    assert busiest[0]["samples"] == 3
    grown, _ = viewer.stream("search", handle=root["handle"], limit=1_000_000)
    assert len(grown) == 100_000 and all(item["path"][1] == "a7" for item in grown)

    # A branch opens while a slow request is still at work, and that one can be canceled.
    slow = viewer.send("open", **comparison, fold=True)
    assert viewer.timed("expand", handle=branches[0]["handle"])["count"] == 10
    viewer.cancel(slow)


def rename_in_largest_runs(comparison):
    viewer = Viewer()
    pairs = [{"from": f"{level}{i}", "to": "work"} for level in "bcdef" for i in range(10)]
    opened = viewer.timed("open", **comparison, rename=pairs)
    assert (opened["root"]["total"], opened["root"]["baseline"]["total"]) == (1_200_000, 1_000_000)
    functions = {f["function"]: f for f in viewer.ask("functions", tree=opened["tree"])["functions"]}
    assert len(functions) == 14 and functions["work"]["total"] == functions["work"]["own"] == 1_200_000


def longest_rename():
    """A line is full of pairs, which give each function the name of the next."""
    viewer = Viewer()
    count = 135_000
    viewer.ask("upload", run="ring", samples=[{"stack": [str(i)], "count": i + 1} for i in range(100_000)])
    pairs = [{"from": str(i), "to": str((i + 1) % count)} for i in range(count)]
    assert len(json.dumps(pairs, separators=(",", ":"))) > 0.9 * MAX_LINE
    page = viewer.ask("functions", tree=viewer.timed("open", run="ring", rename=pairs)["tree"])
    assert page["count"] == 100_000 and all(f["function"] == str(f["total"]) for f in page["functions"])
    assert viewer.timed("open", run="ring", rename=pairs + pairs[:1]) == "bad_request"


def rename_in_many_uploads():
    """Copying the new name for each frame of each upload would take 65 GB."""
    viewer = Viewer()
    for _ in range(100):
        viewer.ask_at_once(1000, "upload", run="live", samples=[{"stack": list("abcdefghij")}])
    start = time.monotonic()
    opened = viewer.timed("open", run="live", rename=[{"from": f, "to": "x" * 65_536} for f in "abcdefghij"])
    assert opened["root"]["total"] == 100_000 and time.monotonic() - start < 3


def deepest_stack():
    """One stack fills a whole line, first with recursion and then with distinct functions."""
    viewer = Viewer()
    for run, stack, folded_depth in [
        ("recursive", ["a", "b"] * 524_000, 2),
        ("distinct", [str(i) for i in range(470_000)], 470_000),
    ]:
        assert viewer.ask("upload", run=run, samples=[{"stack": stack}])["samples"] == 1
        opened = viewer.timed("open", run=run, fold=True)
        [busiest], _ = viewer.stream("paths", handle=opened["root"]["handle"])
        assert busiest["path"] == stack[:folded_depth]
        assert viewer.timed("functions", tree=opened["tree"])["functions"][0]["total"] == 1
        assert viewer.timed("callers", tree=opened["tree"], function=stack[-1])["root"]["total"] == 1
        assert viewer.timed("callees", tree=opened["tree"], function=stack[0])["root"]["total"] == 1

    root = viewer.ask("open", run="distinct", baseline="recursive")["root"]["handle"]
    [cause], _ = viewer.stream("causes", handle=root)
    assert cause["function"] == "469999" and viewer.ask("expand", handle=cause["handle"])["count"] == 0


def flood_of_requests():
    """A viewer sends requests as fast as it can, and each gets one reply."""
    viewer = Viewer()
    viewer.ask("upload", run="small", samples=[{"stack": ["main"]}])
    root = viewer.ask("open", run="small")["root"]["handle"]
    requests = []
    sender = threading.Thread(
        target=lambda: requests.extend(viewer.send("expand", handle=root) for _ in range(20_000))
    )
    sender.start()
    replies = [viewer.receive() for _ in range(20_000)]
    sender.join()
    assert sorted(reply["id"] for reply in replies if reply["ok"]["count"] == 1) == requests


def most_unanswered_requests():
    """A request is answered at once behind 31 long streams, but behind 32 it waits for one to end."""
    viewer = Viewer()
    viewer.ask("upload", run="flat", samples=[{"stack": [str(i)]} for i in range(20_000)])
    root = viewer.ask("open", run="flat")["root"]["handle"]
    for streams in (31, 32):
        requests = [{"id": i, "op": "paths", "handle": root, "limit": 20_000} for i in range(streams)]
        requests.append({"id": -1, "op": "cancel", "request": -2})

        # A stream takes about 80 turns, and the server reads at least one of these lines in each.
        viewer.socket.sendall("".join(json.dumps(request) + "\n" for request in requests).encode())
        answered = [reply["id"] for reply in viewer.finals(len(requests)) if "ok" in reply]
        assert sorted(answered) == list(range(-1, streams))
        assert (answered[0] == -1) == (streams == 31), answered


def longest_lines():
    """A line holds exactly 4 MiB, apart from its newline."""
    viewer = Viewer()
    for newline in (b"\n", b"\r\n"):
        viewer.socket.sendall(b'{"id":1,"op":"runs"}'.ljust(MAX_LINE) + newline)
        assert "ok" in viewer.receive()

    viewer.socket.sendall(b" " * MAX_LINE + b"\n")
    for number, line in enumerate([b'{"id":2,"op":"runs"}', b""], start=4):
        viewer.socket.sendall(line.ljust(MAX_LINE + 1) + b"\n")
        reply = viewer.receive()
        assert (reply["id"], reply["line"], reply["error"]["code"]) == (None, number, "over_limit")
    assert "runs" in viewer.ask("runs")


def long_line_behind_a_stream():
    """A viewer writes all of a long line before it reads a stream that has filled its socket."""
    uploader, stacks = Viewer(), distinct_stacks()
    for _ in range(4):
        uploader.ask("upload", run="wide", samples=[{"stack": s} for s in itertools.islice(stacks, 25_000)])

    viewer = Viewer()
    root = viewer.ask("open", run="wide")["root"]["handle"]
    viewer.send("paths", handle=root, limit=100_000)
    assert "item" in viewer.receive()
    time.sleep(1)

    viewer.socket.sendall(b"x" * (10 * MAX_LINE) + b"\n")
    replies = {reply["id"]: reply for reply in viewer.finals(2)}
    assert replies[None]["line"] == 3 and replies[2]["ok"] == {"count": 100_000}


def ends_of_connections():
    viewer = Viewer()
    viewer.socket.sendall(b" " * (MAX_LINE + 2) + b"\n")
    assert viewer.receive()["error"]["code"] == "over_limit" and viewer.lines.read() == b""

    # A viewer that has closed its sending side still gets what it asked for, though that's slow.
    Viewer().ask("upload", run="distinct", samples=[{"stack": [str(i) for i in range(470_000)]}])
    for last_line, codes in [
        (b'{"id":', ["bad_request"]),
        (b" \t\r", []),
        (b" " * (2 * MAX_LINE + 9), ["over_limit"]),
    ]:
        viewer = Viewer()
        requests = [viewer.send("open", run="distinct") for _ in range(3)]
        viewer.socket.sendall(last_line)
        viewer.socket.shutdown(socket.SHUT_WR)
        replies = [json.loads(line) for line in viewer.lines]
        assert sorted(reply["id"] for reply in replies if "ok" in reply) == requests
        errors = [reply for reply in replies if "error" in reply]
        assert [reply["error"]["code"] for reply in errors] == codes
        assert all(reply["id"] is None and "line" not in reply for reply in errors)


with server():
    largest = upload_largest_runs()
    browse_largest_runs(largest)
    rename_in_largest_runs(largest)

for check in [
    longest_rename,
    rename_in_many_uploads,
    deepest_stack,
    flood_of_requests,
    most_unanswered_requests,
    longest_lines,
    long_line_behind_a_stream,
    ends_of_connections,
]:
    with server():
        check()
