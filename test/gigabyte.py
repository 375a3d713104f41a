#!/usr/bin/env python3
"""Fills a server that has the 1 GB that README.md asks for. Nobody may lose a connection."""
import itertools
import json
import threading
import time
from concurrent.futures import ThreadPoolExecutor

from harness import MAX_LINE, Viewer, server

MAX_NAME = 65_536


def longest_names():
    """A page of the longest names takes 64 MB, so 32 of them at once don't all fit."""
    viewer = Viewer()
    names = [f"{i:{MAX_NAME}}" for i in range(1000)]
    for at in range(0, 1000, 50):
        viewer.ask("upload", run="long", samples=[{"stack": [name]} for name in names[at : at + 50]])

    opened = viewer.timed("open", run="long")
    for op, fields, key in [
        ("expand", {"handle": opened["root"]["handle"]}, "children"),
        ("functions", {"tree": opened["tree"]}, "functions"),
    ]:
        page = viewer.timed(op, limit=1000, **fields)[key]
        assert [item["function"] for item in page] == names
        replies = viewer.ask_at_once(32, op, limit=1000, **fields)
        assert all(reply == "over_limit" or reply[key] == page for reply in replies)

    paths, _ = viewer.stream("paths", handle=opened["root"]["handle"], limit=1000)
    assert [item["path"] for item in paths] == [[name] for name in names]
    viewer.ask("close", tree=opened["tree"])

    viewer.ask("upload", run="short", samples=[{"stack": ["main"]}])
    opened = viewer.ask("open", run="long", baseline="short")
    causes, _ = viewer.stream("causes", handle=opened["root"]["handle"], limit=1000)
    assert [item["function"] for item in causes] == names
    viewer.ask("close", tree=opened["tree"])


def line_larger_than_memory():
    viewer = Viewer()
    viewer.ask("runs")
    for _ in range(300):
        viewer.socket.sendall(b"x" * MAX_LINE)
    viewer.socket.sendall(b"\n")
    assert viewer.receive()["line"] == 2


def crowd_at_a_full_server():
    """16 viewers each send 25 uploads of nearly 4 MiB, and large bad lines between them.

    Then they send several at once, with and without streams that have filled their sockets.
    """
    filler = Viewer()
    filler.ask("upload", run="wide", samples=[{"stack": ["f" * 4000, str(i)]} for i in range(1000)])
    viewers = [Viewer() for _ in range(16)]
    roots = [viewer.ask("open", run="wide")["root"]["handle"] for viewer in viewers]
    filler.fill_server([{"stack": [f"{i:1000}"]} for i in range(4000)])

    samples = [{"stack": [f"{i:200}", "work"]} for i in range(18_500)]
    request = {"id": 0, "op": "upload", "run": "new", "samples": samples}
    upload = json.dumps(request, separators=(",", ":")).encode()
    assert 0.9 * MAX_LINE < len(upload) <= MAX_LINE
    bad_lines = [
        (upload[:-1], "bad_request"),
        (upload.replace(b"18499", b"caf\xe9"), "bad_request"),
        (b"[" * MAX_LINE, "bad_request"),
        (b"{" + b",".join(b'"%d":0' % i for i in range(380_000)) + b"}", "bad_request"),
        (upload * 3, "over_limit"),
    ]

    def visit(viewer, root):
        for at, (line, code) in enumerate(bad_lines):
            for _ in range(5):
                viewer.socket.sendall(upload + b"\n")
                reply = viewer.receive()
                assert reply["id"] == 0 and ("ok" in reply or reply["error"]["code"] == "over_limit")

            viewer.socket.sendall(line + b"\n")
            reply = viewer.receive()
            assert (reply["line"], reply["error"]["code"]) == (7 + 6 * at, code), reply
        assert viewer.ask("expand", handle=root)["count"] == 1

    def upload_without_reading(viewer, root, stream_count):
        streams = [viewer.send("paths", handle=root, limit=1000) for _ in range(stream_count)]
        time.sleep(0.5)
        sender = threading.Thread(target=viewer.socket.sendall, args=[(upload + b"\n") * 4])
        sender.start()
        time.sleep(1.5)
        answered = sorted(reply["id"] for reply in viewer.finals(4 + stream_count))
        assert answered == [0] * 4 + streams
        sender.join()

    with ThreadPoolExecutor(len(viewers)) as pool:
        list(pool.map(visit, viewers, roots))
        for stream_count in (3, 0, 0):
            list(pool.map(upload_without_reading, viewers, roots, itertools.repeat(stream_count)))


def most_viewers():
    """128 viewers fit, if the server may open 1,024 files. Each has a tree, so she keeps her place."""
    viewers = [Viewer()]
    viewers[0].ask("upload", run="r", samples=[{"stack": ["main"]}])
    viewers += [Viewer() for _ in range(127)]
    roots = [viewer.ask("open", run="r")["root"]["handle"] for viewer in viewers]

    assert Viewer().lines.read() == b'{"id":null,"error":{"code":"over_limit","message":"the server is full"}}\n'
    assert all(viewer.ask("expand", handle=root)["count"] == 1 for viewer, root in zip(viewers, roots))


with server(STET_MEMORY="1G"):
    most_viewers()

with server(STET_MEMORY="1G"):
    longest_names()
    line_larger_than_memory()
    crowd_at_a_full_server()
