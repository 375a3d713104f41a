#!/usr/bin/env python3
"""Stops the built server for 65 s, while viewers are partway through their lines.

It's too slow for the gate. Run it as `PROGRAM=tmp/main PORT=7070 slow/pause.py`.
"""
import pathlib
import signal
import sys
import threading
import time

sys.path.append(str(pathlib.Path(__file__).parent.parent / "test"))
from harness import MAX_LINE, Viewer, server

UPLOAD = b'{"id":0,"op":"upload","run":"r","samples":[{"stack":["main"]}]}'


def begin_line(size, stream_count):
    """Returns a viewer that has sent 20 bytes of an upload, her root's handle, and the rest."""
    viewer = Viewer()
    root = viewer.ask("open", run="wide")["root"]["handle"]
    for _ in range(stream_count):
        viewer.send("paths", handle=root, limit=1000)
    viewer.socket.sendall(UPLOAD[:20])
    return viewer, root, UPLOAD.ljust(size)[20:] + b"\n"


with server() as process:
    Viewer().ask("upload", run="wide", samples=[{"stack": ["f" * 4000, str(i)]} for i in range(1000)])
    cases = [(size, streams) for size in (0, MAX_LINE) for streams in (0, 5)]
    finishers = [begin_line(*case) for case in cases]
    (silent, _, _), (dawdler, _, _) = begin_line(0, 0), begin_line(0, 0)
    time.sleep(1)

    process.send_signal(signal.SIGSTOP)
    time.sleep(0.3)
    dawdler.socket.sendall(b" ")
    senders = [threading.Thread(target=viewer.socket.sendall, args=[rest]) for viewer, _, rest in finishers]
    for sender in senders:
        sender.start()
    time.sleep(65)
    process.send_signal(signal.SIGCONT)
    start = time.monotonic()

    for sender, (viewer, root, _), (_, stream_count) in zip(senders, finishers, cases):
        sender.join()
        assert all("ok" in reply for reply in viewer.finals(1 + stream_count))
        assert viewer.ask("expand", handle=root)["count"] == 1
    assert Viewer().ask("runs")["runs"][0] == {"run": "r", "samples": 4, "stacks": 4, "frames": 4}

    for viewer, seconds in [(silent, 2), (dawdler, 6)]:
        assert viewer.lines.read() == b"" and time.monotonic() - start < seconds
