#!/usr/bin/env python3
"""Starts the built server in the ways that can't work."""
import subprocess

from harness import PORT, PROGRAM, Viewer, server


def exit_code(*arguments):
    return subprocess.run([PROGRAM, *arguments], capture_output=True, timeout=60).returncode


assert exit_code() == exit_code("--port", "x") == 2

with server():
    assert exit_code("--port", str(PORT)) == 1
    assert Viewer().ask("runs") == {"runs": []}
