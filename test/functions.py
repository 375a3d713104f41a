#!/usr/bin/env python3
"""Lists the 50,001 functions of two runs of a million stacks, a page at a time."""
import collections
import random
import time

from harness import Viewer, server

STACKS = 1_000_000
NAMES = [f"f{i}" for i in range(50_000)]
COUNT = len(NAMES) + 1


def upload(viewer, run):
    """Each stack is `main` and then nine drawn functions. Returns their totals and own samples."""
    draw = random.Random(run).choices
    total, own = collections.Counter(), collections.Counter()
    for _ in range(STACKS // 25_000):
        stacks = [["main", *draw(NAMES, k=9)] for _ in range(25_000)]
        viewer.ask("upload", run=run, samples=[{"stack": stack} for stack in stacks])
        total.update(name for stack in stacks for name in set(stack))
        own.update(stack[-1] for stack in stacks)
    return total, own


def list_functions(viewer, tree):
    functions, start = [], time.monotonic()
    for offset in range(0, COUNT, 100):
        page = viewer.ask("functions", tree=tree, offset=offset)
        assert page["count"] == COUNT
        functions += page["functions"]
        assert time.monotonic() - start < 10, f"only {len(functions)} were listed in 10 s"
    print(f"all pages: {time.monotonic() - start:.2f} s")
    return functions


with server():
    viewer = Viewer()
    (old_total, old_own), (total, own) = upload(viewer, "old"), upload(viewer, "new")
    tree = viewer.timed("open", run="new", baseline="old")["tree"]

    functions = list_functions(viewer, tree)
    names = sorted(["main", *NAMES], key=lambda name: (old_total[name] - total[name], name))
    assert [(f["function"], f["total"], f["own"], f["baseline"]) for f in functions] == [
        (name, total[name], own[name], {"total": old_total[name], "own": old_own[name]})
        for name in names
    ]

    viewer.ask("delete", run="old")
    assert viewer.ask("functions", tree=tree)["functions"] == functions[:100]
