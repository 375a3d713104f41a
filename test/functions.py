#!/usr/bin/env python3
"""Lists the 50,001 functions of two runs of a million stacks, a page at a time."""
import collections
import itertools
import random
import time

from harness import Viewer, server

STACKS = 1_000_000
NAMES = [f"f{i}" for i in range(50_000)]
COUNT = len(NAMES) + 1
OFFSETS = range(0, COUNT, 100)


def upload(viewer, run):
    """Each stack is `main` and then nine drawn functions. Returns their totals and own samples."""
    draw = random.Random(run).choices
    total, own = collections.Counter(), collections.Counter()
    for _ in range(STACKS // 25_000):
        stacks = [["main", *draw(NAMES, k=9)] for _ in range(25_000)]
        viewer.ask("upload", run=run, samples=[{"stack": stack} for stack in stacks])
        total.update(name for stack in stacks for name in set(stack))
        own.update(stack[-1] for stack in stacks)
    return total, own


def list_functions(viewer, trees, offsets):
    """Asks the trees in turn for each page. Each tree's pages must take under 10 s in all."""
    pages, seconds = {tree: {} for tree in trees}, collections.Counter()
    for offset, tree in itertools.product(offsets, trees):
        start = time.monotonic()
        page = viewer.ask("functions", tree=tree, offset=offset)
        seconds[tree] += time.monotonic() - start
        assert seconds[tree] < 10, f"tree {tree} gave only {len(pages[tree])} pages in 10 s"
        assert page["count"] == COUNT
        pages[tree][offset] = page["functions"]

    print("all pages:", ", ".join(f"{seconds[tree]:.2f} s" for tree in trees))
    return [[f for offset in sorted(offsets) for f in pages[tree][offset]] for tree in trees]


def any_trees_in_any_order(viewer, source, functions):
    """Neither the kind of tree, the order of its pages nor other trees' requests make it slow."""
    swap = [{"from": "f0", "to": "f1"}, {"from": "f1", "to": "f0"}]
    opened = [
        viewer.ask("callers", tree=source, function="f0"),
        viewer.ask("callees", tree=source, function="f0"),
        viewer.ask("open", run="new", rename=swap, fold=True),
    ]
    offsets = random.Random(0).sample(OFFSETS, len(OFFSETS))
    callers, callees, swapped = list_functions(viewer, [each["tree"] for each in opened], offsets)
    assert callers == callees == functions

    names = {pair["from"]: pair["to"] for pair in swap}
    totals = {names.get(f["function"], f["function"]): f["total"] for f in functions}
    assert [(-f["total"], f["function"]) for f in swapped] == sorted((-n, f) for f, n in totals.items())


with server():
    viewer = Viewer()
    (old_total, old_own), (total, own) = upload(viewer, "old"), upload(viewer, "new")
    tree = viewer.timed("open", run="new", baseline="old")["tree"]

    [functions] = list_functions(viewer, [tree], OFFSETS)
    names = sorted(["main", *NAMES], key=lambda name: (old_total[name] - total[name], name))
    assert [(f["function"], f["total"], f["own"], f["baseline"]) for f in functions] == [
        (name, total[name], own[name], {"total": old_total[name], "own": old_own[name]})
        for name in names
    ]

    viewer.ask("delete", run="old")
    assert viewer.ask("functions", tree=tree)["functions"] == functions[:100]

    any_trees_in_any_order(viewer, tree, functions)
