#!/usr/bin/env python3
"""Totals and compares two censuses of 50 blocks through the built server. Each block has 200 species
that no other block of its census has, which makes the longest replies. It does the same for wholes
of 50 parts, and fixes a part that's in as many wholes as the server holds.

A block has one zone, with one sighting of each species. An argument asks for more such zones."""
import sys
from concurrent.futures import ThreadPoolExecutor

sys.dont_write_bytecode = True
from caller import Caller, server

ZONES = int(sys.argv[1]) if len(sys.argv) > 1 else 1


def block_name(i):
    return f"{i:040}"


def count_block(i):
    caller = Caller()
    caller.enter(f"new {block_name(i)}", "flight am 300 asha 150 juma 150")
    for zone in range(ZONES):
        caller.enter(f"zone z{zone} 1000000")
        for strip in range(5):
            caller.enter(f"strip {zone}-{strip}", f"z{zone} am 0.{101 + zone} 1:00", "300", "done")
            caller.enter(*(f"left 0:00 s{i % 50}-{strip}-{n} 1000000" for n in range(40)), "done")
    caller.enter("close")


with server() as process:
    with ThreadPoolExecutor(50) as pool:
        list(pool.map(count_block, range(100)))

    chief = Caller()
    for name, first in [("old", 0), ("new", 50)]:
        chief.enter(f"census {name} " + " ".join(map(block_name, range(first, first + 50))))

    total = chief.timed("total old")
    assert sum("95% range" in line for line in total) == 10_000
    assert sum(line.endswith(": none seen") for line in total) == 10_000 * 49
    comparison = chief.timed("compare old new")
    assert sum("uncorrected guesses in" in line for line in comparison) == 10_000

    for n in range(998):
        chief.enter(f"census c{n} " + " ".join(map(block_name, range(50))))
    assert len(chief.timed("censuses")) == 1 + 1000

    # Each census cN becomes a part of one block, or a whole of the first 50 of those.
    parts = [f"c{n}" for n in range(100)]
    chief.enter(*(f"fix census {part} {block_name(n)}" for n, part in enumerate(parts)))
    chief.enter("fix census old " + " ".join(parts[:50]), "fix census new " + " ".join(parts[50:]))
    assert chief.timed("total old") == total
    assert chief.timed("compare old new") == comparison

    chief.enter("fix census new " + block_name(50))
    wholes = sorted(["old", "new", *(f"c{n}" for n in range(50, 998))])
    chief.enter(*(f"fix census {whole} " + " ".join(parts[:50]) for whole in wholes))
    for line, kind in [
        (f"fix census c0 {block_name(0)} {block_name(50)}", "invalid"), ("drop census c0", "conflict"),
    ]:
        [refusal] = chief.send(line)
        assert refusal.startswith(f"ERR {kind} ") and refusal.endswith(": " + " ".join(wholes)), refusal
    [refusal] = chief.send(f"fix census c0 {block_name(1)}")
    assert refusal.startswith("ERR conflict ") and refusal.count(block_name(1)) == len(wholes), refusal
    chief.timed(f"fix census c0 {block_name(50)}")
    assert f"    {block_name(50)}: none seen" in chief.enter("total c997")
