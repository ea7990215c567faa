#!/usr/bin/env python3
"""Fills a block to each of its quotas through the built server, with many callers at once.

Only the first strip has the most blind periods and sightings. An argument asks for more of those."""
import sys
from concurrent.futures import ThreadPoolExecutor

sys.dont_write_bytecode = True
from caller import Caller, clock, server

FULL_STRIPS = int(sys.argv[1]) if len(sys.argv) > 1 else 1
CALLERS = 50
HEIGHTS = " ".join(["10000"] * 682)  # As many of these as a line holds.


def fly_share(first):
    caller = Caller()
    caller.enter("use largest")
    for i in range(first, 1000, CALLERS):
        is_full = i < FULL_STRIPS
        caller.enter(f"strip {i}", f"z{i % 50} f{i % 200} 1000 360:00", HEIGHTS)
        for period in range(100 if is_full else 1):
            caller.enter(f"left {clock(period + 1)} 360:00")
        if is_full:
            assert caller.send("left 9:00 9:01")[0].startswith("ERR full ")
        caller.enter("done")
        for n in range(1000 if is_full else 1):
            herd = "11 photo 1000000" if n % 2 else "1000000"
            caller.enter(f"right {clock(n)} s{(i + n // 8) % 200} {herd}")
        if is_full:
            assert caller.send("right 0:00 s0 1")[0].startswith("ERR full ")
        caller.enter("done")


with server():
    chief = Caller()
    chief.enter("new largest", *(f"zone z{i} 1000000" for i in range(50)))
    chief.enter(*(f"flight f{i} 10 left-{i} 5000 right-{i} 5000" for i in range(200)))
    with ThreadPoolExecutor(CALLERS) as pool:
        list(pool.map(fly_share, range(CALLERS)))

    assert chief.send("strip more")[0].startswith("ERR full ")
    assert len(chief.timed("show")) == 1 + 50 + 200 + 1000
    assert len(chief.timed("show 0")) == 1 + 2 + 100 + 1000
    report = chief.timed("close")
    assert sum("95% range" in line for line in report) == 200
    assert report[-1].startswith("  Next flight: ")

with server():
    assert Caller().enter("use largest", "report") == report
