#!/usr/bin/env python3
"""Takes a backup as README.md says to, and checks that a server on the copy gives the same replies."""
import shutil
import sys

sys.dont_write_bytecode = True
from caller import Caller, server

QUESTIONS = [
    "blocks", "censuses", "total eco", "compare old later", "total fog", "use unfinished", "show 1",
]


def start_block(caller, name):
    caller.enter(f"new {name}", "zone plains 720", "flight am 300 asha 150 juma 150")


def fly(caller, name, sightings=(), blind=(), km=24):
    caller.enter(f"strip {name}", f"plains am {km} 8:00", "300", *blind, "done", *sightings, "done")


def count_block(caller, name, strips):
    start_block(caller, name)
    for i, sightings in enumerate(strips):
        fly(caller, i + 1, sightings)
    caller.enter("close")


def enter_surveys(caller):
    for name in "abc":
        count_block(caller, name, [["left 1:00 gnu 10"] * herds for herds in [8, 10, 12, 9, 11]])
    count_block(caller, "d", [["left 1:00 gnu 5 photo 0"], [], [], [], []])
    count_block(caller, "e", [[]] * 5)
    caller.enter("census old a b", "census later c d", "census last c e", "census eco old c")

    start_block(caller, "fog")
    for i in range(30):
        fly(caller, i + 1, ["left 1:00 gnu 1"], km=0.12)
    fly(caller, 31, blind=["left 0:48 8:00", "right 0:00 8:00"])
    caller.enter("close")

    start_block(caller, "unfinished")
    fly(caller, 1, blind=["left 2:00 3:00"])
    caller.enter("fix flight am 300 asha 100 juma 150", "fix strip 1", "plains am 24 8:00", "leave")


with server() as process:
    caller = Caller()
    enter_surveys(caller)
    replies = [caller.enter(line) for line in QUESTIONS]
    process.terminate()
    assert process.wait(timeout=20) == 0, "the server didn't stop cleanly"

shutil.copytree("data", "backup")
shutil.rmtree("data")
with server(data="backup"):
    caller = Caller()
    assert [caller.enter(line) for line in QUESTIONS] == replies
