#!/usr/bin/env python3
"""Runs README.md's examples in order, from an empty data folder, and checks the replies that it shows."""
import pathlib
import re
import socket
import subprocess
import sys

sys.dont_write_bytecode = True
from caller import PORT, Caller, server

README = (pathlib.Path(__file__).parent.parent / "README.md").read_text()


def talk(caller, example):
    """An example may leave out the question that ends a reply."""
    for line, shown in re.findall(r"^> (.*)\n((?:[^>].*\n)*)", example, re.M):
        reply = caller.send(line)
        assert shown.splitlines() in (reply, reply + [caller.question]), (line, reply, caller.question)


def run_in_shell(example):
    """This stands in for nc, which a machine may not have."""
    lines = subprocess.check_output(["sh", "-c", "nc() { cat; }\n" + example])
    with socket.create_connection(("127.0.0.1", PORT), timeout=120) as call:
        call.sendall(lines)
        assert call.makefile().read().endswith("BYE Safe flying.\n")


with server():
    caller = Caller()
    examples = re.findall(r"^```(\w+)\n(.*?)^```", README, re.M | re.S)
    assert {kind for kind, _ in examples} == {"dialogue", "paste", "sh"}
    for kind, example in examples:
        if kind == "dialogue":
            talk(caller, example)
        elif kind == "paste":
            caller.enter(*example.splitlines())
        else:
            run_in_shell(example)
