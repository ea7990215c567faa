#!/usr/bin/env python3
"""Pastes a refused line into the built server, where real sockets and buffers decide what has been
read by then, and whether the last replies get through."""
import signal
import socket
import sys

sys.dont_write_bytecode = True
from caller import PORT, Caller, server

REFUSAL = "ERR conflict Block a exists. Send: use a"
GOODBYE = "BYE Line 2 was refused, and nothing after it was taken."


def paste(process, text, later=""):
    """Returns the replies. The server is paused until all of text has arrived."""
    with socket.create_connection(("127.0.0.1", PORT), timeout=60) as call:
        process.send_signal(signal.SIGSTOP)
        call.sendall(text.encode())
        process.send_signal(signal.SIGCONT)
        call.sendall(later.encode())
        call.shutdown(socket.SHUT_WR)
        return call.makefile().read().splitlines()


with server() as process:
    chief = Caller()
    chief.enter("new a")
    start = "use a\nnew a\n"

    # One of the server's reads may end exactly where the refused line does, or in the blank space.
    for size in [2**power + extra for power in range(5, 13) for extra in (-1, 0, 1)]:
        padded = "use a\n" + "new a\n".rjust(size - len("use a\n"))
        for blanks in ["", "\n" * 20_000]:
            assert paste(process, padded + blanks + "zone hills 20\n")[-2:] == [REFUSAL, GOODBYE], size

    flood = "zone hills 20\n" * 1_000_000
    assert paste(process, start + "zone hills 20\n", later=flood)[-2:] == [REFUSAL, GOODBYE]

    # The end of the caller's input isn't a line.
    for blanks in [0, 20_000]:
        replies = paste(process, start + "\n" * blanks)
        assert replies[4] == REFUSAL and len(replies) == 6 + blanks
        assert all(line.startswith("? zone ") for line in replies[5:])

    assert chief.enter("show") == ["OK Block a is open."]
