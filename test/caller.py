"""Starts the built server and calls it, for the scripts in this folder."""
import contextlib
import os
import socket
import subprocess
import time

PORT = int(os.environ["PORT"])


@contextlib.contextmanager
def server(data="data"):
    command = [os.environ["PROGRAM"], "--listen", f"127.0.0.1:{PORT}", "--data", data]
    process = subprocess.Popen(command, stdout=subprocess.PIPE)
    try:
        assert process.stdout.readline().startswith(b"listening on "), "the server didn't start"
        yield process
    finally:
        process.kill()
        process.wait()


class Caller:
    def __init__(self):
        self.file = socket.create_connection(("127.0.0.1", PORT), timeout=120).makefile("rw")
        self.read_reply()

    def read_reply(self):
        """Returns a reply's lines, and keeps the question that ends it in self.question."""
        lines = []
        while not (line := self.file.readline()).startswith("? "):
            assert line, f"the server hung up after {lines}"
            lines.append(line.rstrip("\n"))
        self.question = line.rstrip("\n")
        return lines

    def send(self, line):
        self.file.write(line + "\n")
        self.file.flush()
        return self.read_reply()

    def enter(self, *lines):
        """Sends lines that all have to be accepted, and returns the last reply."""
        for line in lines:
            reply = self.send(line)
            assert reply[0].startswith("OK "), f"{line} got {reply}"
        return reply

    def timed(self, line):
        """Enters a line, and prints how long its reply took."""
        start = time.monotonic()
        reply = self.enter(line)
        print(f"{line}: {len(reply)} lines in {time.monotonic() - start:.2f} s")
        return reply


def clock(seconds):
    return f"{seconds // 60}:{seconds % 60:02}"
