"""Starts the built server and talks to it, for the scripts beside this file.

The test runner sets PROGRAM and PORT.
"""
import os
import socket
import subprocess
import time
from contextlib import contextmanager

SECRET = "0123456789abcdef"


@contextmanager
def server(parties, data):
    """Runs the server with these parties in TOKENS and its data in that folder, then kills it."""
    tokens = ",".join(f"{party}:{party}-{SECRET}" for party in parties)
    command = [os.environ["PROGRAM"], "--listen", f"127.0.0.1:{os.environ['PORT']}"]
    env = {**os.environ, "TOKENS": tokens, "DATA": data}
    process = subprocess.Popen(command, env=env, stdout=subprocess.PIPE)
    try:
        assert process.stdout.readline().startswith(b"listening")
        yield
    finally:
        process.kill()
        process.wait()


class Caller:
    """A connection on which a party has signed in."""

    def __init__(self, party):
        address = ("127.0.0.1", int(os.environ["PORT"]))
        self.stream = socket.create_connection(address, timeout=120).makefile("rw")
        assert self.ask(f"LOGIN {party}-{SECRET}") == f"OK {party}"

    def read_line(self):
        return self.stream.readline().strip()

    def ask(self, request):
        """Returns the first line of the reply."""
        print(request, file=self.stream, flush=True)
        return self.read_line()

    def ask_all(self, requests):
        """Sends the requests at once, and ends the connection. Returns all the replies' lines."""
        print("\n".join([*requests, "BYE"]), file=self.stream, flush=True)
        return self.stream.read().splitlines()[:-1]


def log_time(what, started):
    """Prints and returns the seconds since `started`, which is from time.monotonic."""
    seconds = time.monotonic() - started
    print(f"{seconds:7.2f} s  {what}", flush=True)
    return seconds
