#!/usr/bin/env python3
"""Hands a fleet over once a week with no fault, and times FLAGGED, before and after a restart.

The test runner sets PROGRAM and PORT. The arguments are the number of wagons and of weeks.
slow/largest.sh passes 20,000 and 39.
"""
import os
import socket
import subprocess
import sys
import time
from concurrent.futures import ThreadPoolExecutor
from contextlib import contextmanager
from datetime import datetime, timedelta

WAGONS, WEEKS = map(int, sys.argv[1:] or [200, 39])
RAILWAYS = ["db", "sbb", "fs", "obb"]
PARTIES = ["lessor"] + RAILWAYS
SECRET = "0123456789abcdef"


@contextmanager
def server():
    tokens = ",".join(f"{party}:{party}-{SECRET}" for party in PARTIES)
    command = [os.environ["PROGRAM"], "--listen", f"127.0.0.1:{os.environ['PORT']}"]
    env = {**os.environ, "TOKENS": tokens, "DATA": "fleet"}
    process = subprocess.Popen(command, env=env, stdout=subprocess.PIPE)
    try:
        assert process.stdout.readline().startswith(b"listening")
        yield
    finally:
        process.kill()
        process.wait()


def ask(party, requests):
    """Returns the lines of all the replies."""
    with socket.create_connection(("127.0.0.1", int(os.environ["PORT"])), timeout=120) as link:
        link.sendall("\n".join([f"LOGIN {party}-{SECRET}", *requests, "BYE\n"]).encode())
        return link.makefile().read().splitlines()[1:-1]


def send_all(requests_by_party, expected):
    batches = [
        (party, requests[first : first + 250])
        for first in range(0, WAGONS, 250)
        for party, requests in requests_by_party.items()
    ]
    with ThreadPoolExecutor(16) as pool:
        for (_, requests), replies in zip(batches, pool.map(lambda batch: ask(*batch), batches)):
            assert replies == [expected] * len(requests), replies


def handover(wagon, week):
    """Returns the giver and its request, and then the receiver and its. w0 ends with db to sbb."""
    receiver = RAILWAYS[(wagon + week - WEEKS + 2) % 4]
    giver = RAILWAYS[(wagon + week - WEEKS + 1) % 4] if week else "lessor"
    when = f"{datetime(2026, 1, 1) + timedelta(weeks=week):%Y-%m-%dT%H:%M:%SZ}"
    rest = f"{['basel', 'weil'][week % 2]} {when}"
    return [
        (giver, f"GAVE {wagon}-{week} 1 w{wagon} {receiver} {rest}"),
        (receiver, f"RECEIVED {wagon}-{week} 1 w{wagon} {giver} {rest}"),
    ]


def fill():
    assert ask("lessor", ["PLACE basel 47.55 7.59", "PLACE weil 47.59 7.61"]) == ["OK"] * 2
    year = "2026-01-01T00:00:00Z 2027-01-01T00:00:00Z"
    send_all({"lessor": [f"LEASE w{wagon} {year}" for wagon in range(WAGONS)]}, "OK")
    started = time.monotonic()
    for week in range(WEEKS):
        reports = {party: [] for party in PARTIES}
        for wagon in range(WAGONS):
            for party, request in handover(wagon, week):
                reports[party].append(request)
        send_all(reports, "OK filed")
    print(f"{time.monotonic() - started:7.2f} s  {2 * WAGONS * WEEKS} reports", flush=True)


def check_flagged(lines=(), seen_by=()):
    for party in PARTIES:
        started = time.monotonic()
        reply = ask(party, ["FLAGGED"])
        seconds = time.monotonic() - started
        print(f"{seconds:7.2f} s  {party}'s FLAGGED", flush=True)
        assert reply == ([f"OK {len(lines)}", *lines] if party in seen_by else ["OK 0"]), reply
        assert seconds < 0.5


def main():
    with server():
        fill()
        check_flagged()

    with server():
        check_flagged()
        (_, giving), (_, receipt) = handover(0, WEEKS - 1)
        assert ask("db", [f"WITHDRAW 0-{WEEKS - 1} 2"]) == ["OK filed"]
        check_flagged([f"unpaired sbb {receipt}"], seen_by=["lessor", "db", "sbb"])
        assert ask("db", [giving.replace(" 1 ", " 3 ")]) == ["OK filed"]
        check_flagged()


main()
