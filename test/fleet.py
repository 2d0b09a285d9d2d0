#!/usr/bin/env python3
"""Hands a fleet over once a week with no fault, and times FLAGGED, before and after a restart.

The test runner sets PROGRAM and PORT. The arguments are the number of wagons and of weeks.
slow/largest.sh passes 20,000 and 39.
"""
import sys
import time
from concurrent.futures import ThreadPoolExecutor
from datetime import datetime, timedelta

from harness import Caller, log_time, server

WAGONS, WEEKS = map(int, sys.argv[1:] or [200, 39])
RAILWAYS = ["db", "sbb", "fs", "obb"]
PARTIES = ["lessor"] + RAILWAYS


def send(party, requests, expected):
    replies = Caller(party).ask_all(requests)
    assert replies == [expected] * len(requests), replies


def send_all(requests_by_party, expected):
    batches = [
        (party, requests[first : first + 250])
        for first in range(0, WAGONS, 250)
        for party, requests in requests_by_party.items()
    ]
    with ThreadPoolExecutor(16) as pool:
        list(pool.map(lambda batch: send(*batch, expected), batches))


def handover(wagon, week):
    """Returns the giver and its request, and then the receiver and its. w0 ends with db to sbb."""
    receiver = RAILWAYS[(wagon + week - WEEKS + 2) % 4]
    giver = RAILWAYS[(wagon + week - WEEKS + 1) % 4] if week else "lessor"
    when = f"{datetime(2026, 1, 1) + timedelta(weeks=week):%Y-%m-%dT%H:%M:%SZ}"
    rest = f"{['basel', 'weil'][week % 2]} {when}"
    return [
        (giver, f"GAVE {wagon}-{week} 1 w{wagon} {receiver} {rest}"),
        (receiver, f"RECEIVED {wagon}-{week} 1 w{wagon} {giver} {rest}"),
    ]


def fill():
    send("lessor", ["PLACE basel 47.55 7.59", "PLACE weil 47.59 7.61"], "OK")
    year = "2026-01-01T00:00:00Z 2027-01-01T00:00:00Z"
    send_all({"lessor": [f"LEASE w{wagon} {year}" for wagon in range(WAGONS)]}, "OK")
    started = time.monotonic()
    for week in range(WEEKS):
        reports = {party: [] for party in PARTIES}
        for wagon in range(WAGONS):
            for party, request in handover(wagon, week):
                reports[party].append(request)
        send_all(reports, "OK filed")
    log_time(f"{2 * WAGONS * WEEKS} reports", started)


def check_flagged(lines=(), seen_by=()):
    for party in PARTIES:
        started = time.monotonic()
        reply = Caller(party).ask_all(["FLAGGED"])
        seconds = log_time(f"{party}'s FLAGGED", started)
        assert reply == ([f"OK {len(lines)}", *lines] if party in seen_by else ["OK 0"]), reply
        assert seconds < 0.5


def main():
    with server(PARTIES, data="fleet"):
        fill()
        check_flagged()

    with server(PARTIES, data="fleet"):
        check_flagged()
        (_, giving), (_, receipt) = handover(0, WEEKS - 1)
        send("db", [f"WITHDRAW 0-{WEEKS - 1} 2"], "OK filed")
        check_flagged([f"unpaired sbb {receipt}"], seen_by=["lessor", "db", "sbb"])
        send("db", [giving.replace(" 1 ", " 3 ")], "OK filed")
        check_flagged()


main()
