#!/usr/bin/env python3
"""Fills the built server from many connections at once, and checks and times each command.

The test runner sets PROGRAM and PORT. The arguments are the number of wagons, the number of
handovers or offers on the busiest ones, and the number of references that one more railway uses.
slow/largest.sh passes the quotas.
"""
import sys
import time
from concurrent.futures import ThreadPoolExecutor
from datetime import datetime, timedelta

from harness import Caller, log_time, server

WAGONS, HANDOVERS, REFERENCES = map(int, sys.argv[1:] or [2_500, 300, 1_000])
ALLOWANCE = 1_000_000
CONNECTIONS = 32


def hour(number):
    return f"{datetime(2024, 1, 1) + timedelta(hours=number):%Y-%m-%dT%H:%M:%SZ}"


def send_all(party, requests, expected="OK filed"):
    def send_part(first):
        caller = Caller(party)
        for request in requests[first::CONNECTIONS]:
            reply = caller.ask(request)
            assert reply == expected, (request, reply)

    started = time.monotonic()
    with ThreadPoolExecutor(CONNECTIONS) as pool:
        list(pool.map(send_part, range(min(CONNECTIONS, len(requests)))))
    log_time(f"{len(requests)} x {requests[0].split()[0]}", started)


def listing(party, request):
    """Returns the words of each line, from all of the pages."""
    started, caller, rows, cursor = time.monotonic(), Caller(party), [], ""
    while True:
        status, count, *more = caller.ask(f"{request} {cursor}").split()
        assert status == "OK", (request, count)
        rows += [caller.read_line().split() for _ in range(int(count))]
        if not more:
            log_time(f"{request}: {len(rows)} lines", started)
            return rows
        cursor = more[1]


def check_fleet(fleet):
    send_all("lessor", [f"LEASE {w} {hour(0)} {hour(744)}" for w in fleet], "OK")
    send_all("lessor", [f"GAVE {w} 1 {w} db basel {hour(0)}" for w in fleet])
    send_all("db", [f"RECEIVED in-{w[-9:]} 1 {w} lessor basel {hour(0)}" for w in fleet])
    send_all("db", [f"GAVE out-{w[-9:]} 1 {w} sbb basel {hour(700)}" for w in fleet])
    assert len(listing("sbb", "DISPUTES")) == len(listing("sbb", "FLAGGED")) == len(fleet)

    send_all("lessor", ["CLOSE 2024-01"], "OK")
    send_all("sbb", [f"RECEIVED {w} 1 {w} db basel {hour(700)}" for w in fleet])
    assert listing("lessor", "DISPUTES") == listing("lessor", "FLAGGED") == []
    for request, share in [
        ("STATEMENT 2024-01", ["0", "44"]),
        ("ADJUSTMENTS", ["44", "-44"]),
        ("HOURS 2024-01", ["44", "0"]),
    ]:
        assert [row[-2:] for row in listing("sbb", request)] == [share] * len(fleet)


def check_misplaced_station(fleet):
    """Each wagon visits db as six months end. One PLACE then adjusts all of those months."""
    send_all("lessor", ["PLACE weil 7.61 47.59"], "OK")
    send_all("lessor", [f"LEASE {w} {hour(0)} {hour(6_000)}" for w in fleet], "OK")
    for month in range(3, 9):
        midnight = (datetime(2024, month, 1) - datetime(2024, 1, 1)).days * 24
        visit = [("sbb", "db", "basel", midnight - 1), ("db", "sbb", "weil", midnight + 1)]
        for giver, receiver, place, at in visit:
            for party, verb, other in [(giver, "GAVE", receiver), (receiver, "RECEIVED", giver)]:
                handover = f"{other} {place} {hour(at)}"
                send_all(party, [f"{verb} {at}-{w[-9:]} 1 {w} {handover}" for w in fleet])

    send_all("lessor", [f"CLOSE 2024-0{month}" for month in range(2, 9)], "OK")
    assert len(listing("lessor", "DISPUTES")) == 6 * len(fleet)
    send_all("lessor", ["PLACE weil 47.59 7.61"], "OK")
    assert listing("lessor", "DISPUTES") == []
    assert sum(int(row[-2]) for row in listing("db", "ADJUSTMENTS")) == 12 * len(fleet)


def check_shuttle():
    send_all("lessor", [f"LEASE shuttle {hour(0)} {hour(HANDOVERS)}"], "OK")
    for giver, receiver, first in [("db", "sbb", 0), ("sbb", "db", 1)]:
        trips = range(first, HANDOVERS, 2)
        send_all(giver, [f"GAVE {n} 1 shuttle {receiver} basel {hour(n)}" for n in trips])
        send_all(receiver, [f"RECEIVED {n} 1 shuttle {giver} basel {hour(n)}" for n in trips])

    spans = [row[3:] for row in listing("lessor", "TIMELINE shuttle")]
    assert spans == [["1", "held", "sbb"], ["1", "held", "db"]] * (HANDOVERS // 2)
    assert [row[0] for row in listing("db", "REPORTS shuttle")] == ["paired"] * 2 * HANDOVERS


def check_fleet_rulings(fleet):
    """db and sbb disagree about each wagon's first day, and the lessor rules on it."""
    day = f"{hour(0)} {hour(24)}"
    send_all("db", [f"OFFER o-{w[-9:]} 1 {w} {day} sbb" for w in fleet])
    assert [row[4] for row in listing("sbb", "PENDING")] == fleet
    send_all("lessor", [f"RULE u-{w[-9:]} 1 {w} {day} sbb" for w in fleet])
    assert listing("lessor", "PENDING") == []
    assert [row[-2:] for row in listing("sbb", "HOURS 2024-01")] == [["68", "0"]] * len(fleet)


def check_fleet_acceptances(fleet):
    """db offers each wagon's second day to sbb, which accepts all that's in its PENDING."""
    send_all("db", [f"OFFER p-{w[-9:]} 1 {w} {hour(24)} {hour(48)} sbb" for w in fleet])
    pending = listing("sbb", "PENDING")
    acceptances = [f"ACCEPT {ref} 1 {by} {ref} {revision}" for by, _, ref, revision, *_ in pending]
    send_all("sbb", acceptances)
    assert listing("lessor", "PENDING") == []
    send_all("sbb", acceptances, "OK duplicate")
    assert [row[-2:] for row in listing("sbb", "HOURS 2024-01")] == [["92", "0"]] * len(fleet)


def check_haggling():
    """Three parties each file on one wagon, for periods that all overlap."""
    wagon, end = "h" * 40, hour(HANDOVERS)
    send_all("lessor", [f"LEASE {wagon} {hour(0)} {end}"], "OK")

    def propose(party, verb, railway, revision=1):
        terms = [f"{revision} {wagon} {hour(n)} {end} {railway}" for n in range(HANDOVERS)]
        send_all(party, [f"{verb} h{n:039} {rest}" for n, rest in enumerate(terms)])
        return [" ".join(row[3:]) for row in listing("lessor", f"TIMELINE {wagon}")]

    assert propose("lessor", "OFFER", "db") == [f"{HANDOVERS} disputed unreported db,lessor"]
    for party in ["db", "sbb"]:
        assert propose(party, "OFFER", "sbb") == [f"{HANDOVERS} disputed unreported db,lessor,sbb"]
    send_all("sbb", [f"ACCEPT h{n:039} 2 db h{n:039} 1" for n in range(0, HANDOVERS, 10)])
    assert len(listing("sbb", "PENDING")) == 3 * HANDOVERS
    assert propose("lessor", "RULE", "sbb", revision=2) == [f"{HANDOVERS} ruled sbb"]
    assert len(listing("lessor", f"OFFERS {wagon}")) == 3 * HANDOVERS


def check_allowance():
    month = time.gmtime().tm_mon
    send_all("fs", [f"WITHDRAW {n} 1" for n in range(REFERENCES)])
    is_used_up = REFERENCES == ALLOWANCE and time.gmtime().tm_mon == month
    send_all("fs", ["WITHDRAW extra 1"], "ERR quota" if is_used_up else "OK filed")
    send_all("fs", ["WITHDRAW 0 1"], "OK duplicate")
    send_all("fs", ["WITHDRAW 0 2"])


def main():
    with server(["lessor", "db", "sbb", "fs"], data="load"):
        send_all("lessor", ["PLACE basel 47.55 7.59"], "OK")
        fleet = [f"{number:040}" for number in range(WAGONS - 2)]
        check_fleet(fleet)
        check_misplaced_station(fleet)
        check_fleet_rulings(fleet)
        check_fleet_acceptances(fleet)
        check_shuttle()
        check_haggling()
        send_all("lessor", ["PLACE basel 47.56 7.6"], "OK")  # This rebuilds every timeline.
        check_allowance()


main()
