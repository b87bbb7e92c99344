#!/usr/bin/env python3
"""Fills the largest quota of lines on the built server, with never-called operations of the largest
size. The next line has to be refused and logged, and another team has to keep its share.
"""
import sys

sys.dont_write_bytecode = True

from fleet import BUDGET, WEIGHTS, metered, pack, report, wait_for_next_round, with_server

LINES = 2_000_000
UNUSED = {str(n): (0, 0, 1_000_000_000) for n in range(10_000)}
INSTANCES = LINES // len(UNUSED)
LAST_LINE = "0 0 1000000000 9999\n"
ORDERS = "1000000 0 1000 POST /orders\n"


def check_quota(connection):
    bodies = pack(UNUSED)
    current = wait_for_next_round(connection)
    for instance in range(INSTANCES):
        for _, body in bodies:
            report(connection, current, "flood", instance, body)
    for _ in range(2):
        report(connection, current, "flood", INSTANCES, LAST_LINE)
    report(connection, current, "shop", 0, ORDERS)

    current = wait_for_next_round(connection)
    last_counted = report(connection, current, "flood", INSTANCES - 1, LAST_LINE)[0]["9999"]
    assert last_counted > 0
    assert report(connection, current, "flood", INSTANCES, LAST_LINE)[0] == {"9999": 0}

    # Each demand is a billion bytes, so a rate's nine places give its bytes exactly.
    shop_bytes = report(connection, current, "shop", 0, ORDERS)[0]["POST /orders"] * 10**9
    assert shop_bytes >= BUDGET * 0.8 * WEIGHTS["shop"] / sum(WEIGHTS.values())
    assert shop_bytes + last_counted * 10**9 * len(UNUSED) <= BUDGET

    # No line had a request, so those that were counted get equal parts.
    listed, _ = metered(connection, current, "flood", INSTANCES - 1, LAST_LINE)
    assert listed == {"9999": (last_counted, last_counted * 10**9 // INSTANCES)}
    assert metered(connection, current, "flood", INSTANCES, LAST_LINE)[0] == {"9999": (0, 0)}

    # A counted line can be taken over, and the refused one can't.
    for old, expected in [(INSTANCES - 2, listed), (INSTANCES, {"9999": (0, 0)})]:
        assert metered(connection, current, "flood", 999, LAST_LINE, replaces=old)[0] == expected


log = with_server(check_quota, lines_per_team=LINES)
warning = "team flood is over a quota, starting with a line from flood; flood has the most lines"
assert log == [warning], log
