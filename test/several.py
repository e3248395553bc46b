#!/usr/bin/env python3
"""Corrects as many slots as one request can list, with the longest names, in the built server."""
import sys
from concurrent.futures import ThreadPoolExecutor

sys.dont_write_bytecode = True
from support.server import call, running_server, timed

MAX_BODY = 128 << 10
SLOTS = 23_670  # Their numbers all but fill that.
OVEN = "o" * 100
RUN = f"/ovens/{OVEN}/runs/{'r' * 100}"
LOT = "N" * 100


def correct(status=200, pad_to=MAX_BODY, slots=range(SLOTS), **values):
    with timed(f"{status} for {' and '.join(values)}"):
        return call("POST", f"{RUN}/corrections", {"slots": list(slots), **values}, server.admin, status, pad_to)


with running_server() as server:
    key = server.new_key(OVEN)

    # Each slot starts in a lot of its own, so that they all have to leave the board.
    counts = {"loaded": 10, "good": 7, "scrap": 2, "rework": 1}
    slots = [{"slot": n, "lot": str(n).rjust(100, "<"), **counts} for n in range(SLOTS)]
    for first in range(0, SLOTS, 5_000):
        call("POST", f"{RUN}/slots", {"slots": slots[first:first + 5_000]}, key, 201)

    correct(413, MAX_BODY + 1, lot=LOT)
    assert str(SLOTS) in correct(404, slots=range(1, SLOTS + 1), lot=LOT)["message"]

    with ThreadPoolExecutor(1) as pool:
        moving = pool.submit(correct, slots=reversed(range(SLOTS)), lot=LOT)
        while not moving.done():
            shown = [lot["slots"] for lot in call("GET", "/lots?limit=2")["lots"]]
            assert shown in ([1, 1], [SLOTS]), shown

    moved = [(each["slot"], each["lot"], each["version"]) for each in moving.result()["slots"]]
    assert moved == [(n, LOT, 2) for n in range(SLOTS)]
    correct(rebake=True)

    server.restart()
    [lot] = call("GET", "/lots")["lots"]
    assert (lot["lot"], lot["rebaked"], lot["good"]) == (LOT, SLOTS * 10, SLOTS * 7), lot
