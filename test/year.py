#!/usr/bin/env python3
"""Finds the rework among a year's records in the built server: 400,000 of them, in 1,000 lots."""
import sys
import time
from datetime import datetime, timezone

sys.dont_write_bytecode = True
from support.server import call, running_server, timed

LOTS = 1_000
RUNS = 40
SLOTS_PER_RUN = 10_000


def record(number):
    """Each lot has 200 first bakes that send a part to rework, and 200 rebakes of one part."""
    lot = f"L{number % LOTS}"
    if number // LOTS % 2 == 0:
        return {"lot": lot, "loaded": 10, "good": 9, "scrap": 0, "rework": 1}
    return {"lot": lot, "loaded": 1, "good": 1, "scrap": 0, "rework": 0, "rebake": True}


with running_server() as server:
    key = server.new_key("north")

    # The two lots to find are the oldest, so every other lot is passed over first.
    oldest = [{"slot": 0, **record(0), "lot": "waiting"}, {"slot": 1, **record(LOTS), "lot": "unmatched"}]
    call("POST", "/ovens/north/runs/first/slots", {"slots": oldest}, key, 201)
    for run in range(RUNS):
        slots = [{"slot": n, **record(run * SLOTS_PER_RUN + n)} for n in range(SLOTS_PER_RUN)]
        call("POST", f"/ovens/north/runs/{run}/slots", {"slots": slots}, key, 201)

    # After a restart, no summary is cached.
    server.restart()
    with timed("the first page of rework"):
        page = call("GET", "/lots?show=rework")
    assert [lot["lot"] for lot in page["lots"]] == ["unmatched", "waiting"] and page["next"] is None, page
    with timed("its wall"):
        wall = call("GET", "/?show=rework")
    assert wall.count("<tr>") == 3 and "1 unmatched" in wall, wall

    # Finding them worked out no other lot's summary, which is what would make the page slow.
    found_at = datetime.now(timezone.utc)
    time.sleep(0.01)
    lots = call("GET", "/lots?limit=500")["lots"]
    assert all(datetime.fromisoformat(lot["computed_at"]) > found_at for lot in lots)
    figures = {(lot["started"], lot["rebaked"], lot["first_pass_bp"], lot["final_bp"]) for lot in lots}
    assert figures == {(2_000, 200, 9_000, 10_000)}, figures

    # The longest page of rework, with none of its summaries cached.
    slots = [{"slot": n, **record(n)} for n in range(LOTS)]
    call("POST", "/ovens/north/runs/last/slots", {"slots": slots}, key, 201)
    with timed("the longest wall of rework"):
        wall = call("GET", "/?show=rework&limit=500")
    assert wall.count("<progress") == 500
