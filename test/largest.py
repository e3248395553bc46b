#!/usr/bin/env python3
"""Runs the built server at its largest sizes, with ovens posting while boards read."""
import sys
from concurrent.futures import ThreadPoolExecutor

sys.dont_write_bytecode = True
from support.server import call, connect, running_server, timed

RUNS_PER_OVEN = int(sys.argv[1]) if len(sys.argv) > 1 else 3
OVENS = ["north", "south", "east", "west"]
MAX_BODY = 1 << 20
MAX_COUNT = 1_000_000_000
SLOTS_PER_RUN = 12_000


def outcome(lot, good):
    return {"lot": lot, "loaded": MAX_COUNT, "good": good, "scrap": 1, "rework": 0}


def next_change(events):
    while True:
        line = events.readline()
        assert line, "the stream ended"
        if line.replace(b" ", b"") == b"event:changed\n":
            return


def run_oven(oven, key):
    slots = [{"slot": n, **outcome("big", MAX_COUNT - 1)} for n in range(SLOTS_PER_RUN)]
    seen = 0
    for run in range(RUNS_PER_OVEN):
        call("POST", f"/ovens/{oven}/runs/{run}/slots", {"slots": slots}, key, 201, MAX_BODY)
        now = call("GET", "/lots/big")["slots"]
        assert now >= seen + SLOTS_PER_RUN and now % SLOTS_PER_RUN == 0, (seen, now)
        seen = now


with running_server() as server:
    keys = [server.new_key(oven) for oven in OVENS]
    with ThreadPoolExecutor(len(OVENS)) as pool, timed("all the reports"):
        list(pool.map(run_oven, OVENS, keys))

    records = len(OVENS) * RUNS_PER_OVEN * SLOTS_PER_RUN
    big = call("GET", "/lots/big")
    assert (big["loaded"], big["yield_bp"]) == (records * MAX_COUNT, 9999), big
    call("POST", "/ovens/north/runs/x/slots", {"slots": []}, keys[0], 413, MAX_BODY + 1)

    # The longest report, with a new lot in each slot, is refused for its last one.
    slots = [{"slot": n, **outcome(str(n), 1)} for n in range(SLOTS_PER_RUN)]
    slots[-1]["lot"] = "A/slots"
    refusal = call("POST", "/ovens/north/runs/x/slots", {"slots": slots}, keys[0], 400, MAX_BODY)
    assert refusal["field"] == f"slots[{SLOTS_PER_RUN - 1}].lot", refusal
    call("GET", "/lots/0", status=404)

    # An open board hears of a correction, and many boards then share one new summary.
    stream = connect()
    stream.request("GET", "/events")
    events = stream.getresponse()
    next_change(events)
    call("PUT", "/ovens/north/runs/0/slots/0", {"version": 1, **outcome("big", 0)}, server.admin)
    next_change(events)
    with ThreadPoolExecutor(32) as pool, timed("32 boards after a change"):
        boards = list(pool.map(lambda _: call("GET", "/lots/big"), range(32)))
    with timed("a kept summary"):
        big = call("GET", "/lots/big")
    assert big["good"] == (records - 1) * (MAX_COUNT - 1) and all(b == big for b in boards)

    # The longest names, on the longest pages.
    slots = [{"slot": n, **outcome(str(n).rjust(100, "<"), 1)} for n in range(5000)]
    long_run = f"/ovens/north/runs/{'r' * 100}/slots"
    call("POST", long_run, {"slots": slots}, keys[0], 201)
    with timed("the longest board"):
        assert call("GET", "/?limit=500").count("<progress") == 500
    assert len(call("GET", "/lots?limit=500")["lots"]) == 500
    for path in [long_run, "/lots/big/slots"]:
        assert len(call("GET", f"{path}?limit=500", token=server.admin)["slots"]) == 500

    server.kill()
    with timed("a restart"):
        server.start()
    assert {**call("GET", "/lots/big"), "computed_at": 0} == {**big, "computed_at": 0}
    server.process.terminate()
    assert server.process.wait(20) == 0, "the server didn't stop cleanly"
