#!/usr/bin/env python3
"""Stops the built server from saving, in the ways that a simulated disk can't, and looks for the alarm."""
import os
import resource
import shutil
import socket
import sys
import time

sys.dont_write_bytecode = True
from support.browser import Tab
from support.server import PORT, call, running_server, send

NOT_SAVING = "Reports aren't being saved"


def report(key, run, size=1):
    """Reports a run that has a lot of the same name, and returns the status."""
    outcome = {"lot": str(run), "loaded": 10, "good": 9, "scrap": 1, "rework": 0}
    slots = [{"slot": n, **outcome} for n in range(size)]
    return send("POST", f"/ovens/north/runs/{run}/slots", {"slots": slots}, key)[0]


def report_until_refused(key, size):
    """A report whose outcome is unknown may be saved after all, so this goes on until one isn't."""
    for number in range(10_000):
        run = str(number).zfill(100)  # Long names fill memory sooner.
        if (status := report(key, run, size)) != 201:
            time.sleep(1)
            if send("GET", f"/lots/{run}")[0] == 404:
                return status
    raise AssertionError("every report was saved")


def expect_alarm(is_on):
    time.sleep(1)
    call("GET", "/healthz", status=503 if is_on else 200)
    assert (NOT_SAVING in call("GET", "/?limit=2")) == is_on


def screen(tab):
    """The warning and the final yields, from top to bottom."""
    shown = [each for each in tab.shown() if each.tag == "b" or NOT_SAVING in each.text]
    return [each.text if each.tag == "b" else NOT_SAVING for each in shown]


def an_open_wall_follows_a_limit_on_files():
    with running_server(DATA="limited") as server:
        key = server.new_key("north")
        assert report(key, 1) == 201
        tab = Tab("/")
        assert tab.hear() == "changed" and screen(tab) == ["9000"]

        limits = resource.prlimit(server.process.pid, resource.RLIMIT_FSIZE)
        resource.prlimit(server.process.pid, resource.RLIMIT_FSIZE, (1, limits[1]))
        assert report(key, 2) == 507
        expect_alarm(True)
        tab.wait(15_000)
        assert screen(tab) == [NOT_SAVING, "9000"]

        resource.prlimit(server.process.pid, resource.RLIMIT_FSIZE, limits)
        assert report(key, 2) == 201
        assert tab.hear() == "changed" and screen(tab) == ["9000", "9000"]
        expect_alarm(False)


def the_data_folder_is_replaced():
    with running_server(DATA="replaced") as server:
        key = server.new_key("north")
        os.rename("replaced", "original")
        shutil.copytree("original", "replaced")
        time.sleep(1)
        assert report_until_refused(key, 1) == 503
        expect_alarm(True)


def memory_fills():
    """The store refuses a short report. A long one is stopped part way, so its handler never learns of
    that, and its status depends on where it was."""
    for size, statuses in [(200, [507]), (6_000, [500, 503, 507])]:
        with running_server(DATA=f"memory-{size}", STET_MEMORY="64M") as server:
            status = report_until_refused(server.new_key("north"), size)
            assert status in statuses, status
            expect_alarm(True)


def a_strangers_bad_http_starts_no_alarm():
    with running_server(DATA="odd"):
        for version, header, status in [("2.5", "accept: */*", 505), ("1.1", "transfer-encoding: gzip, chunked", 501)]:
            with socket.create_connection(("127.0.0.1", PORT), 60) as connection:
                head = f"POST /ovens/north/runs/1/slots HTTP/{version}\r\nhost: 127.0.0.1\r\n{header}\r\n\r\n"
                connection.sendall(head.encode())
                assert connection.makefile().readline().split()[1] == str(status)
        expect_alarm(False)


for case in [
    a_strangers_bad_http_starts_no_alarm,
    memory_fills,
    the_data_folder_is_replaced,
    an_open_wall_follows_a_limit_on_files,
]:
    print(case.__name__)
    case()
