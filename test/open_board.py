#!/usr/bin/env python3
"""Runs the wall page's own script against the built server, in the tab of support/browser.py."""
import itertools
import sys

sys.dont_write_bytecode = True
from support.browser import Tab, get
from support.server import call, running_server

SLOTS = "/ovens/north/runs/r1/slots"
FIGURES_HIDDEN = "the notice that the server can't be reached, and no figures"
versions = itertools.count(1)


def outcome(lot, good):
    return {"lot": lot, "loaded": 10_000, "good": good, "scrap": 0, "rework": 0}


def set_yield(points):
    call("PUT", f"{SLOTS}/1", {"version": next(versions), **outcome("A", points)}, server.admin)


def screen(tab):
    """The final yields that someone at the wall would see."""
    yields = [int(each.text) for each in tab.shown() if each.tag == "b"]
    if any(each.attributes.get("role") == "alert" for each in tab.shown()):
        assert yields == [], yields
        return FIGURES_HIDDEN
    return yields


def open_board(points):
    set_yield(points)
    tab = Tab("/")
    assert tab.hear() == "changed" and screen(tab) == [points]
    return tab


def the_content_policy_lets_the_script_work():
    tab = open_board(10)
    directives = {name: values for name, *values in map(str.split, tab.policy.split(";"))}
    assert "'self'" in directives["script-src"]
    assert not {"default-src", "connect-src", "require-trusted-types-for", "sandbox"} & set(directives)


def a_change_shows_with_no_wait():
    tab = open_board(20)
    for points in [21, 22]:
        set_yield(points)
        assert tab.hear() == "changed" and screen(tab) == [points]


def a_change_while_the_page_loads_isnt_missed():
    set_yield(30)
    tab = Tab("/", before_script=lambda: set_yield(31))
    assert screen(tab) == [30] and tab.hear() == "changed" and screen(tab) == [31]


def a_slow_reply_never_replaces_a_later_one():
    tab = open_board(40)
    tab.is_holding_replies = True
    for points in [41, 42, 43]:
        set_yield(points)
        tab.hear()
    seen = []
    while tab.held and len(seen) < 10:
        tab.deliver_newest_reply()
        seen += screen(tab)
    assert seen == sorted(seen) and seen[-1] == 43 and not tab.held, seen


def a_failed_read_hides_the_figures_until_one_works():
    tab = open_board(50)
    for status, page in [(502, "<main>Bad gateway</main>"), (200, "<p>Sign in to the wifi</p>")]:
        tab.proxy_error = (status, page)
        set_yield(51)
        assert tab.hear() == "changed" and screen(tab) == FIGURES_HIDDEN
        tab.proxy_error = None
        tab.wait(15_000)
        assert screen(tab) == [51]


def a_read_that_takes_ten_seconds_hides_the_figures():
    tab = open_board(60)
    tab.is_holding_replies = True
    set_yield(61)
    tab.hear()
    tab.wait(9_999)
    assert screen(tab) == [60]
    tab.wait(1)
    assert screen(tab) == FIGURES_HIDDEN

    # Its reply comes at last, after a later one.
    tab.is_holding_replies = False
    set_yield(62)
    tab.hear()
    tab.deliver_newest_reply()
    assert screen(tab) == [62]


def a_silent_stream_delays_a_change_by_at_most_15_seconds():
    tab = open_board(70)
    for points in [71, 72]:
        set_yield(points)
        tab.wait(15_000)
        assert screen(tab) == [points]
    assert tab.reads == 3


def a_board_hides_its_figures_while_the_server_is_down():
    tab = open_board(80)
    server.kill()
    for _ in range(2):
        tab.wait(2_000)
        assert tab.hear() == "error" and screen(tab) == FIGURES_HIDDEN
    server.start()
    tab.wait(2_000)
    assert tab.hear() == "changed" and screen(tab) == [80]
    set_yield(81)
    assert tab.hear() == "changed" and screen(tab) == [81]


def a_board_past_the_limit_on_streams_reads_every_two_seconds():
    others = [get("/events") for _ in range(100)]
    assert all(stream.status == 200 for stream in others)
    tab = Tab("/")
    for points in [90, 91]:
        set_yield(points)
        assert tab.hear() == "error" and screen(tab) == [points]
        tab.wait(2_000)


def a_board_stays_on_its_own_page():
    set_yield(100)
    tab = Tab("/?limit=1")
    tab.hear()
    call("POST", SLOTS, {"slots": [{"slot": 2, **outcome("B", 101)}]}, key, 201)
    assert tab.hear() == "changed" and screen(tab) == [101]


def a_board_of_rework_gains_and_loses_lots():
    def report(slot, **counts):
        call("POST", SLOTS, {"slots": [{"slot": slot, **outcome("C", 0), **counts}]}, key, 201)

    tab = Tab("/?show=rework")
    assert tab.hear() == "changed" and screen(tab) == []
    report(3, good=9_000, rework=1_000)
    assert tab.hear() == "changed" and screen(tab) == [9_000]
    report(4, loaded=600, good=600, rebake=True)
    assert tab.hear() == "changed" and screen(tab) == [9_600]
    report(5, loaded=400, good=400, rebake=True)
    assert tab.hear() == "changed" and screen(tab) == []


def a_board_follows_a_correction_of_several_slots():
    tab = Tab("/?show=rework")
    assert tab.hear() == "changed" and screen(tab) == []
    for rebake, shown in [(False, [9_090]), (True, [])]:
        call("POST", "/ovens/north/runs/r1/corrections", {"slots": [4, 5], "rebake": rebake}, server.admin)
        assert tab.hear() == "changed" and screen(tab) == shown


with running_server() as server:
    key = server.new_key("north")
    call("POST", SLOTS, {"slots": [{"slot": 1, **outcome("A", 0)}]}, key, 201)
    for case in [
        the_content_policy_lets_the_script_work,
        a_change_shows_with_no_wait,
        a_change_while_the_page_loads_isnt_missed,
        a_slow_reply_never_replaces_a_later_one,
        a_failed_read_hides_the_figures_until_one_works,
        a_read_that_takes_ten_seconds_hides_the_figures,
        a_silent_stream_delays_a_change_by_at_most_15_seconds,
        a_board_hides_its_figures_while_the_server_is_down,
        a_board_past_the_limit_on_streams_reads_every_two_seconds,
        a_board_stays_on_its_own_page,
        a_board_of_rework_gains_and_loses_lots,
        a_board_follows_a_correction_of_several_slots,
    ]:
        print(case.__name__)
        server.restart()  # This ends the streams of the case before.
        case()
