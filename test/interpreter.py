#!/usr/bin/env python3
"""Checks that support/javascript.py runs code in the order that the language's standard gives."""
import sys

sys.dont_write_bytecode = True
from support.javascript import Engine, Thrown


def said_by(source):
    said = []

    def throw():
        raise Thrown()

    Engine().run_script(source, {"say": said.append, "throws": throw})
    return said


def is_refused(source):
    try:
        said_by(source)
    except (SyntaxError, AssertionError):
        return True
    return False


assert said_by('say(null || "a"); say(0 && throws()); say(!null); say(1 !== true);') == ["a", 0, True, True]
assert said_by("let x = 1; { let x = 2; } f(); function f() { say(x); x = 3; } say(x);") == [1, 3]
assert said_by("let go = true; while (go) { if (!go) say(0); else say(1); go = false; }") == [1]

# An async function runs at once up to its first await, and the rest waits for the script to end.
assert said_by("""
  async function f(a, b) { say(a); await null; say(b); }
  f(1, 4); f(2, 5); say(3);
""") == [1, 2, 3, 4, 5]

assert said_by("""
  async function bad() { await null; throws(); say("skipped"); }
  async function good() { return 1; }
  async function f() { say(await bad().catch(() => "caught")); say(await good().catch(() => 2)); }
  f();
""") == ["caught", 1]

for source in [
    "say(1 == 1);",
    "say(1 + 1);",
    "new say(1);",
    "function f() { await null; } f();",
    "async function f() { throws(); } f();",
]:
    assert is_refused(source), source
