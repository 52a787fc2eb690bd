#!/usr/bin/env -S python3 -B
"""On a phone, a second click, tap or Enter asks no second question and takes no hint.

The page tests' clock is simulated, so this makes the presses in real time, on the built site.
"""
import time

from chromium import open_tab, stop_after
from playing import HINT, OFFERED, missing_pairs, open_afresh, trace


def middle_of(tab, selector):
    tab.act(selector, "focus()")
    box = tab.box(selector)
    return {"x": box["x"] + box["width"] / 2, "y": box["y"] + box["height"] / 2}


def click(tab, spot, count, at):
    for kind in ["mousePressed", "mouseReleased"]:
        tab.call("Input.dispatchMouseEvent", type=kind, button="left", clickCount=count, timestamp=at, **spot)


def tap(tab, spot, _, at):
    tab.call("Input.dispatchTouchEvent", type="touchStart", touchPoints=[spot], timestamp=at)
    tab.call("Input.dispatchTouchEvent", type="touchEnd", touchPoints=[], timestamp=at)


def enter(tab, _spot, _count, at):
    key = {"key": "Enter", "windowsVirtualKeyCode": 13, "timestamp": at}
    tab.call("Input.dispatchKeyEvent", type="keyDown", text="\r", **key)
    tab.call("Input.dispatchKeyEvent", type="keyUp", **key)


def press_at(tab, press, selector, times):
    """Each press is stamped with the time that it's due, so a busy machine can't stretch a gap."""
    spot, start = middle_of(tab, selector), time.time()
    for count, due in enumerate(times, start=1):
        time.sleep(max(0, start + due - time.time()))
        press(tab, spot, count if due < 0.5 else 1, start + due)
        tab.next_frame()
    time.sleep(1)


stop_after(minutes=2)
with open_tab() as tab:
    tab.resize(390, 664)
    for press in [click, tap, enter]:
        open_afresh(tab, "bakery-1")
        trace(tab, "Cleo Gus Hana Kofi")
        press_at(tab, press, OFFERED, [0, 0.1])
        assert tab.text(".tally b") == "1", f"A double {press.__name__} should ask one question."
        press_at(tab, press, OFFERED, [0])
        assert tab.text(".tally b") == "2", f"A later {press.__name__} should ask the next."

    for press in [click, tap]:
        open_afresh(tab, "cold-bakery-1")
        tab.click(missing_pairs(tab)[0])
        press_at(tab, press, OFFERED, [0, 0.1, 0.9])
        assert tab.text(".tally b") == "2" and tab.count(".finding") == 1
        assert "forfeits the second star" in tab.text(".hint-price")
        press_at(tab, press, HINT, [0])
        assert "is forfeit" in tab.text(".hint-price"), "A press of its own should take the hint."
