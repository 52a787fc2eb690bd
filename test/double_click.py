#!/usr/bin/env python3
"""On a phone, a double click on a cold case's Ask button doesn't take the hint that slides under it.

A page test can't wait for the page to be redrawn between the two clicks, so this drives Chromium.
"""
import os
import signal
import sys
import time

sys.dont_write_bytecode = True
from chromium import open_tab

ASK, HINT = ".speech button", ".tools > .ghost"


def box(tab, selector):
    return tab.run(f"document.querySelector('{selector}').getBoundingClientRect().toJSON()")


def click(tab, x, y, count):
    for kind in ["mousePressed", "mouseReleased"]:
        tab.call("Input.dispatchMouseEvent", type=kind, x=x, y=y, button="left", clickCount=count)
    tab.next_frame()


signal.signal(signal.SIGALRM, lambda *_: sys.exit("This took over two minutes."))
signal.alarm(120)
with open_tab(os.environ["SITE"]) as tab:
    screen = {"width": 390, "height": 1200, "deviceScaleFactor": 1, "mobile": False}
    tab.call("Emulation.setDeviceMetricsOverride", **screen)
    tab.open_afresh("cold-bakery-1")
    tab.act(".missing-pairs button")
    ask = box(tab, ASK)
    click(tab, ask["x"] + ask["width"] / 2, ask["y"] + ask["height"] / 2, 1)

    # Just where the hint ends up depends on the fonts, so the second click goes to find it.
    hint = box(tab, HINT)
    middle = hint["x"] + hint["width"] / 2, hint["y"] + hint["height"] / 2
    click(tab, *middle, 2)
    assert tab.text(".tally b") == "2" and tab.count(".finding") == 1
    assert "forfeits the second star" in tab.text(".hint-price")

    time.sleep(1)
    click(tab, *middle, 1)
    assert "is forfeit" in tab.text(".hint-price"), "A click of its own should take the hint."
