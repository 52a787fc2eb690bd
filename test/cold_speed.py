#!/usr/bin/env python3
"""Every cold case opens within a second, and in the largest a guess, hint or verdict is as quick.

This counts the processor time of the page's own thread, so that a busy machine doesn't fail it.
"""
import os
import signal
import sys

sys.dont_write_bytecode = True
from chromium import open_tab

SLUGS = [f"cold-{queue}-{n}" for queue in ["bakery", "theater", "door"] for n in range(1, 41)]
HINT = ".tools > .ghost"


def seconds_since_loading(tab):
    metrics = tab.call("Performance.getMetrics")["metrics"]
    return next(metric["value"] for metric in metrics if metric["name"] == "TaskDuration")


def timings(tab, slug):
    tab.open_afresh(slug)
    yield "opening", seconds_since_loading(tab)
    if "door" not in slug:
        return

    for place in range(1, 9):
        tab.act(f".missing-pairs button:nth-of-type({place})")
        before = seconds_since_loading(tab)
        tab.act(".choices button")
        yield "a guess", seconds_since_loading(tab) - before
    tab.open(slug, ".guess")
    yield "opening it penciled", seconds_since_loading(tab)

    while True:
        before = seconds_since_loading(tab)
        tab.act(HINT)
        if "make a ring" not in tab.text(".speech"):
            break
        tab.act(".speech button")
    assert tab.text(".speech b") == "This is a sure question."
    yield "the hint", seconds_since_loading(tab) - before

    for selector in [".accuse", ".people > :first-child", "dialog .primary"]:
        tab.act(selector)
    tab.open(slug, ".sure-way li")
    yield "opening it closed", seconds_since_loading(tab)


signal.signal(signal.SIGALRM, lambda *_: sys.exit("This took over ten minutes."))
signal.alarm(600)
slowest = {}
with open_tab(os.environ["SITE"]) as tab:
    tab.call("Performance.enable", timeDomain="threadTicks")
    for slug in SLUGS:
        for step, seconds in timings(tab, slug):
            slowest[step] = max(slowest.get(step, (0, "")), (seconds, slug))

for step, (seconds, slug) in slowest.items():
    print(f"{step}: at most {seconds:.3f} s, in {slug}")
sys.exit(any(seconds >= 1 for seconds, _ in slowest.values()))
