#!/usr/bin/env -S python3 -B
"""Every cold case opens within a second, and in the largest a guess, hint or verdict is as quick.

This counts the processor time of the page's own thread, so that a busy machine doesn't fail it.
"""
import sys

from chromium import open_tab, stop_after
from playing import HINT, OFFERED, PENCIL_MET, accuse, missing_pairs, names_in, open_afresh, open_case

SLUGS = [f"cold-{queue}-{n}" for queue in ["bakery", "theater", "door"] for n in range(1, 41)]


def seconds_since_loading(tab):
    metrics = tab.call("Performance.getMetrics")["metrics"]
    return next(metric["value"] for metric in metrics if metric["name"] == "TaskDuration")


def timings(tab, slug):
    open_afresh(tab, slug)
    yield "opening", seconds_since_loading(tab)
    if "door" not in slug:
        return

    for pair in missing_pairs(tab):
        tab.click(pair)
        before = seconds_since_loading(tab)
        tab.click(PENCIL_MET)
        yield "a guess", seconds_since_loading(tab) - before
    assert tab.count(".guess") == 8
    open_case(tab, slug, ".guess")
    yield "opening it penciled", seconds_since_loading(tab)

    while True:
        before = seconds_since_loading(tab)
        tab.click(HINT)
        if "make a ring" not in tab.text(".speech"):
            break
        tab.click(OFFERED)
    assert tab.text(".speech b") == "This is a sure question."
    yield "the hint", seconds_since_loading(tab) - before

    accuse(tab, names_in(tab)[0])
    open_case(tab, slug, ".sure-way li")
    yield "opening it closed", seconds_since_loading(tab)


stop_after(minutes=10)
slowest = {}
with open_tab() as tab:
    tab.call("Performance.enable", timeDomain="threadTicks")
    for slug in SLUGS:
        for step, seconds in timings(tab, slug):
            slowest[step] = max(slowest.get(step, (0, "")), (seconds, slug))

for step, (seconds, slug) in slowest.items():
    print(f"{step}: at most {seconds:.3f} s, in {slug}")
sys.exit(any(seconds >= 1 for seconds, _ in slowest.values()))
