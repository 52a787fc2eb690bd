#!/usr/bin/env -S python3 -B
"""In a browser that refuses to copy, Copy link shows the whole link instead.

A page test's clipboard always works, so this drives Chromium.
"""
from chromium import open_tab, stop_after
from playing import accuse, open_afresh

COPY_LINK, NOTICE = ".verdict footer > button:not(.ghost)", "[data-kind=warning]"

stop_after(minutes=2)
with open_tab() as tab:
    open_afresh(tab, "bakery-1")
    tab.run("navigator.clipboard.writeText = () => Promise.reject(new DOMException('', 'NotAllowedError'))")
    accuse(tab, "Ivo")
    tab.click(COPY_LINK)
    while not tab.count(NOTICE):
        tab.next_frame()
    words = f"This browser wouldn't copy it. The link is {tab.origin}/?case=bakery-1"
    assert tab.text(NOTICE).removesuffix("×").strip() == words, tab.text(NOTICE)
