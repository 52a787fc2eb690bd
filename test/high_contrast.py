#!/usr/bin/env python3
"""In forced colors, light and dark, all that a player needs can be seen.

A thing can be seen if hiding it changes enough of the screen's pixels by a contrast of 3 to 1, which
is what WCAG asks of graphics. A page test can't force colors, so this drives Chromium.
"""
import json
import os
import signal
import sys

sys.dont_write_bytecode = True
from chromium import open_tab

# Counts the pixels that differ between two screenshots, and those that differ by 3 to 1.
COMPARE = """async (...pictures) => {
  const [one, other] = await Promise.all(pictures.map(async picture => {
    const bytes = Uint8Array.from(atob(picture), letter => letter.charCodeAt(0))
    const bitmap = await createImageBitmap(new Blob([bytes]))
    const pen = new OffscreenCanvas(bitmap.width, bitmap.height).getContext('2d')
    pen.drawImage(bitmap, 0, 0)
    return pen.getImageData(0, 0, bitmap.width, bitmap.height).data
  }))
  const linear = value => value <= 10 ? value / 3294.6 : ((value / 255 + 0.055) / 1.055) ** 2.4
  const light = (pixels, at) => [0.2126, 0.7152, 0.0722]
    .reduce((sum, weight, channel) => sum + weight * linear(pixels[at + channel]), 0.05)
  const ratios = []
  for (let at = 0; at < one.length; at += 4) ratios.push(light(one, at) / light(other, at))
  return [ratios.filter(r => r != 1).length, ratios.filter(r => r >= 3 || r <= 1 / 3).length]
}"""

faults = []


def force_colors(tab, scheme):
    media = {"forced-colors": "active", "prefers-color-scheme": scheme, "prefers-reduced-motion": "reduce"}
    tab.call("Emulation.setEmulatedMedia", features=[{"name": n, "value": v} for n, v in media.items()])


def add_style(tab, rules):
    tab.run("document.adoptedStyleSheets = [new CSSStyleSheet()]")
    tab.run(f"document.adoptedStyleSheets[0].replaceSync({json.dumps(rules)})")


def pixels_changed(tab, selector, change):
    """How many pixels round an element a change affects, and how many of them plainly."""
    tab.run(f"document.querySelector({json.dumps(selector)}).scrollIntoView({{block: 'nearest'}})")
    box, (left, top) = tab.box(selector), tab.run("[scrollX, scrollY]")
    clip = {"x": left + box["x"] - 8, "y": top + box["y"] - 8, "scale": 1}
    clip |= {"width": box["width"] + 16, "height": box["height"] + 16}
    before = tab.call("Page.captureScreenshot", clip=clip, optimizeForSpeed=True)["data"]
    change()
    after = tab.call("Page.captureScreenshot", clip=clip, optimizeForSpeed=True)["data"]
    return tab.run(f"({COMPARE})('{before}', '{after}')")


def pixels_of(tab, selector, part=""):
    rule = f"{selector}{part} {{ visibility: hidden !important }}"
    counts = pixels_changed(tab, selector, lambda: add_style(tab, rule))
    add_style(tab, "")
    return counts


def check_bars(tab, where, lanes):
    """Each lane has this many bars, and at least half of each bar stands out."""
    for lane, count in enumerate(lanes, start=1):
        bars = f".lane:nth-child({lane}) .bar"
        assert tab.count(bars) == count
        for place in range(1, count + 1):
            bar = f"{bars}:nth-child({place} of .bar)"
            box = tab.box(bar)
            if pixels_of(tab, bar)[1] < box["width"] * box["height"] / 2:
                faults.append(f"{where}: bar {place} of lane {lane} can't be seen")


def check_bars_and_key(tab, where):
    tab.open_afresh("cold-bakery-1")
    check_bars(tab, f"{where}, the sketch", [1] * 7)
    tab.act(".lane:nth-child(6) button")
    check_bars(tab, f"{where}, the cut sketch", [1, 1, 1, 1, 1, 2, 1])

    for sample in [".legend > .dashed", ".legend > :not(.dashed)"]:
        if pixels_of(tab, sample, "::before")[1] < 12:
            faults.append(f"{where}: the key's sample of '{tab.text(sample)}' can't be seen")
    rule = ".web { visibility: hidden } .web > * { visibility: visible }"
    if pixels_changed(tab, ".web", lambda: add_style(tab, rule))[0] > 0:
        faults.append(f"{where}: there are stripes by the web")
    add_style(tab, "")

    for selector in [".accuse", ".people > :nth-child(6)", "dialog .primary"]:
        tab.act(selector)
    check_bars(tab, f"{where}, the real day", [1, 1, 1, 1, 1, 2, 1])


signal.signal(signal.SIGALRM, lambda *_: sys.exit("This took over ten minutes."))
signal.alarm(600)
with open_tab(os.environ["SITE"]) as tab:
    for scheme in ["light", "dark"]:
        force_colors(tab, scheme)
        for width in [1280, 390]:
            tab.resize(width, 1000)
            check_bars_and_key(tab, f"{scheme} at {width} px")

sys.exit("\n".join(faults) or None)
