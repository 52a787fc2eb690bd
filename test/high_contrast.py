#!/usr/bin/env -S python3 -B
"""In forced colors, light and dark, all that a player needs can be seen.

A thing can be seen if hiding it changes enough of the screen's pixels by a contrast of 3 to 1, which
is what WCAG asks of graphics. A page test can't force colors, so this drives Chromium.
"""
import json
import sys

from chromium import open_tab, stop_after
from playing import (
    ACCUSE, CASES, CLOSE_DIALOG, CONFIRM_ACCUSATION, HOW_TO_PLAY, PENCIL_MET, PENCIL_NEVER_MET,
    accuse, bar, choose, missing_pairs, open_afresh, scissors, suspect, trace,
)

# Counts the pixels that differ between two screenshots, and those that differ by 3 to 1.
COMPARE = """async (...pictures) => {
  const [one, other] = await Promise.all(pictures.map(async picture => {
    const bytes = Uint8Array.from(atob(picture), letter => letter.charCodeAt(0))
    const bitmap = await createImageBitmap(new Blob([bytes]))
    const pen = new OffscreenCanvas(bitmap.width, bitmap.height).getContext('2d')
    pen.drawImage(bitmap, 0, 0)
    return pen.getImageData(0, 0, bitmap.width, bitmap.height).data
  }))
  const linear = value => value <= 10 ? value / 3294.6 : ((value / 255 + 0.055) / 1.055) ** 2.4
  const light = (pixels, at) => [0.2126, 0.7152, 0.0722]
    .reduce((sum, weight, channel) => sum + weight * linear(pixels[at + channel]), 0.05)
  const ratios = []
  for (let at = 0; at < one.length; at += 4) ratios.push(light(one, at) / light(other, at))
  return [ratios.filter(r => r != 1).length, ratios.filter(r => r >= 3 || r <= 1 / 3).length]
}"""

# Labels with its kind whatever has words of its own or nothing inside it, and each icon, bar, track
# and button. Pictures keep their own colors, and are left out, as is the backing behind a line.
FIND_KINDS = """{
  const left_out = '.portrait, .street, .masthead > svg, .casebook header > svg, .glyph *,'
    + '.casing, .smudge, .pencil-tag rect, .sr-only, .toasts'
  const kinds = new Set()
  for (const it of document.querySelectorAll('[data-sample]')) delete it.dataset.sample
  for (const it of (document.querySelector('dialog') ?? document.body).querySelectorAll('*')) {
    const has_words = [...it.childNodes].some(node => node.nodeType == 3 && node.data.trim())
    const counts = has_words || !it.children.length || it.matches('.glyph, .bar, .track, button')
    const {width, height} = it.getBoundingClientRect()
    if (!counts || it.closest(left_out) || width + height == 0) continue
    const [style, outer] = [it, it.parentNode].map(element => getComputedStyle(element))
    let name = [it.localName, ...it.classList].join('.')
    if (it.ariaPressed == 'true') name += ', chosen'
    if (has_words && style.forcedColorAdjust == 'none') name += ', with words in its own colors'
    const look = [style.color, style.backgroundColor, style.stroke, style.opacity * outer.opacity]
    kinds.add(it.dataset.sample = `${name} (${look.join(' ')})`)
  }
  [...kinds]
}"""

# Two rings that share only Ivo, in bakery-1, and some answers that prove the same by tangles.
RINGS = """Ivo-Lola Edie-Ivo Edie-Lola Cleo-Ivo Cleo-Lola Cleo-Edie
    Ivo-Kofi Hana-Ivo Hana-Kofi Gus-Ivo Gus-Kofi Gus-Hana"""
TANGLES = """Cleo-Gus Cleo-Hana Cleo-Ivo Edie-Gus Edie-Hana Edie-Lola Gus-Ivo Hana-Kofi
    Ivo-Kofi Ivo-Lola Kofi-Lola Cleo-Lola Edie-Ivo Gus-Kofi Hana-Ivo"""

faults = []


def force_colors(tab, scheme):
    media = {"forced-colors": "active", "prefers-color-scheme": scheme, "prefers-reduced-motion": "reduce"}
    tab.call("Emulation.setEmulatedMedia", features=[{"name": n, "value": v} for n, v in media.items()])


def add_style(tab, rules):
    tab.run("document.adoptedStyleSheets = [new CSSStyleSheet()]")
    tab.run(f"document.adoptedStyleSheets[0].replaceSync({json.dumps(rules)})")


def pixels_changed(tab, selector, change):
    """How many pixels round the first match a change affects, and how many of them plainly."""
    tab.run(f"document.querySelector({json.dumps(selector)}).scrollIntoView({{block: 'nearest'}})")
    box, (left, top) = tab.box(selector), tab.run("[scrollX, scrollY]")
    clip = {"x": left + box["x"] - 8, "y": top + box["y"] - 8, "scale": 1}
    clip |= {"width": box["width"] + 16, "height": box["height"] + 16}
    before = tab.call("Page.captureScreenshot", clip=clip, optimizeForSpeed=True)["data"]
    change()
    after = tab.call("Page.captureScreenshot", clip=clip, optimizeForSpeed=True)["data"]
    return tab.run(f"({COMPARE})('{before}', '{after}')")


def pixels_of(tab, selector, part="", hiding="visibility: hidden"):
    rule = f"{selector}{part} {{ {hiding} !important }}"
    counts = pixels_changed(tab, selector, lambda: add_style(tab, rule))
    add_style(tab, "")
    return counts


def check_bars(tab, where, lanes):
    """Each lane has this many bars, and at least half of each bar stands out."""
    for lane, count in enumerate(lanes, start=1):
        bars = f".lane:nth-child({lane}) .bar"
        assert tab.count(bars) == count
        for place in range(1, count + 1):
            piece = f"{bars}:nth-child({place} of .bar)"
            box = tab.box(piece)
            if pixels_of(tab, piece)[1] < box["width"] * box["height"] / 2:
                faults.append(f"{where}: bar {place} of lane {lane} can't be seen")


def check_bars_and_key(tab, where):
    open_afresh(tab, "cold-bakery-1")
    check_bars(tab, f"{where}, the sketch", [1] * 7)
    tab.click(scissors("Kofi"))
    check_bars(tab, f"{where}, the cut sketch", [1, 1, 1, 1, 1, 2, 1])

    for sample in [".legend > .dashed", ".legend > :not(.dashed)"]:
        if pixels_of(tab, sample, "::before")[1] < 12:
            faults.append(f"{where}: the key's sample of '{tab.text(sample)}' can't be seen")
    rule = ".web { visibility: hidden } .web > * { visibility: visible }"
    if pixels_changed(tab, ".web", lambda: add_style(tab, rule))[0] > 0:
        faults.append(f"{where}: there are stripes by the web")
    add_style(tab, "")

    accuse(tab, "Kofi")
    check_bars(tab, f"{where}, the real day", [1, 1, 1, 1, 1, 2, 1])


def screens(tab):
    """Shows each kind of screen in turn, and gives its name."""
    open_afresh(tab, "cold-bakery-1")
    yield "a new cold case"
    trace(tab, "Cleo Gus Ivo Kofi")
    tab.click(scissors("Kofi"))
    yield "a pinned ring and a cut"
    first, second, *_ = missing_pairs(tab)
    tab.click(first, PENCIL_NEVER_MET, second, PENCIL_MET)
    yield "pencil marks"
    trace(tab, "Cleo Gus Hana")
    tab.act(bar("Finn"), "dispatchEvent(new PointerEvent('pointerenter'))")
    yield "a trail, and a bar in hand"
    tab.click(ACCUSE, suspect("Finn"))
    yield "the lineup"
    tab.click(CONFIRM_ACCUSATION)
    yield "a wrong accusation"

    open_afresh(tab, "bakery-1")
    choose(tab, RINGS)
    yield "an answer"
    trace(tab, "Ivo Lola Edie Cleo")
    trace(tab, "Ivo Kofi Hana Gus")
    yield "a proof"
    open_afresh(tab, "bakery-1")
    choose(tab, TANGLES)
    accuse(tab, "Ivo")
    yield "tangles and stars"
    tab.click(CASES)
    yield "the list of cases"
    tab.click(CLOSE_DIALOG, HOW_TO_PLAY)
    yield "How to play"


def is_plain(changed, plainly):
    """A thin line's edges are blurred, so only a fifth of what changes has to stand out."""
    return plainly >= max(6, changed / 5)


def check_everything(tab, scheme):
    """Whatever is drawn stands out, and so does the difference that choosing a button makes."""
    seen = set()
    for screen in screens(tab):
        for kind in sorted(set(tab.run(FIND_KINDS)) - seen):
            seen.add(kind)
            thing, where = f'[data-sample="{kind}"]', f"{scheme}, {screen}: {kind}"
            if kind.startswith("div.track"):
                if not is_plain(*pixels_of(tab, thing, hiding="background-image: none")):
                    faults.append(f"{where} has no hour lines")
            # A plain button is mostly a face, and the words and marks on it are kinds of their own.
            elif not kind.startswith("button.plain") and not is_plain(*pixels_of(tab, thing)):
                faults.append(f"{where} can't be seen")
            if "own colors" in kind and not is_plain(*pixels_of(tab, thing, hiding="color: transparent")):
                faults.append(f"{where} can't be read")
            if "chosen" in kind:
                if not is_plain(*pixels_changed(tab, thing, lambda: set_pressed(tab, thing, "false"))):
                    faults.append(f"{where} doesn't look chosen")
                set_pressed(tab, thing, "true")
    print(f"{scheme}: looked at {len(seen)} kinds of thing")


def set_pressed(tab, selector, state):
    tab.act(selector, f"ariaPressed = '{state}'")


stop_after(minutes=10)
with open_tab() as tab:
    for scheme in ["light", "dark"]:
        force_colors(tab, scheme)
        for width in [1280, 390]:
            tab.resize(width, 1000)
            check_bars_and_key(tab, f"{scheme} at {width} px")
        tab.resize(1280, 1000)
        check_everything(tab, scheme)

sys.exit("\n".join(faults) or None)
