#!/usr/bin/env -S python3 -B
"""An open case shows its hidden day only through its answers.

This plays cases that have the same people and different culprits, asking only what they answer
alike, and compares the whole document after every step. A page test can only ask for attributes by
name, so this drives the built site in Chromium itself.
"""
import itertools
import pathlib
import re
import shutil
import sys
import tempfile

from chromium import SITE, open_tab, stop_after
from playing import (
    ACCUSE, ASK_TOOL, CASES, CLOSE_DIALOG, CONFIRM_ACCUSATION, HINT, HOW_TO_PLAY, OFFERED,
    PENCIL_MET, PENCIL_NEVER_MET, RUB_OUT, TRACE_TOOL,
    bar, choose, missing_pairs, names_in, open_afresh, scissors, suspect, witness,
)

TWINS = [("bakery-480", "bakery-969"), ("door-343", "door-507")]

# No two cold cases share a file, so each of these is dealt from two seeds in turn. After the seeds
# come the pairs that the file lacks, and three of them that both days answer alike.
COLD_TWINS = [
    ("cold-bakery-18", (1185002, 2000017), "02 13 14 25 34 45", "02 14 25"),
    ("cold-door-1", (2019064, 2007540), "06 09 25 26 35 47 59 69", "25 47 69"),
]

RIGHT_ARROW = "new KeyboardEvent('keydown', {key: 'ArrowRight', bubbles: true})"


def all_pairs(tab):
    return itertools.combinations(names_in(tab), 2)


def all_answers(tab, slug):
    open_afresh(tab, slug)
    answers = {}
    for pair in all_pairs(tab):
        choose(tab, " ".join(pair))
        answers[pair] = tab.text(".finding")
    return answers


def choosing(names):
    return [[witness(name)] for name in names]


def hints(tab):
    """Takes hints and pins their rings, until one says something else."""
    yield [HINT]
    while "make a ring" in tab.text(".speech"):
        yield from [[OFFERED], [HINT]]


def asking(tab, questions):
    yield [HINT]
    for pair in questions:
        yield from choosing(pair)
    yield from hints(tab)


def asking_cold(tab, questions):
    """Pencils in each missing pair, and chooses every pair, before each question and after the last."""
    names = names_in(tab)
    for turn, question in enumerate([*questions, None]):
        for place, pair in enumerate(missing_pairs(tab), start=1):
            yield [pair]
            yield [[PENCIL_MET, PENCIL_NEVER_MET, RUB_OUT][(turn + place) % 3]]
        assert tab.count(".guess") > 0
        yield from hints(tab)
        for pair in all_pairs(tab):
            yield from choosing(pair)
        if question:
            yield from [*choosing(names[person] for person in question), [OFFERED]]
    assert tab.text(".tally b") == "0"


def steps(tab, questioning):
    """Each thing to do, as the arguments of Tab.act. Between them they show every open view."""
    names = names_in(tab)
    for dialog in [CASES, HOW_TO_PLAY]:
        yield from [[dialog], [CLOSE_DIALOG]]

    yield from questioning
    assert tab.count(".rings li") > 0, "The twins should share a ring."

    yield from [[TRACE_TOOL], *choosing(names), [ASK_TOOL]]
    for name in names:
        for event in ["pointerenter", "pointerleave"]:
            yield [witness(name), f"dispatchEvent(new PointerEvent('{event}'))"]
            assert tab.count(".has-spotlight") == (event == "pointerenter")

        yield [scissors(name)]
        yield [bar(name), "dispatchEvent(new PointerEvent('pointerenter'))"]
        yield [bar(name), f"dispatchEvent({RIGHT_ARROW})"]

    yield [ACCUSE]
    yield from [[suspect(name)] for name in names]
    yield [CONFIRM_ACCUSATION]


def documents(tab, slug, questioning):
    """Each step, with the document that it leaves, less the case's number."""
    def document():
        html = tab.run("document.documentElement.outerHTML")
        return html.replace(f"case {slug.split('-')[-1]}", "case N").replace(slug, "N")

    open_afresh(tab, slug)
    yield "opening the case", document()
    for step in steps(tab, questioning):
        tab.act(*step)
        yield step, document()


def compare(name, one, other):
    for (step, html), (_, other_html) in zip(one[:-1], other[:-1], strict=True):
        for tag, other_tag in itertools.zip_longest(html.split("<"), other_html.split("<")):
            if tag != other_tag:
                sys.exit(f"{name} differ after {step}:\n  <{tag}\n  <{other_tag}")

    assert one[-1] != other[-1], "The accusation should tell the twins apart."
    print(f"{name}: alike after each of {len(one) - 1} steps")


def play_ordinary(slugs):
    with open_tab() as tab:
        answers, other_answers = (all_answers(tab, slug) for slug in slugs)
        alike = [pair for pair in answers if answers[pair] == other_answers[pair]]
        return [list(documents(tab, slug, asking(tab, alike))) for slug in slugs]


def play_cold(slug, seed, gaps, questions):
    """Plays a copy of the site, in which this case's line of cold_files.txt has been replaced."""
    with tempfile.TemporaryDirectory() as site:
        shutil.copytree(SITE, site, dirs_exist_ok=True)
        [script] = pathlib.Path(site).glob("assets/*.js")
        code, count = re.subn(f"{slug} [0-9 ]+", f"{slug} {seed} {gaps}", script.read_text("utf-8"))
        assert count == 1, "The site should have one line for the case."
        script.write_text(code, "utf-8")
        with open_tab(site) as tab:
            pairs = [tuple(map(int, digits)) for digits in questions.split()]
            return list(documents(tab, slug, asking_cold(tab, pairs)))


stop_after(minutes=10)
for slugs in TWINS:
    compare(" and ".join(slugs), *play_ordinary(slugs))
for slug, seeds, gaps, questions in COLD_TWINS:
    compare(f"{slug}'s twins", *(play_cold(slug, seed, gaps, questions) for seed in seeds))
