#!/usr/bin/env python3
"""An open case shows its hidden day only through its answers.

This plays cases that have the same people and different culprits, asking only what they answer
alike, and compares the whole document after every step. A page test can only ask for attributes by
name, so this drives the built site in Chromium itself.
"""
import itertools
import os
import pathlib
import re
import shutil
import signal
import sys
import tempfile

sys.dont_write_bytecode = True
from chromium import open_tab

TWINS = [("bakery-480", "bakery-969"), ("door-343", "door-507")]

# No two cold cases share a file, so each of these is dealt from two seeds in turn. After the seeds
# come the pairs that the file lacks, and three of them that both days answer alike.
COLD_TWINS = [
    ("cold-bakery-18", (1185002, 2000017), "02 13 14 25 34 45", "02 14 25"),
    ("cold-door-1", (2019064, 2007540), "06 09 25 26 35 47 59 69", "25 47 69"),
]

HINT = ".tools > .ghost"
RIGHT_ARROW = "new KeyboardEvent('keydown', {key: 'ArrowRight', bubbles: true})"


def witness(person):
    return f".witness:nth-of-type({person + 1})"


def all_answers(tab, slug):
    tab.open_afresh(slug)
    answers = {}
    for pair in itertools.combinations(range(tab.count(".witness")), 2):
        for person in pair:
            tab.act(witness(person))
        answers[pair] = tab.text(".finding")
    return answers


def hints(tab):
    """Takes hints and pins their rings, until one says something else."""
    yield [HINT]
    while "make a ring" in tab.text(".speech"):
        yield from [[".speech button"], [HINT]]


def asking(tab, questions):
    yield [HINT]
    for pair in questions:
        yield from [[witness(person)] for person in pair]
    yield from hints(tab)


def asking_cold(tab, questions):
    """Pencils in each missing pair, and chooses every pair, before each question and after the last."""
    for turn, question in enumerate([*questions, None]):
        for place in range(1, tab.count(".missing-pairs button") + 1):
            yield [f".missing-pairs button:nth-of-type({place})"]
            yield [f".choices > :nth-child({(turn + place) % 3 + 1})"]
        assert tab.count(".guess") > 0
        yield from hints(tab)
        for pair in itertools.combinations(range(tab.count(".witness")), 2):
            yield from [[witness(person)] for person in pair]
        if question:
            yield from [*[[witness(person)] for person in question], [".speech button"]]
    assert tab.text(".tally b") == "0"


def steps(tab, questioning):
    """Each thing to do, as the arguments of Tab.act. Between them they show every open view."""
    people = range(tab.count(".witness"))
    ask, trace = ".segmented > :first-child", ".segmented > :last-child"
    for dialog in ["nav > :first-child", "nav > :last-child"]:
        yield from [[dialog], ["dialog footer button"]]

    yield from questioning
    assert tab.count(".rings li") > 0, "The twins should share a ring."

    yield from [[trace], *[[witness(person)] for person in people], [ask]]
    for person in people:
        for event in ["pointerenter", "pointerleave"]:
            yield [witness(person), f"dispatchEvent(new PointerEvent('{event}'))"]
            assert tab.count(".has-spotlight") == (event == "pointerenter")

        lane = f".lane:nth-child({person + 1})"
        yield [f"{lane} button"]
        yield [f"{lane} .bar", "dispatchEvent(new PointerEvent('pointerenter'))"]
        yield [f"{lane} .bar", f"dispatchEvent({RIGHT_ARROW})"]

    yield [".accuse"]
    yield from [[f".people > :nth-child({person + 1})"] for person in people]
    yield ["dialog .primary"]


def documents(tab, slug, questioning):
    """Each step, with the document that it leaves, less the case's number."""
    def document():
        html = tab.run("document.documentElement.outerHTML")
        return html.replace(f"case {slug.split('-')[-1]}", "case N").replace(slug, "N")

    tab.open_afresh(slug)
    yield "opening the case", document()
    for step in steps(tab, questioning):
        tab.act(*step)
        yield step, document()


def compare(name, one, other):
    for (step, html), (_, other_html) in zip(one[:-1], other[:-1], strict=True):
        for tag, other_tag in itertools.zip_longest(html.split("<"), other_html.split("<")):
            if tag != other_tag:
                sys.exit(f"{name} differ after {step}:\n  <{tag}\n  <{other_tag}")

    assert one[-1] != other[-1], "The accusation should tell the twins apart."
    print(f"{name}: alike after each of {len(one) - 1} steps")


def play_ordinary(slugs):
    with open_tab(os.environ["SITE"]) as tab:
        answers, other_answers = (all_answers(tab, slug) for slug in slugs)
        alike = [pair for pair in answers if answers[pair] == other_answers[pair]]
        return [list(documents(tab, slug, asking(tab, alike))) for slug in slugs]


def play_cold(slug, seed, gaps, questions):
    """Plays a copy of the site, in which this case's line of cold_files.txt has been replaced."""
    with tempfile.TemporaryDirectory() as site:
        shutil.copytree(os.environ["SITE"], site, dirs_exist_ok=True)
        [script] = pathlib.Path(site).glob("assets/*.js")
        code, count = re.subn(f"{slug} [0-9 ]+", f"{slug} {seed} {gaps}", script.read_text("utf-8"))
        assert count == 1, "The site should have one line for the case."
        script.write_text(code, "utf-8")
        with open_tab(site) as tab:
            pairs = [tuple(map(int, digits)) for digits in questions.split()]
            return list(documents(tab, slug, asking_cold(tab, pairs)))


signal.signal(signal.SIGALRM, lambda *_: sys.exit("This took over ten minutes."))
signal.alarm(600)
for slugs in TWINS:
    compare(" and ".join(slugs), *play_ordinary(slugs))
for slug, seeds, gaps, questions in COLD_TWINS:
    compare(f"{slug}'s twins", *(play_cold(slug, seed, gaps, questions) for seed in seeds))
