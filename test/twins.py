#!/usr/bin/env python3
"""An open case shows its hidden day only through its answers.

This plays cases that have the same people and different culprits, asking only what they answer
alike, and compares the whole document after every step. A page test can only ask for attributes by
name, so this drives the built site in Chromium itself.
"""
import itertools
import os
import signal
import sys

sys.dont_write_bytecode = True
from chromium import open_tab

TWINS = [("bakery", 480, 969), ("door", 343, 507)]
RIGHT_ARROW = "new KeyboardEvent('keydown', {key: 'ArrowRight', bubbles: true})"


def witness(person):
    return f".witness:nth-of-type({person + 1})"


def all_answers(tab, slug):
    tab.open_afresh(slug)
    answers = {}
    for pair in itertools.combinations(range(tab.count(".witness")), 2):
        for person in pair:
            tab.act(witness(person))
        answers[pair] = tab.text(".finding")
    return answers


def steps(tab, questions):
    """Each thing to do, as the arguments of Tab.act. Between them they show every open view."""
    people = range(tab.count(".witness"))
    ask, trace, hint = ".segmented > :first-child", ".segmented > :last-child", ".tools > .ghost"
    for dialog in ["nav > :first-child", "nav > :last-child"]:
        yield from [[dialog], ["dialog footer button"]]

    yield [hint]
    for pair in questions:
        yield from [[witness(person)] for person in pair]

    yield [hint]
    while "make a ring" in tab.text(".speech"):
        yield from [[".speech button"], [hint]]
    assert tab.count(".rings li") > 0, "The twins should share a ring."

    yield from [[trace], *[[witness(person)] for person in people], [ask]]
    for person in people:
        for event in ["pointerenter", "pointerleave"]:
            yield [witness(person), f"dispatchEvent(new PointerEvent('{event}'))"]
            assert tab.count(".has-spotlight") == (event == "pointerenter")

        lane = f".lane:nth-child({person + 1})"
        yield [f"{lane} button"]
        yield [f"{lane} .bar", "dispatchEvent(new PointerEvent('pointerenter'))"]
        yield [f"{lane} .bar", f"dispatchEvent({RIGHT_ARROW})"]

    yield [".accuse"]
    yield from [[f".people > :nth-child({person + 1})"] for person in people]
    yield ["dialog .primary"]


def documents(tab, queue, number, questions):
    """Each step, with the document that it leaves, less the case's number."""
    def document():
        html = tab.run("document.documentElement.outerHTML")
        return html.replace(f"case {number}", "case N").replace(f"{queue}-{number}", f"{queue}-N")

    tab.open_afresh(f"{queue}-{number}")
    yield "opening the case", document()
    for step in steps(tab, questions):
        tab.act(*step)
        yield step, document()


def compare(tab, queue, *numbers):
    answers, other_answers = (all_answers(tab, f"{queue}-{number}") for number in numbers)
    alike = [pair for pair in answers if answers[pair] == other_answers[pair]]
    one, other = (list(documents(tab, queue, number, alike)) for number in numbers)
    for (step, html), (_, other_html) in zip(one[:-1], other[:-1], strict=True):
        for tag, other_tag in itertools.zip_longest(html.split("<"), other_html.split("<")):
            if tag != other_tag:
                sys.exit(f"{queue} {numbers} differ after {step}:\n  <{tag}\n  <{other_tag}")

    assert one[-1] != other[-1], "The accusation should tell the twins apart."
    print(f"{queue} {numbers}: alike after each of {len(one) - 1} steps")


signal.signal(signal.SIGALRM, lambda *_: sys.exit("This took over ten minutes."))
signal.alarm(600)
with open_tab(os.environ["SITE"]) as tab:
    for twins in TWINS:
        compare(tab, *twins)
