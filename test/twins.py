#!/usr/bin/env python3
"""An open case shows its hidden day only through its answers.

This plays cases that have the same people and different culprits, asking only what they answer
alike, and compares the whole document after every step. A page test can only ask for attributes by
name, so this drives the built site in Chromium itself.
"""
import contextlib
import functools
import http.server
import itertools
import json
import os
import shutil
import signal
import subprocess
import sys
import tempfile
import threading

TWINS = [("bakery", 480, 969), ("door", 343, 507)]
RIGHT_ARROW = "new KeyboardEvent('keydown', {key: 'ArrowRight', bubbles: true})"


class QuietHandler(http.server.SimpleHTTPRequestHandler):
    def log_message(self, *_):
        pass


class Tab:
    """A tab of Chromium, driven by the DevTools protocol, whose messages each end in a zero."""

    def __init__(self, chromium, origin):
        self.chromium, self.origin = chromium, origin
        self.ids, self.unread, self.session = itertools.count(1), b"", {}
        target = self.call("Target.createTarget", url="about:blank")
        self.session = self.call("Target.attachToTarget", flatten=True, **target)
        self.call("Page.enable")

    def receive(self, field, value):
        while True:
            while b"\0" not in self.unread:
                self.unread += self.chromium.stdout.read1() or sys.exit("Chromium has stopped.")
            text, self.unread = self.unread.split(b"\0", 1)
            message = json.loads(text)
            if message.get(field) == value:
                return message

    def call(self, method, **params):
        request = {"id": next(self.ids), "method": method, "params": params, **self.session}
        self.chromium.stdin.write(json.dumps(request).encode() + b"\0")
        self.chromium.stdin.flush()
        reply = self.receive("id", request["id"])
        assert "result" in reply and "exceptionDetails" not in reply["result"], (request, reply)
        return reply["result"]

    def run(self, code):
        reply = self.call("Runtime.evaluate", expression=code, awaitPromise=True, returnByValue=True)
        return reply["result"].get("value")

    def open_afresh(self, slug):
        self.call("Storage.clearDataForOrigin", origin=self.origin, storageTypes="local_storage")
        self.call("Page.navigate", url=f"{self.origin}/?case={slug}")
        self.receive("method", "Page.loadEventFired")
        while not self.count(".witness"):
            self.next_frame()
        assert self.text(".tally b") == "0"

    def next_frame(self):
        self.run("new Promise(done => requestAnimationFrame(() => setTimeout(done)))")

    def act(self, selector, action="click()"):
        self.run(f"document.querySelector({json.dumps(selector)}).{action}")
        self.next_frame()

    def count(self, selector):
        return self.run(f"document.querySelectorAll({json.dumps(selector)}).length")

    def text(self, selector):
        return self.run(f"document.querySelector({json.dumps(selector)}).textContent")


@contextlib.contextmanager
def open_tab(site):
    handler = functools.partial(QuietHandler, directory=site)
    server = http.server.ThreadingHTTPServer(("127.0.0.1", 0), handler)
    threading.Thread(target=server.serve_forever, daemon=True).start()
    names = [os.getenv("CHROME", ""), os.getenv("CHROME_PATH", ""), "chromium", "google-chrome"]
    program = next(filter(shutil.which, names), None) or sys.exit("This needs Chromium.")
    with tempfile.TemporaryDirectory(ignore_cleanup_errors=True) as profile:
        flags = ["--headless", "--remote-debugging-pipe", f"--user-data-dir={profile}"]
        if os.geteuid() == 0:
            flags.append("--no-sandbox")  # Chromium has none for root.

        # Chromium reads requests from descriptor 3, and replies on 4.
        command = ["sh", "-c", 'exec "$0" "$@" 3<&0 4>&1 >/dev/null 2>&1', program, *flags]
        with subprocess.Popen(command, stdin=subprocess.PIPE, stdout=subprocess.PIPE) as chromium:
            try:
                yield Tab(chromium, f"http://127.0.0.1:{server.server_port}")
            finally:
                chromium.terminate()


def witness(person):
    return f".witness:nth-of-type({person + 1})"


def all_answers(tab, slug):
    tab.open_afresh(slug)
    answers = {}
    for pair in itertools.combinations(range(tab.count(".witness")), 2):
        for person in pair:
            tab.act(witness(person))
        answers[pair] = tab.text(".finding")
    return answers


def steps(tab, questions):
    """Each thing to do, as the arguments of Tab.act. Between them they show every open view."""
    people = range(tab.count(".witness"))
    ask, trace, hint = ".segmented > :first-child", ".segmented > :last-child", ".tools > .ghost"
    for dialog in ["nav > :first-child", "nav > :last-child"]:
        yield from [[dialog], ["dialog footer button"]]

    yield [hint]
    for pair in questions:
        yield from [[witness(person)] for person in pair]

    yield [hint]
    while "make a ring" in tab.text(".speech"):
        yield from [[".speech button"], [hint]]
    assert tab.count(".rings li") > 0, "The twins should share a ring."

    yield from [[trace], *[[witness(person)] for person in people], [ask]]
    for person in people:
        for event in ["pointerenter", "pointerleave"]:
            yield [witness(person), f"dispatchEvent(new PointerEvent('{event}'))"]
            assert tab.count(".has-spotlight") == (event == "pointerenter")

        lane = f".lane:nth-child({person + 1})"
        yield [f"{lane} button"]
        yield [f"{lane} .bar", "dispatchEvent(new PointerEvent('pointerenter'))"]
        yield [f"{lane} .bar", f"dispatchEvent({RIGHT_ARROW})"]

    yield [".accuse"]
    yield from [[f".people > :nth-child({person + 1})"] for person in people]
    yield ["dialog .primary"]


def documents(tab, queue, number, questions):
    """Each step, with the document that it leaves, less the case's number."""
    def document():
        html = tab.run("document.documentElement.outerHTML")
        return html.replace(f"case {number}", "case N").replace(f"{queue}-{number}", f"{queue}-N")

    tab.open_afresh(f"{queue}-{number}")
    yield "opening the case", document()
    for step in steps(tab, questions):
        tab.act(*step)
        yield step, document()


def compare(tab, queue, *numbers):
    answers, other_answers = (all_answers(tab, f"{queue}-{number}") for number in numbers)
    alike = [pair for pair in answers if answers[pair] == other_answers[pair]]
    one, other = (list(documents(tab, queue, number, alike)) for number in numbers)
    for (step, html), (_, other_html) in zip(one[:-1], other[:-1], strict=True):
        for tag, other_tag in itertools.zip_longest(html.split("<"), other_html.split("<")):
            if tag != other_tag:
                sys.exit(f"{queue} {numbers} differ after {step}:\n  <{tag}\n  <{other_tag}")

    assert one[-1] != other[-1], "The accusation should tell the twins apart."
    print(f"{queue} {numbers}: alike after each of {len(one) - 1} steps")


signal.signal(signal.SIGALRM, lambda *_: sys.exit("This took over ten minutes."))
signal.alarm(600)
with open_tab(os.environ["SITE"]) as tab:
    for twins in TWINS:
        compare(tab, *twins)
