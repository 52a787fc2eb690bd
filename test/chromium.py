"""Serves the built site on the loopback address, and drives it in Chromium, for the scripts here."""
import contextlib
import functools
import http.server
import itertools
import json
import os
import shutil
import signal
import subprocess
import sys
import tempfile
import threading

# `stet test --scripts` builds the site, and names its folder here.
SITE = os.environ["SITE"]


class QuietHandler(http.server.SimpleHTTPRequestHandler):
    def log_message(self, *_):
        pass


class Tab:
    """A tab of Chromium, driven by the DevTools protocol, whose messages each end in a zero."""

    def __init__(self, chromium, origin):
        self.chromium, self.origin = chromium, origin
        self.ids, self.unread, self.session = itertools.count(1), b"", {}
        target = self.call("Target.createTarget", url="about:blank")
        self.session = self.call("Target.attachToTarget", flatten=True, **target)
        self.call("Page.enable")

    def receive(self, field, value):
        while True:
            while b"\0" not in self.unread:
                self.unread += self.chromium.stdout.read1() or sys.exit("Chromium has stopped.")
            text, self.unread = self.unread.split(b"\0", 1)
            message = json.loads(text)
            if message.get(field) == value:
                return message

    def call(self, method, **params):
        request = {"id": next(self.ids), "method": method, "params": params, **self.session}
        self.chromium.stdin.write(json.dumps(request).encode() + b"\0")
        self.chromium.stdin.flush()
        reply = self.receive("id", request["id"])
        assert "result" in reply and "exceptionDetails" not in reply["result"], (request, reply)
        return reply["result"]

    def run(self, code):
        reply = self.call("Runtime.evaluate", expression=code, awaitPromise=True, returnByValue=True)
        return reply["result"].get("value")

    def clear_storage(self):
        self.call("Storage.clearDataForOrigin", origin=self.origin, storageTypes="local_storage")

    def open(self, address, awaited):
        self.call("Page.navigate", url=self.origin + address)
        self.receive("method", "Page.loadEventFired")
        while not self.count(awaited):
            self.next_frame()

    def resize(self, width, height):
        screen = {"width": width, "height": height, "deviceScaleFactor": 1, "mobile": False}
        self.call("Emulation.setDeviceMetricsOverride", **screen)

    def next_frame(self):
        self.run("new Promise(done => requestAnimationFrame(() => setTimeout(done)))")

    def act(self, selector, action="click()"):
        self.run(f"document.querySelector({json.dumps(selector)}).{action}")
        self.next_frame()

    def click(self, *selectors):
        for selector in selectors:
            self.act(selector)

    def count(self, selector):
        return self.run(f"document.querySelectorAll({json.dumps(selector)}).length")

    def box(self, selector):
        element = f"document.querySelector({json.dumps(selector)})"
        return self.run(f"{element}.getBoundingClientRect().toJSON()")

    def text(self, selector):
        return self.run(f"document.querySelector({json.dumps(selector)}).textContent")


def stop_after(minutes):
    signal.signal(signal.SIGALRM, lambda *_: sys.exit(f"This took over {minutes} minutes."))
    signal.alarm(60 * minutes)


@contextlib.contextmanager
def open_tab(site=SITE):
    handler = functools.partial(QuietHandler, directory=site)
    server = http.server.ThreadingHTTPServer(("127.0.0.1", 0), handler)
    threading.Thread(target=server.serve_forever, daemon=True).start()
    names = [os.getenv("CHROME", ""), os.getenv("CHROME_PATH", ""), "chromium", "google-chrome"]
    program = next(filter(shutil.which, names), None) or sys.exit("This needs Chromium.")
    with tempfile.TemporaryDirectory(ignore_cleanup_errors=True) as profile:
        flags = ["--headless", "--remote-debugging-pipe", f"--user-data-dir={profile}"]
        if os.geteuid() == 0:
            flags.append("--no-sandbox")  # Chromium has none for root.

        # Chromium reads requests from descriptor 3, and replies on 4.
        command = ["sh", "-c", 'exec "$0" "$@" 3<&0 4>&1 >/dev/null 2>&1', program, *flags]
        with subprocess.Popen(command, stdin=subprocess.PIPE, stdout=subprocess.PIPE) as chromium:
            try:
                yield Tab(chromium, f"http://127.0.0.1:{server.server_port}")
            finally:
                chromium.terminate()
