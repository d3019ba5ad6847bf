"""Serves the built site, and drives Chromium, for the scripts beside this file."""

import contextlib
import functools
import http.server
import json
import os
import shutil
import subprocess
import sys
import tempfile
import threading


class DevTools:
    """Chromium's debugging protocol, in which each message is JSON that ends with a zero byte."""

    def __init__(self, requests, replies):
        self.requests, self.replies = requests, replies
        self.last_id = 0
        self.events = set()

    def receive(self):
        text = bytearray()
        while (byte := self.replies.read(1)) != b"\0":
            if not byte:
                sys.exit("Chromium stopped.")
            text += byte
        message = json.loads(text)
        self.events.add((message.get("sessionId"), message.get("method")))
        return message

    def call(self, method, session=None, **params):
        self.last_id += 1
        request = {"id": self.last_id, "method": method, "params": params, **(session or {})}
        self.requests.write(json.dumps(request).encode() + b"\0")
        self.requests.flush()
        while (reply := self.receive()).get("id") != self.last_id:
            pass
        if "error" in reply:
            sys.exit(f"{method} failed: {reply['error']}")
        return reply["result"]


class Tab:
    def __init__(self, browser):
        self.browser = browser
        self.target = browser.call("Target.createTarget", url="about:blank")
        self.session = browser.call("Target.attachToTarget", flatten=True, **self.target)
        self.call("Page.enable")

    def call(self, method, **params):
        return self.browser.call(method, self.session, **params)

    def open(self, address):
        self.browser.events.clear()
        self.call("Page.navigate", url=address)
        while (self.session["sessionId"], "Page.loadEventFired") not in self.browser.events:
            self.browser.receive()

    def open_fresh(self, origin):
        self.call("Storage.clearDataForOrigin", origin=origin, storageTypes="all")
        self.open(origin)

    def close(self):
        self.browser.call("Target.closeTarget", **self.target)

    def evaluate(self, code):
        reply = self.call("Runtime.evaluate", expression=code, awaitPromise=True, returnByValue=True)
        if "exceptionDetails" in reply:
            raise AssertionError(reply["exceptionDetails"]["exception"]["description"])
        return reply["result"].get("value")


def find_chromium():
    names = [os.getenv("CHROME_PATH"), "chromium", "chromium-browser", "google-chrome"]
    for name in filter(None, names):
        if path := shutil.which(name):
            return path
    sys.exit("This test needs Chromium, on PATH or in CHROME_PATH.")


@contextlib.contextmanager
def chromium():
    with tempfile.TemporaryDirectory(ignore_cleanup_errors=True) as profile:
        flags = ["--headless", "--remote-debugging-pipe", "--disable-background-networking"]
        flags.append(f"--user-data-dir={profile}")
        if os.geteuid() == 0:
            flags.append("--no-sandbox")  # Chromium has no sandbox for root.

        # Chromium expects the two pipes as descriptors 3 and 4.
        command = ["sh", "-c", 'exec "$@" 3<&0 4>&1 </dev/null >/dev/null 2>&1', "sh"]
        with subprocess.Popen(
            [*command, find_chromium(), *flags], stdin=subprocess.PIPE, stdout=subprocess.PIPE
        ) as process:
            try:
                yield DevTools(process.stdin, process.stdout)
            finally:
                process.terminate()


class QuietHandler(http.server.SimpleHTTPRequestHandler):
    def log_message(self, *_):
        pass


def serve(folder):
    handler = functools.partial(QuietHandler, directory=folder)
    server = http.server.ThreadingHTTPServer(("127.0.0.1", 0), handler)
    threading.Thread(target=server.serve_forever, daemon=True).start()
    return f"http://127.0.0.1:{server.server_port}"
