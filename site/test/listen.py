#!/usr/bin/env python3
"""Opens the built site in Chromium, and runs each test in listen.js on a fresh page."""

import contextlib
import functools
import http.server
import json
import os
import shutil
import subprocess
import sys
import tempfile
import threading
from pathlib import Path

SCRIPTS = ["studio.js", "measure.js", "listen.js"]


class DevTools:
    """Chromium's debugging protocol, in which each message is JSON that ends with a zero byte."""

    def __init__(self, requests, replies):
        self.requests, self.replies = requests, replies
        self.last_id = 0
        self.events = set()
        self.session = {}
        tab = self.call("Target.createTarget", url="about:blank")
        self.session = self.call("Target.attachToTarget", flatten=True, **tab)
        self.call("Page.enable")

    def receive(self):
        text = bytearray()
        while (byte := self.replies.read(1)) != b"\0":
            if not byte:
                sys.exit("Chromium stopped.")
            text += byte
        message = json.loads(text)
        self.events.add(message.get("method"))
        return message

    def call(self, method, **params):
        self.last_id += 1
        request = {"id": self.last_id, "method": method, "params": params, **self.session}
        self.requests.write(json.dumps(request).encode() + b"\0")
        self.requests.flush()
        while (reply := self.receive()).get("id") != self.last_id:
            pass
        if "error" in reply:
            sys.exit(f"{method} failed: {reply['error']}")
        return reply["result"]

    def open_fresh(self, origin):
        self.call("Storage.clearDataForOrigin", origin=origin, storageTypes="all")
        self.events.clear()
        self.call("Page.navigate", url=origin)
        while "Page.loadEventFired" not in self.events:
            self.receive()

    def evaluate(self, code):
        reply = self.call("Runtime.evaluate", expression=code, awaitPromise=True, returnByValue=True)
        if "exceptionDetails" in reply:
            raise AssertionError(reply["exceptionDetails"]["exception"]["description"])
        return reply["result"].get("value")


def find_chromium():
    names = [os.getenv("CHROME_PATH"), "chromium", "chromium-browser", "google-chrome"]
    for name in filter(None, names):
        if path := shutil.which(name):
            return path
    sys.exit("This test needs Chromium, on PATH or in CHROME_PATH.")


@contextlib.contextmanager
def chromium():
    with tempfile.TemporaryDirectory(ignore_cleanup_errors=True) as profile:
        flags = ["--headless", "--remote-debugging-pipe", "--disable-background-networking"]
        flags.append(f"--user-data-dir={profile}")
        if os.geteuid() == 0:
            flags.append("--no-sandbox")  # Chromium has no sandbox for root.

        # Chromium expects the two pipes as descriptors 3 and 4.
        command = ["sh", "-c", 'exec "$@" 3<&0 4>&1 </dev/null >/dev/null 2>&1', "sh"]
        with subprocess.Popen(
            [*command, find_chromium(), *flags], stdin=subprocess.PIPE, stdout=subprocess.PIPE
        ) as process:
            try:
                yield DevTools(process.stdin, process.stdout)
            finally:
                process.terminate()


class QuietHandler(http.server.SimpleHTTPRequestHandler):
    def log_message(self, *_):
        pass


def serve(folder):
    handler = functools.partial(QuietHandler, directory=folder)
    server = http.server.ThreadingHTTPServer(("127.0.0.1", 0), handler)
    threading.Thread(target=server.serve_forever, daemon=True).start()
    return f"http://127.0.0.1:{server.server_port}"


def main():
    origin = serve(os.environ["SITE"])
    source = "\n".join(Path(__file__).with_name(name).read_text("utf-8") for name in SCRIPTS)
    failures = 0
    with chromium() as tab:
        tab.call("Page.addScriptToEvaluateOnNewDocument", source=source)
        tab.open_fresh(origin)
        for title in tab.evaluate("Object.keys(tests)"):
            tab.open_fresh(origin)
            try:
                tab.evaluate(f"tests[{json.dumps(title)}]()")
                print(f"ok: {title}", flush=True)
            except AssertionError as failure:
                failures += 1
                print(f"FAILED: {title}\n  {failure}", flush=True)
    sys.exit(f"{failures} failed." if failures else 0)


if __name__ == "__main__":
    main()
