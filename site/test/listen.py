#!/usr/bin/env python3
"""Opens the built site in Chromium, and runs each test in listen.js on a fresh page."""

import json
import os
import sys
from pathlib import Path

from devtools import Tab, chromium, serve

SCRIPTS = ["studio.js", "measure.js", "listen.js"]


def main():
    origin = serve(os.environ["SITE"])
    source = "\n".join(Path(__file__).with_name(name).read_text("utf-8") for name in SCRIPTS)
    failures = 0
    with chromium() as browser:
        tab = Tab(browser)
        tab.call("Page.addScriptToEvaluateOnNewDocument", source=source)
        tab.open_fresh(origin)
        for title in tab.evaluate("Object.keys(tests)"):
            tab.open_fresh(origin)
            try:
                tab.evaluate(f"tests[{json.dumps(title)}]()")
                print(f"ok: {title}", flush=True)
            except AssertionError as failure:
                failures += 1
                print(f"FAILED: {title}\n  {failure}", flush=True)
    sys.exit(f"{failures} failed." if failures else 0)


if __name__ == "__main__":
    main()
