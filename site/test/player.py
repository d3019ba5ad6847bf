"""Uses the page in a tab of Chromium, in real time."""

import json
import sys
import time

PRESS = """(key => document.querySelector("#cave")
  .dispatchEvent(new KeyboardEvent("keydown", { key, bubbles: true, cancelable: true })))"""
FIND = """(label => [...document.querySelectorAll("button")]
  .find(it => (it.ariaLabel ?? it.textContent.trim()) === label))"""


def wait_until(tab, condition):
    deadline = time.monotonic() + 30
    while not tab.evaluate(f"Boolean({condition})"):
        if time.monotonic() > deadline:
            sys.exit(f"This never came true: {condition}")
        time.sleep(0.05)


def click(tab, label):
    wait_until(tab, f"{FIND}({json.dumps(label)})")
    tab.evaluate(f"{FIND}({json.dumps(label)}).click()")


def press(tab, keys):
    wait_until(tab, 'document.querySelector("#cave")')
    for key in keys.split():
        tab.evaluate(f"{PRESS}({json.dumps(key)})")
