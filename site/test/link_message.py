#!/usr/bin/env python3
"""Refuses the built site the clipboard, and checks the message that shows the link instead."""

import os

from devtools import Tab, chromium, serve
from player import click, wait_until

EMPTY_NOOK = "2aca0" + "000" * 15

MESSAGES = """[...document.querySelectorAll(".toast")]
  .filter(it => it.textContent.includes("?cave="))"""
CROSS = f'{MESSAGES}[0].querySelector("[aria-label=Dismiss]")'
IS_IN_VIEW = """(it => {
  const box = it.getBoundingClientRect();
  return box.left >= 0 && box.top >= 0 && box.right <= innerWidth && box.bottom <= innerHeight;
})"""


def middle_of(tab, element):
    box = tab.evaluate(f"{element}.getBoundingClientRect().toJSON()")
    return {"x": box["x"] + box["width"] / 2, "y": box["y"] + box["height"] / 2}


def click_at(tab, point):
    for kind in ["mousePressed", "mouseReleased"]:
        tab.call("Input.dispatchMouseEvent", type=kind, button="left", clickCount=1, **point)


def check(tab, address, width, height):
    size = {"width": width, "height": height, "deviceScaleFactor": 1, "mobile": False}
    tab.call("Emulation.setDeviceMetricsOverride", **size)
    tab.open(address)
    click(tab, "Pause")
    click(tab, "Copy a link to this cave")
    wait_until(tab, f"{MESSAGES}.length && !{MESSAGES}[0].getAnimations().length")
    wait_until(tab, f"[...{MESSAGES}, {CROSS}].every({IS_IN_VIEW})")
    click_at(tab, middle_of(tab, CROSS))
    wait_until(tab, f"!{MESSAGES}.length")


def main():
    origin = serve(os.environ["SITE"])
    with chromium() as browser:
        permission = {"name": "clipboard-write"}
        browser.call("Browser.setPermission", permission=permission, setting="denied")
        check(Tab(browser), f"{origin}/?cave={EMPTY_NOOK}", 1280, 800)
        print("ok: the message can be closed")


if __name__ == "__main__":
    main()
