#!/usr/bin/env python3
"""Refuses the built site the clipboard, and checks the message that shows the link instead."""

import json
import os

from devtools import Tab, chromium, serve
from player import FIND, click, wait_until

EMPTY_NOOK = "2aca0" + "000" * 15
STONES = [column + row + "d" for column in "abcdefghijklmno" for row in "abcdefghijk"]
FULL_CATHEDRAL = "2eca" + "".join(STONES) + "0" + "000" * (len(STONES) + 15)

MESSAGES = """[...document.querySelectorAll(".toast")]
  .filter(it => it.textContent.includes("?cave="))"""
TEXT = f"{MESSAGES}[0].firstElementChild"
CROSS = f'{MESSAGES}[0].querySelector("[aria-label=Dismiss]")'
IS_IN_VIEW = """(it => {
  const box = it.getBoundingClientRect();
  return box.left >= 0 && box.top >= 0 && box.right <= innerWidth && box.bottom <= innerHeight;
})"""


def middle_of(tab, element):
    box = tab.evaluate(f"{element}.getBoundingClientRect().toJSON()")
    return {"x": box["x"] + box["width"] / 2, "y": box["y"] + box["height"] / 2}


def click_at(tab, point, count=1):
    for kind in ["mousePressed", "mouseReleased"]:
        tab.call("Input.dispatchMouseEvent", type=kind, button="left", clickCount=count, **point)


def touch_at(tab, point):
    tab.call("Input.dispatchTouchEvent", type="touchStart", touchPoints=[point])
    tab.call("Input.dispatchTouchEvent", type="touchEnd", touchPoints=[])


def resize(tab, width, height):
    size = {"width": width, "height": height, "deviceScaleFactor": 1, "mobile": False}
    tab.call("Emulation.setDeviceMetricsOverride", **size)


def check(tab, address, width, height, presses, press_at):
    resize(tab, width, height)
    tab.open(address)
    click(tab, "Pause")
    for _ in range(presses):
        click(tab, "Copy a link to this cave")
        wait_until(tab, f"{MESSAGES}.length && !{FIND}('Copy a link to this cave').ariaDisabled")
    wait_until(tab, f"{MESSAGES}.length === 1 && !{MESSAGES}[0].getAnimations().length")
    wait_until(tab, f"[...{MESSAGES}, {TEXT}, {CROSS}].every({IS_IN_VIEW})")

    # The whole link is there, the wheel reaches its end, and clicks select it.
    wait_until(tab, f"{TEXT}.textContent.endsWith({json.dumps(address)})")
    wait_until(tab, f"{TEXT}.scrollWidth <= {TEXT}.clientWidth")
    middle = middle_of(tab, TEXT)
    tab.call("Input.dispatchMouseEvent", type="mouseWheel", deltaX=0, deltaY=5000, **middle)
    wait_until(tab, f"{TEXT}.scrollTop + {TEXT}.clientHeight >= {TEXT}.scrollHeight - 1")
    click_at(tab, middle, count=3)
    wait_until(tab, f"getSelection().toString().includes({json.dumps(address)})")

    press_at(tab, middle_of(tab, CROSS))
    wait_until(tab, f"!{MESSAGES}.length")


def set_clipboard(browser, setting):
    browser.call("Browser.setPermission", permission={"name": "clipboard-write"}, setting=setting)


def check_copy_takes_message_away(tab, origin):
    resize(tab, 1280, 800)
    tab.open(origin)
    click(tab, "Copy a link to this cave")
    wait_until(tab, f"{MESSAGES}.length === 1")
    set_clipboard(tab.browser, "granted")
    click_at(tab, middle_of(tab, f"{FIND}('Copy a link to this cave')"))
    wait_until(tab, 'document.body.textContent.includes("The link is copied.")')
    wait_until(tab, f"!{MESSAGES}.length")


def main():
    origin = serve(os.environ["SITE"])
    with chromium() as browser:
        set_clipboard(browser, "denied")
        tab = Tab(browser)
        for word in [EMPTY_NOOK, FULL_CATHEDRAL]:
            for width, height in [(1280, 800), (390, 800), (320, 568), (568, 320)]:
                for presses, press_at in [(1, click_at), (3, touch_at)]:
                    check(tab, f"{origin}/?cave={word}", width, height, presses, press_at)
                print(f"ok: a link of {len(word)} letters at {width} by {height}", flush=True)
        check_copy_takes_message_away(tab, origin)
        print("ok: a link that's copied takes the message away", flush=True)


if __name__ == "__main__":
    main()
