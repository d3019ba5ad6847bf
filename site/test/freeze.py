#!/usr/bin/env python3
"""Freezes a tab of the built site in Chromium while another goes on, and then wakes it."""

import os

from devtools import Tab, chromium, serve
from player import click, press, wait_until

# A growing Nook with a stone at (0, 2) whose count is 130, and 800 drops on the floor below it.
GROWN_NOOK = "2aca" + "dcd" + "1" + "130" + "000" * 7 + "800" + "000" * 7


def expect_shown(tab, row, text):
    """Aims the chisel at this row under the leak, and reads the line under the cave."""
    press(tab, "Escape 4 ArrowDown" + " ArrowUp" * 3 + " ArrowDown" * row)
    wait_until(tab, f'document.querySelector(".readout").textContent.startsWith("{text}")')


def saved_count(tab):
    standing = tab.evaluate("JSON.parse(localStorage.spires).standing")
    return standing[0][1]["count"] if standing else 0


def wait_for_drops(tab, count):
    wait_until(tab, f'document.querySelector(".tally .total dd")?.textContent >= {count}')


def set_state(tab, state):
    tab.call("Page.setWebLifecycleState", state=state)


def wakes_to_a_cave_that_another_tab_kept(frozen, origin):
    press(frozen, "ArrowDown ArrowDown ArrowDown ArrowDown Enter p")
    set_state(frozen, "frozen")
    other = Tab(frozen.browser)
    other.open(origin)
    wait_for_drops(other, 9)
    other.open(f"{origin}/?cave={GROWN_NOOK}")
    click(other, "Keep this cave")
    click(other, "Replace mine")
    click(other, "Pause")
    wait_until(other, 'localStorage.floor.includes("800")')
    count = saved_count(other)
    other.close()
    set_state(frozen, "active")
    expect_shown(frozen, 1, f"A stalagmite of {count} drops.")
    expect_shown(frozen, 6, "A stalagmite, 4 rows tall.")

    click(frozen, "Play")
    wait_until(frozen, f"JSON.parse(localStorage.spires).standing[0][1].count > {count}")
    frozen.open(origin)
    expect_shown(frozen, 6, "A stalagmite, 4 rows tall.")


def wakes_to_one_save_that_is_behind_it(frozen, origin):
    press(frozen, "ArrowDown Enter")
    wait_for_drops(frozen, 6)
    press(frozen, "p")
    set_state(frozen, "frozen")
    other = Tab(frozen.browser)
    other.open(origin)
    wait_for_drops(other, 3)
    press(other, "p")
    click(other, "Jade")
    count = saved_count(other)
    other.close()
    set_state(frozen, "active")
    expect_shown(frozen, 2, f"A stalagmite of {count} drop")


def main():
    origin = serve(os.environ["SITE"])
    with chromium() as browser:
        for test in [wakes_to_a_cave_that_another_tab_kept, wakes_to_one_save_that_is_behind_it]:
            frozen = Tab(browser)
            frozen.open_fresh(origin)
            test(frozen, origin)
            frozen.close()
            print(f"ok: a tab {test.__name__.replace('_', ' ')}", flush=True)


if __name__ == "__main__":
    main()
