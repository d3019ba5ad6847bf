import test_tabs { css, open_tab }
import ../helpers { FakeSpeaker, count_shown, notes, paused_after, point, press_all, tap }
import ../sound/speaker { Speaker }

test "the guide tells what a hollow would ring before it's set down" with test_tabs {
  tab = open_tab("/")
  tap(tab, 0, 2)
  expect helpers.readout(tab) == "A hollow of size 4 rings D5."
  expect tab.has_text(css(".suggestion"), "Now choose the ledge")
  tab.click("2")
  point(tab, 1, 2)
  expect helpers.readout(tab)
    == "If you set it here: A hollow of size 2, joined into one of size 6, rings A4."
}

test "the guide follows a stalagmite through each tool, and Undo"
    with test_tabs, Speaker = FakeSpeaker {} {
  set_time_limit(120s)
  tab = paused_after(130)
  expect helpers.readout(tab)
    == "A stalagmite of 130 drops. It crumbles at 230. A piece here would snap it off."

  // These chisel it, set a cup on it and take that away, and carry the hollow a column over.
  for (keys, undoing) in [
    ("4 enter", "ctrl+z"),
    ("3 enter delete", "ctrl+z ctrl+z"),
    ("down shift+right up", "ctrl+z left"),
  ] {
    press_all(tab, keys)
    expect count_shown(tab) == 0 and notes(tab) == ["D5"]
    press_all(tab, undoing)
    expect count_shown(tab) == 130
  }

  press_all(tab, "down enter up")
  expect count_shown(tab) == 130 and notes(tab) == ["C5"]
}
