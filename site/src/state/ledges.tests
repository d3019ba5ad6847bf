// Which way a two-way ledge sends its first drop, when it's set down as the water runs.
import test_tabs { BrowserTab }
import ../helpers {
  FakeSpeaker, cave_of, cave_shown, pause_when, press_at, readout, showing, slowed,
}
import ../sound/speaker { Speaker }

with test_tabs, Speaker = FakeSpeaker {}

// A seep with this at (0, 1), paused once its first drop has drained.
fn after_one_drop(symbol: Str) -> BrowserTab {
  tab = slowed(showing(cave_of([".", symbol], leak: :seep)))
  pause_when(tab, figures => figures == ["0", "0", "1", "1"])
  tab
}

// Plays one more drop, and returns each column whose floor has gained from it.
fn next_landing(tab: BrowserTab) -> List<Int> {
  before = cave_shown(tab).floor
  tab.click("Play")
  pause_when(tab, figures => figures[2] == "2")
  after = cave_shown(tab).floor
  [-1, 0, 1].filter(column => after.lime_in(column) > before.lime_in(column))
}

test "a left ledge that has shed a drop starts to the right when it's made two-way" {
  tab = after_one_drop("<")
  press_at(tab, 0, 1, "enter")
  expect readout(tab) == "A ledge that sheds left and right by turns."
  expect next_landing(tab) == [1]
}

test "a new ledge takes the turn of one that was in its cell, or else starts to the left" {
  (symbol, column) = each(("^", 1), (".", -1))
  tab = after_one_drop(symbol)
  press_at(tab, 0, 1, "delete 2 enter")
  expect next_landing(tab) == [column]
}
