import test_tabs { BrowserTab, css, open_tab }
import ../helpers { notes, point }

with test_tabs

// Two hollows of size 4, apart, with the left one lifted and held over this cell.
fn dragging_to(column: Int, row: Int) -> BrowserTab {
  tab = open_tab("/")
  helpers.tap(tab, -2, 1)
  helpers.tap(tab, 2, 1)
  point(tab, -2, 1)
  tab.pointer_down()
  point(tab, 0, 3)
  point(tab, column, row)
  tab
}

test "a hollow that's dragged beside another joins it" {
  tab = dragging_to(1, 1)
  expect notes(tab) == ["D5", "D5"] and tab.count(css(".preview")) == 1
  tab.pointer_up()
  expect notes(tab) == ["E4"] and tab.count(css(".preview")) == 0
}

test "a drag changes nothing if it ends at its start, on a piece or in the rock" {
  set_time_limit(120s)
  (column, row) = each((-2, 1), (2, 1), (0, 7))
  tab = dragging_to(column, row)
  tab.pointer_up()
  expect notes(tab) == ["D5", "D5"]
  expect tab.is_visible("There's a piece there already.") == (column == 2)
  tab.click("Undo")
  expect notes(tab) == ["D5"]
}

test "a right click removes a piece" {
  tab = open_tab("/")
  helpers.tap(tab, 1, 1)
  tab.right_click(css("#cave"))
  expect notes(tab) == []
}

test "a click with Control held removes a piece" {
  tab = open_tab("/")
  helpers.tap(tab, 1, 1)
  tab.key_down("ctrl")
  helpers.tap(tab, 1, 1)
  expect notes(tab) == []
}

test "a drag is dropped if the cave loses the focus" {
  tab = dragging_to(1, 1)
  tab.focus("Pause")
  tab.pointer_up()
  expect notes(tab) == ["D5", "D5"]
}

test "an interrupted touch sets nothing down" {
  tab = open_tab("/")
  tab.finger_down(css("#cave"), 0.0, 150.0)
  tab.cancel_touch()
  expect notes(tab) == [] and tab.count(css(".preview")) == 0
  helpers.tap(tab, 1, 1)
  expect notes(tab) == ["D5"]
}

test "a finger can slide to its cell, and a second finger is ignored" {
  tab = open_tab("/")
  tab.finger_down(css("#cave"), 0.0, 150.0)
  tab.finger_move(css("#cave"), 200.0, 350.0)
  tab.finger_down(css("#cave"), -200.0, 50.0, finger: 2)
  tab.finger_up(finger: 2)
  tab.finger_up()
  expect tab.attribute(css(".note"), "transform") == "translate(200 350)"
  expect tab.count(css(".cursor")) == 0
}

fn reaches_pool_at(tab: BrowserTab, x: Int) -> Bool {
  (tab.attribute(css(".routes"), "d") else "").contains("L{x} 720")
}

test "the routes show what a ledge would do before it's set down" {
  tab = open_tab("/")
  tab.click("Ledge")
  expect [-100, 0, 100].filter(x => reaches_pool_at(tab, x)) == [0]
  point(tab, 0, 2)
  expect [-100, 0, 100].filter(x => reaches_pool_at(tab, x)) == [-100, 100]
}

test "tapping a hollow over and over deepens it, and then leaves it as it is" {
  tab = open_tab("/")
  for note in ["D5", "C5", "A4", "A4"] {
    helpers.tap(tab, 0, 2)
    expect notes(tab) == [note]
  }

  expect tab.is_visible("That stone is as large as they come. Set another against it to go deeper.")
}
