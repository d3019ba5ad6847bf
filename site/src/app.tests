import test_tabs { css, open_tab, wait }
import ./helpers

with test_tabs

// The leak drips at 0.1 s and then every 0.8 s, and a drop takes 0.2 s to reach each row.

test "the cave begins with a single leak, and counts its drops" {
  tab = open_tab("/")
  wait(3550ms)
  expect helpers.tally(tab) == ["2", "0", "3", "5"]
  expect tab.count(css(".drop")) == 2
}

test "Pause holds the water where it is" {
  tab = open_tab("/")
  wait(1250ms)
  tab.click("Pause")
  wait(1m)
  expect helpers.tally(tab) == ["2", "0", "0", "2"]
  tab.click("Play")
  wait(800ms)
  expect helpers.tally(tab) == ["2", "0", "1", "3"]
}

test "the water runs on in a hidden tab" {
  tab = open_tab("/")
  tab.hide()
  wait(3550ms)
  tab.show()
  expect helpers.tally(tab) == ["2", "0", "3", "5"]
}

test "the page fits a phone, a tablet and a laptop, with the cave and its tools in sight" {
  (width, height) = each((360, 740), (820, 1100), (1280, 650))
  tab = open_tab("/")
  tab.resize(width, height)
  expect not tab.overflows_horizontally(css("html"))
  (cave, tools) = (tab.bounding_box(css("#cave")), tab.bounding_box(css(".tools")))
  expect cave.height >= 300.0 and not cave.overlaps(tools)
  expect tools.y + tools.height <= F64(height)
}

test "the page survives being used at random" {
  set_time_limit(3m)
  tab = open_tab("/")
  tab.set_frame_rate(2)
  tab.run_random_steps(40)
}
