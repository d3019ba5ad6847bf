import test_tabs { css, open_tab, wait }
import ../helpers { showing, tap }

with test_tabs

test "the thirtieth drop raises a stalagmite into the bottom row, and the chisel takes it down" {
  tab = open_tab("/")
  tab.set_frame_rate(1)
  tab.set_reduced_motion(true)
  expect tab.count(css(".stalagmite")) == 0

  // This stone marks the bottom row.
  tap(tab, 2, 6)
  marker = tab.bounding_box(css(".note"))
  wait(24s)
  expect tab.bounding_box(css(".stalagmite")).y > marker.y
  wait(1s)
  expect marker.y - 25.0 < tab.bounding_box(css(".stalagmite")).y < marker.y

  tab.click("Chisel")
  tap(tab, 0, 6)
  expect tab.count(css(".stalagmite")) == 0
}

test "a stalagmite begins under its own drip" {
  tab = showing([">"])
  wait(2s)
  expect tab.count(css(".stalagmite")) == 1
  expect tab.count(css(`[transform^="translate(100 "] > .stalagmite`)) == 1
}
