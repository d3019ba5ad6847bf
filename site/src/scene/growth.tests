import test_tabs { css, wait }
import ../helpers { cave_of, notes, showing, slow_tab, tap }

with test_tabs

test "the thirtieth drop raises a stalagmite into the bottom row, and the chisel takes it down" {
  tab = slow_tab()
  tab.set_reduced_motion(true)
  expect tab.count(css(".stalagmite")) == 0

  // This stone marks the bottom row.
  tap(tab, 2, 6)
  marker = tab.bounding_box(css(".note"))
  wait(24s)
  expect tab.bounding_box(css(".stalagmite")).y > marker.y
  wait(1s)
  expect marker.y - 25.0 < tab.bounding_box(css(".stalagmite")).y < marker.y

  tab.click("Chisel")
  tap(tab, 0, 6)
  expect tab.count(css(".stalagmite")) == 0
}

test "a stalagmite begins under its own drip" {
  tab = showing(cave_of([">"]))
  wait(2s)
  expect tab.count(css(".stalagmite")) == 1
  expect tab.count(css(`[transform^="translate(100 "] > .stalagmite`)) == 1
}

test "a piece's stalagmite is drawn taller as it grows, clear of the note, until it's chiseled" {
  (count, rows) = each((30, 0.25), (60, 0.5), (90, 0.75), (120, 1.0), (220, 1.0))
  tab = showing(cave_of([".", "a....", "d"], counts: [(0, 2, count)]))
  tab.click("Pause")
  note = tab.bounding_box(css(".note", text: "D5"))
  row_height = note.y - tab.bounding_box(css(".note", text: "A5")).y
  spire = tab.bounding_box(css(".spire"))

  // Its root is 0.14 of a row deep.
  expect (spire.height / row_height - 0.14).is_near(rows, 0.01) and not spire.overlaps(note)
  tab.click("Chisel")
  tap(tab, 0, 1)
  expect tab.count(css(".spire")) == 0 and notes(tab) == ["A5", "D5"]
}

test "a stalagmite crumbles into dust, which settles" {
  tab = showing(cave_of([".", "^"], counts: [(0, 1, 169)]))
  expect tab.count(css(".spire")) == 1 and tab.count(css(".dust")) == 0
  wait(350ms)
  expect tab.count(css(".spire")) == 0
  expect tab.attribute(css(".dust"), "transform") == "translate(0 120)"
  wait(2s)
  expect tab.count(css(".spire")) == 1 and tab.count(css(".dust")) == 0
}
