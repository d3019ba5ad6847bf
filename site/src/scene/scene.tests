import test_tabs { css, open_tab, wait }
import ../helpers { cave_of, notes, showing, tally, tap }

with test_tabs

test "hollows show their note, and deepen as they join" {
  tab = open_tab("/")
  tap(tab, -1, 2)
  tab.click("2")
  tap(tab, 1, 2)
  expect notes(tab) == ["D5", "G5"]
  tap(tab, 0, 2)
  expect notes(tab) == ["E4"]
}

test "a cup shows its mark and what it holds, and tips on that drop" {
  tab = open_tab("/")
  tab.click("Cup")
  tap(tab, 0, 0)
  wait(1850ms)
  expect tab.texts(css("#cave .cup")) == ["3"] and tab.count(css(".pip.filled")) == 2
  expect tally(tab) == ["1", "2", "0", "3"] and tab.count(css(".pouring")) == 0
  wait(100ms)
  expect tally(tab) == ["3", "0", "0", "3"] and tab.count(css(".pouring")) == 1
  expect tab.count(css(".pip.filled")) == 0
}

test "a cup that's marked down below what it holds spills, but isn't seen to tip" {
  tab = showing(cave_of(["8"]))
  wait(3750ms)
  tap(tab, 0, 0)
  expect tab.texts(css("#cave .cup")) == ["2"] and tally(tab) == ["5", "0", "0", "5"]
  expect tab.count(css(".pouring")) == 0
}

test "a piece lands in the cell that was tapped, in a window of any shape" {
  (width, height) = each((1280, 800), (1900, 700), (1100, 1300))
  tab = open_tab("/")
  tab.resize(width, height)
  tap(tab, -3, 6)
  expect tab.attribute(css(".note"), "transform") == "translate(-300 650)"
}

test "a second tap changes a piece, and the chisel removes it" {
  tab = open_tab("/")
  tap(tab, 0, 2)
  tap(tab, 0, 2)
  expect notes(tab) == ["C5"]
  tab.click("Chisel")
  tap(tab, 0, 2)
  expect notes(tab) == []
}

test "a tap on the pool or the roof does nothing" {
  tab = open_tab("/")
  tap(tab, 0, each(-1, 7))
  expect notes(tab) == []
}
