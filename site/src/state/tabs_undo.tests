// What one tab's Undo does to another, and when another tab's work empties it.
import test_tabs { BrowserTab, open_blank_tab, wait }
import ../helpers {
  FakeSpeaker, address_of, cave_of, cave_shown, choose_example, count_shown, keep, lone_stone,
  notes, open_and_keep, paused_after, point, press_all, press_at, slow_tab, tap,
}
import ../rules/cave { Cave }
import ../rules/cavern { Cell }
import ../sound/speaker { Speaker }

with test_tabs, Speaker = FakeSpeaker {}

test "another tab loses a count when it's taken away, and gets it back by Undo" {
  first = paused_after(20)
  second = slow_tab("p down up")
  press_all(first, each("delete", "down delete up", "3 enter"))
  expect count_shown(second) == 0
  press_all(first, "ctrl+z")
  expect count_shown(second) == 20
}

test "stalagmites that another tab chiseled leave Undo on offer, and it doesn't bring them back" {
  first = open_blank_tab()
  open_and_keep(first, lone_stone(3, count: 130, lime: 95, is_growing: false))
  press_at(first, 2, 1, "enter")
  second = slow_tab("4")
  for row in [2, 6] { press_at(second, 0, row, "enter") }
  expect cave_shown(first) == cave_of([".", "....d", ".", "d"], is_growing: false)
  expect first.is_enabled("Undo") and second.is_enabled("Undo")

  first.click("Undo")
  for tab in [first, second] { expect cave_shown(tab) == lone_stone(3, is_growing: false) }
  expect second.is_disabled("Undo")
}

test "a cave that was replaced comes back exactly, though another tab has grown the other" {
  set_time_limit(120s)
  first = open_blank_tab()
  open_and_keep(first, lone_stone(3, count: 130))
  press_all(first, "p")
  mine = cave_shown(first)
  if each(true, false) {
    first.click("Start over")
  } else {
    choose_example(first, "The Music Box")
    keep(first)
  }

  second = slow_tab()
  wait(each(4s, 9s))
  press_all(second, "p")
  first.click("Undo")
  second.click("Jade")
  for tab in [first, second] {
    shown = cave_shown(tab)
    expect shown.floor == mine.floor and shown.spires == mine.spires
  }
}

fn drag_through(tab: BrowserTab, cells: [(Int, Int)]) {
  for index, (column, row) in cells {
    point(tab, column, row)
    if index == 0 { tab.pointer_down() }
  }

  tab.pointer_up()
}

test "putting a piece back leaves another tab's Undo, and really moving it doesn't" {
  first = slow_tab()
  for (column, row) in [(-2, 1), (2, 1), (0, 3)] { tap(first, column, row) }
  press_at(first, 0, 3, "delete")
  last_column = each(-2, -1)
  drag_through(slow_tab(), [(-2, 1), (-1, 1), (last_column, 1)])
  expect first.is_enabled("Undo") == (last_column == -2)
  press_all(first, "ctrl+z")
  expect notes(first).size == if last_column == -2 { 3 } else { 2 }
}

type Idle =
  | put_back
  | drop_on_another
  | keep_in_another_order
  | choose_the_same_mineral
  | chisel_air
  | pare_air
  | visit_and_return
  | reload

fn do_nothing(tab: BrowserTab, step: Idle) {
  match step {
    :put_back => drag_through(tab, [(-2, 1), (-1, 1), (-2, 1)])
    :drop_on_another => drag_through(tab, [(-2, 1), (2, 1)])
    :keep_in_another_order => {
      var cave = Cave {}
      for column in [2, -2] { cave.layout.set(Cell { column, row: 1 }, :hollow(4)) }
      tab.visit(address_of(cave))
      press_all(tab, "p")
      keep(tab)
    }
    :choose_the_same_mineral => tab.click("Moonstone")
    :chisel_air => press_all(tab, "escape down delete")
    :pare_air => {
      press_all(tab, "4")
      tab.click("Pare")
      press_all(tab, "escape down enter")
    }
    :visit_and_return => {
      choose_example(tab, "The Music Box")
      tab.click("Back to mine")
    }
    :reload => tab.reload()
  }
}

test "whatever leaves the cave as it was leaves every tab's Undo and Redo" {
  set_time_limit(3m)
  (first, second) = (slow_tab("p"), slow_tab("p"))
  for (column, row) in [(-2, 1), (2, 1), (0, 3)] { tap(first, column, row) }
  first.click("Undo")
  before = cave_shown(first)
  for step in Idle.all {
    do_nothing(second, step)

    // A tab that's loaded again has no history to keep.
    if step is not :keep_in_another_order | :reload { do_nothing(first, step) }
    expect first.is_enabled("Undo") and first.is_enabled("Redo")
  }

  expect cave_shown(first) == before
  first.click("Redo")
  expect notes(first).size == 3
  for _ in 0..3 { first.click("Undo") }
  expect notes(first) == [] and first.is_disabled("Undo")
}
