import json { Json }
import test_tabs { BrowserTab, css, open_blank_tab, open_tab, role, wait }
import ../helpers { FakeSpeaker, notes, press_all, tally }
import ../sound/speaker { Speaker }

with test_tabs, Speaker = FakeSpeaker {}

test "the cave, its stalagmites and the volume outlast a reload" {
  set_time_limit(120s)
  tab = open_tab("/")
  tab.set_frame_rate(1)
  press_all(tab, "down enter right enter")
  tab.click("Jade")
  tab.type("Volume", "35")
  wait(26s)
  tab.reload()
  expect notes(tab) == ["F♯4"] and tab.value("Volume") == "35"
  press_all(tab, "4 down down down down")
  expect tab.texts(css(".readout")) == ["A stalagmite, 1 row tall."]
}

test "two running tabs build one cave, and neither undoes the other's work" {
  (first, second) = (open_tab("/"), open_tab("/"))
  first.set_frame_rate(1)
  second.set_frame_rate(1)
  press_all(first, "down enter")
  press_all(second, "down right enter")
  wait(6s)
  expect notes(first) == ["E4"] and first.is_disabled("Undo")
  second.reload()
  expect notes(second) == ["E4"]
}

fn saved_with(column: Int, size: Int) -> Text {
  piece = json.fill(`[{"column": ?, "row": 0}, {"hollow": ?}]`, column, size)
  `{"cavern": "nook", "leak": "steady", "mineral": "moonstone", "pieces": [` + piece + "]}"
}

test "a saved cave is read only if it keeps the rules" {
  (text, count) =
    each((saved_with(3, 6), 1), (saved_with(4, 6), 0), (saved_with(3, 7), 0), ("?", 0))
  tab = open_blank_tab()
  tab.store(:local, "layout", text)
  tab.visit("/")
  expect notes(tab).size == count
}

test "building goes on when storage is full, with a warning" {
  tab = open_tab("/")
  tab.set_storage_full(true)
  press_all(tab, "down enter right enter")
  expect notes(tab) == ["E4"] and tab.is_visible(role(:alert))
}

fn slow_tab() -> BrowserTab {
  tab = open_tab("/")
  tab.set_frame_rate(1)
  tab
}

// Aims the chisel at the bottom row under the leak, and says what's there.
fn under_the_leak(tab: BrowserTab) -> Text {
  press_all(tab, "4 down down down down")
  tab.texts(css(".readout")).join("")
}

test "Undo leaves a stalagmite that has grown since the change" {
  set_time_limit(120s)
  tab = slow_tab()
  tab.click("Jade")
  wait(26s)
  tab.click("Undo")
  expect under_the_leak(tab) == "A stalagmite, 1 row tall."
}

test "a tab that was left paused doesn't erase the stalagmites that grew in another" {
  set_time_limit(120s)
  (busy, idle) = (slow_tab(), slow_tab())
  idle.click("Pause")
  wait(26s)
  busy.close()
  idle.click("Jade")
  idle.reload()
  expect under_the_leak(idle) == "A stalagmite, 1 row tall."
}

test "a stalagmite that's chiseled away isn't brought back by another running tab" {
  set_time_limit(120s)
  (first, second) = (slow_tab(), slow_tab())
  wait(26s)
  expect under_the_leak(first) == "A stalagmite, 1 row tall."
  press_all(first, "enter")
  first.close()
  wait(5s)
  second.reload()
  expect under_the_leak(second) == "Open air."
}

data SavedFloor { lime: Map<Int, Int> }
SavedFloor is Json

// How many drops have gone into this tab's stalagmites. Choosing a mineral makes it save them.
fn all_lime(tab: BrowserTab) -> Int {
  tab.click("Amethyst")
  json.decode<SavedFloor>(tab.stored(:local, "floor") else "").lime.values().sum()
}

fn drained(tab: BrowserTab) -> Int { tally(tab)[2].to_int() else panic("the tally has numbers") }

// None of these takes anything from a stalagmite.
type Harmless = retune | hurry | tap_a_ledge | undo | redo | pause_or_play

fn perform(tab: BrowserTab, step: Harmless) {
  match step {
    :retune => tab.click("Jade")
    :hurry => if tab.is_enabled("Faster leak") { tab.click("Faster leak") }
    :tap_a_ledge => press_all(tab, "escape 2 down enter")
    :undo => press_all(tab, "ctrl+z")
    :redo => press_all(tab, "ctrl+shift+z")
    :pause_or_play => press_all(tab, "p")
  }
}

test "the stalagmites keep every drop, whatever is done and undone" {
  set_time_limit(5m)
  change = each(Harmless.retune, Harmless.hurry, Harmless.tap_a_ledge)
  steps = [change, Harmless.all[each(0..6)], Harmless.undo, each(Harmless.undo, Harmless.redo)]
  tab = slow_tab()
  wait(1s)
  for step in steps {
    perform(tab, step)
    wait(800ms)
  }

  expect all_lime(tab) == drained(tab)
}

test "tabs that take turns grow one floor, even if one begins on a visit" {
  set_time_limit(5m)
  (turns, starts_over) = ([each(0, 1), each(0, 1), each(0, 1)], each(false, true))
  tabs = [open_tab("/"), helpers.showing([])]
  for tab in tabs {
    tab.set_frame_rate(1)
    tab.click("Pause")
  }

  var expected = 0
  for index, turn in turns {
    tab = tabs[turn]
    if tab.is_visible("Back to mine") { tab.click("Back to mine") }
    if starts_over and index == 1 {
      tab.click("Start over")
      expected = 0
    }

    earlier = drained(tab)
    tab.click("Play")
    wait(2s)
    tab.click("Pause")
    expected += drained(tab) - earlier
    expect all_lime(tab) == expected
  }
}
