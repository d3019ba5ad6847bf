import json { Json }
import test_tabs { BrowserTab, open_blank_tab, open_tab, role, wait }
import ../helpers {
  FakeSpeaker, address_of, cave_of, cave_shown, choose_example, count_shown, keep, lone_stone,
  notes, open_and_keep, paused_after, point, press_all, press_at, readout, showing, slow_tab,
  slowed, tally, tap,
}
import ../rules/cavern { Cell }
import ../sound/speaker { Speaker }

with test_tabs, Speaker = FakeSpeaker {}

test "the cave, its stalagmites and the volume outlast a reload" {
  set_time_limit(120s)
  tab = slow_tab("down enter right enter")
  tab.click("Jade")
  tab.type("Volume", "35")
  wait(26s)
  tab.reload()
  expect notes(tab) == ["F♯4"] and tab.value("Volume") == "35"
  expect under_the_leak(tab) == "A stalagmite, 1 row tall."
}

test "two running tabs build one cave, and neither undoes the other's work" {
  (first, second) = (slow_tab(), slow_tab())
  press_all(first, "down enter")
  press_all(second, "down right enter")
  wait(6s)
  expect notes(first) == ["E4"] and first.is_disabled("Undo")
  second.reload()
  expect notes(second) == ["E4"]
}

fn saved_with(column: Int, size: Int) -> Text {
  piece = json.fill(`[{"column": ?, "row": 0}, {"hollow": ?}]`, column, size)
  `{"cavern": "nook", "leak": "steady", "mineral": "moonstone", "pieces": [` + piece + "]}"
}

test "a saved cave is read only if it keeps the rules" {
  (text, count) =
    each((saved_with(3, 6), 1), (saved_with(4, 6), 0), (saved_with(3, 7), 0), ("?", 0))
  tab = open_blank_tab()
  tab.store(:local, "layout", text)
  tab.visit("/")
  expect notes(tab).size == count
}

test "building goes on when storage is full, with a warning" {
  tab = open_tab("/")
  tab.set_storage_full(true)
  press_all(tab, "down enter right enter")
  expect notes(tab) == ["E4"] and tab.is_visible(role(:alert))
}

test "what couldn't be saved isn't undone by reading the older save again" {
  tab = open_tab("/")
  press_all(tab, "down enter")
  tab.set_storage_full(true)
  press_all(tab, "right enter right enter")
  wait(6s)
  expect notes(tab) == ["G3"] and tab.is_enabled("Undo")
}

// Aims the chisel at the bottom row under the leak, and says what's there.
fn under_the_leak(tab: BrowserTab) -> Text {
  press_all(tab, "4 down down down down")
  readout(tab)
}

test "Undo leaves a stalagmite that has grown since the change" {
  set_time_limit(120s)
  tab = slow_tab()
  tab.click("Jade")
  wait(26s)
  tab.click("Undo")
  expect under_the_leak(tab) == "A stalagmite, 1 row tall."
}

test "a tab that was left paused doesn't erase the stalagmites that grew in another" {
  set_time_limit(120s)
  (busy, idle) = (slow_tab(), slow_tab())
  idle.click("Pause")
  wait(26s)
  busy.close()
  idle.click("Jade")
  idle.reload()
  expect under_the_leak(idle) == "A stalagmite, 1 row tall."
}

test "a stalagmite that's chiseled away isn't brought back by another running tab" {
  set_time_limit(120s)
  (first, second) = (slow_tab(), slow_tab())
  wait(26s)
  expect under_the_leak(first) == "A stalagmite, 1 row tall."
  press_all(first, "enter")
  first.close()
  wait(5s)
  second.reload()
  expect under_the_leak(second) == "Open air."
}

data SavedFloor { lime: Map<Int, Int> }
SavedFloor is Json

// How many drops have gone into this tab's stalagmites. Choosing a mineral makes it save them.
fn all_lime(tab: BrowserTab) -> Int {
  tab.click("Amethyst")
  json.decode<SavedFloor>(tab.stored(:local, "floor") else "").lime.values().sum()
}

fn drained(tab: BrowserTab) -> Int { tally(tab)[2].to_int() else panic("the tally has numbers") }

// None of these takes anything from a stalagmite.
type Harmless = retune | hurry | tap_a_ledge | undo | redo | pause_or_play

fn perform(tab: BrowserTab, step: Harmless) {
  match step {
    :retune => tab.click("Jade")
    :hurry => if tab.is_enabled("Faster leak") { tab.click("Faster leak") }
    :tap_a_ledge => press_all(tab, "escape 2 down enter")
    :undo => press_all(tab, "ctrl+z")
    :redo => press_all(tab, "ctrl+shift+z")
    :pause_or_play => press_all(tab, "p")
  }
}

test "the stalagmites keep every drop, whatever is done and undone" {
  set_time_limit(5m)
  change = each(Harmless.retune, Harmless.hurry, Harmless.tap_a_ledge)
  steps = [change, Harmless.all[each(0..6)], Harmless.undo, each(Harmless.undo, Harmless.redo)]
  tab = slow_tab()
  wait(1s)
  for step in steps {
    perform(tab, step)
    wait(800ms)
  }

  expect all_lime(tab) == drained(tab)
}

test "tabs that take turns grow one floor, even if one begins on a visit" {
  set_time_limit(5m)
  (turns, starts_over) = ([each(0, 1), each(0, 1), each(0, 1)], each(false, true))
  tabs = [slow_tab(), slowed(showing(cave_of([])))]
  for tab in tabs { tab.click("Pause") }

  var expected = 0
  for index, turn in turns {
    tab = tabs[turn]
    if tab.is_visible("Back to mine") { tab.click("Back to mine") }
    if starts_over and index == 1 {
      tab.click("Start over")
      expected = 0
    }

    earlier = drained(tab)
    tab.click("Play")
    wait(2s)
    tab.click("Pause")
    expected += drained(tab) - earlier
    expect all_lime(tab) == expected
  }
}

fn count_after_reload(tab: BrowserTab) -> Int {
  tab.reload()
  press_all(tab, "down up")
  count_shown(tab)
}

fn patters() -> Int { Speaker.sounds.count(sound => sound.timbre == :patter) }

test "a piece's count is saved every five seconds" {
  expect count_after_reload(paused_after(8)) == 6
}

test "a stage that's kept outlasts a reload, and crumbles on time once it's let grow" {
  set_time_limit(120s)
  tab = paused_after(130)
  press_all(tab, "g p")
  (kept_floor, earlier) = (tab.stored(:local, "floor"), drained(tab))
  wait(400s)
  expect count_shown(tab) == 130 and drained(tab) == earlier + 500
  expect tab.stored(:local, "floor") == kept_floor
  expect count_after_reload(tab) == 130 and not tab.is_checked("Let it grow")

  tab.click("Turn the sound on")
  press_all(tab, "g escape down up")
  wait(800ms * 99)
  expect count_shown(tab) == 229 and patters() == 0
  wait(800ms)
  expect count_shown(tab) == 0 and patters() == 1
}

// Opens what the page saved before pieces had stalagmites, and then these, if there are any.
fn opened_with(spires: Text?) -> BrowserTab {
  tab = slowed(open_blank_tab())
  pieces = [
    `[{"column": 0, "row": 3}, {"hollow": 4}]`,
    `[{"column": 2, "row": 0}, {"ledge": "both"}]`,
    `[{"column": 2, "row": 2}, {"cup": 3}]`,
    `[{"column": 2, "row": 3}, {"ledge": "both"}]`,
    `[{"column": 2, "row": 5}, {"ledge": "both"}]`,
  ].join(",")
  tab.store(
    :local,
    "layout",
    `{"cavern": "nook", "leak": "steady", "mineral": "moonstone", "pieces": [` + pieces + "]}",
  )
  tab.store(:local, "floor", `{"lime": [[0, 100]]}`)
  if spires is some(text) { tab.store(:local, "spires", text) }
  tab.visit("/")
  press_all(tab, "down up")
  tab
}

test "an old save keeps its pieces and its floor, with bare pieces and the switch on" {
  tab = opened_with(none)
  expect notes(tab) == ["D5"] and count_shown(tab) == 0 and tab.is_checked("Let it grow")
  expect under_the_leak(tab) == "A stalagmite, 2 rows tall."
}

test "one impossible count refuses all that were saved with it, and leaves the rest of the cave" {
  (column, row, base, count, is_possible) = each(
    (2, 5, "ledge", 169, true),
    (2, 5, "ledge", 170, false),
    (2, 5, "ledge", -1, false),
    (2, 5, "hollow", 200, false),
    (2, 0, "ledge", 5, false),
    (2, 2, "ledge", 5, false),
    (2, 3, "ledge", 5, false),
    (1, 3, "ledge", 5, false),
  )
  possible = `[{"column": 0, "row": 3}, {"base": "hollow", "count": 229}]`
  other = json.fill(`[{"column": ?, "row": ?}, {"base": ?, "count": ?}]`, column, row, base, count)
  tab = opened_with(`{"standing": [` + possible + "," + other + "]}")
  expect count_shown(tab) == if is_possible { 229 } else { 0 }
  expect notes(tab) == ["D5"] and under_the_leak(tab) == "A stalagmite, 2 rows tall."
}

test "another tab loses a count when it's taken away, and gets it back by Undo" {
  first = paused_after(20)
  second = slow_tab("p down up")
  press_all(first, each("delete", "down delete up", "3 enter"))
  expect count_shown(second) == 0
  press_all(first, "ctrl+z")
  expect count_shown(second) == 20
}

test "a running tab doesn't bring back a stalagmite that's chiseled off a piece" {
  first = paused_after(70)
  second = slow_tab("p down up")
  press_all(second, "p")
  wait(3s)
  press_all(first, "delete")
  wait(3s)
  expect count_shown(second) == 4 and count_shown(first) == 3
}

test "in two running tabs, a count falls only when it crumbles, and that's never taken back" {
  set_time_limit(120s)
  saved = json.fill(
    `{"standing": [[{"column": 0, "row": 3}, {"base": "hollow", "count": ?}]]}`,
    each(219, 224),
  )
  tabs = [opened_with(saved), slow_tab("p down up")]
  wait(each(300ms, 4100ms))
  press_all(tabs[1], "p")
  var counts = tabs.map(count_shown), falls = [0, 0]
  for _ in 0..75 {
    wait(200ms)
    for index, tab in tabs {
      earlier = replace(edit counts[index], count_shown(tab))
      if counts[index] < earlier { falls[index] += 1 }
    }
  }

  expect falls == [1, 1] and counts.all(count => count < 60)
}

test "a crumbled stalagmite isn't raised again by a tab that's a few drops behind" {
  behind =
    opened_with(`{"standing": [[{"column": 0, "row": 3}, {"base": "hollow", "count": 226}]]}`)
  ahead = slow_tab("p down up")
  press_all(ahead, "p")
  wait(1s)
  press_all(behind, "p")
  wait(3500ms)
  expect count_shown(behind) == 227 and count_shown(ahead) == 1

  // Each change saves its own tab's counts.
  behind.click("Jade")
  ahead.click("Amber")
  expect count_after_reload(behind) == 1
}

test "the switch keeps the stage of its own tab, though another had grown further" {
  // The last save was at 56, and the second tab starts from there.
  first = paused_after(57)
  second = slow_tab("p down up")
  press_all(second, "p")
  wait(4500ms)
  expect count_shown(second) == 61
  press_all(first, "g")
  kept_floor = first.stored(:local, "floor")
  wait(6s)
  expect count_shown(first) == 57 and count_shown(second) == 57
  expect first.stored(:local, "floor") == kept_floor
}

test "what grows on a piece during another tab's visit is waiting at home" {
  away = slowed(showing(cave_of([])))
  _ = paused_after(8)
  away.click("Back to mine")
  press_all(away, "down up")
  expect count_shown(away) == 6
}

fn drag_through(tab: BrowserTab, cells: [(Int, Int)]) {
  for index, (column, row) in cells {
    point(tab, column, row)
    if index == 0 { tab.pointer_down() }
  }

  tab.pointer_up()
}

test "putting a piece back leaves another tab's Undo, and really moving it doesn't" {
  first = slow_tab()
  for (column, row) in [(-2, 1), (2, 1), (0, 3)] { tap(first, column, row) }
  press_at(first, 0, 3, "delete")
  last_column = each(-2, -1)
  drag_through(slow_tab(), [(-2, 1), (-1, 1), (last_column, 1)])
  expect first.is_enabled("Undo") == (last_column == -2)
  press_all(first, "ctrl+z")
  expect notes(first).size == if last_column == -2 { 3 } else { 2 }
}

type Idle =
  | put_back
  | drop_on_another
  | keep_in_another_order
  | choose_the_same_mineral
  | chisel_air
  | pare_air
  | visit_and_return
  | reload

fn do_nothing(tab: BrowserTab, step: Idle) {
  match step {
    :put_back => drag_through(tab, [(-2, 1), (-1, 1), (-2, 1)])
    :drop_on_another => drag_through(tab, [(-2, 1), (2, 1)])
    :keep_in_another_order => {
      var cave = Cave {}
      for column in [2, -2] { cave.layout.set(Cell { column, row: 1 }, :hollow(4)) }
      tab.visit(address_of(cave))
      press_all(tab, "p")
      keep(tab)
    }
    :choose_the_same_mineral => tab.click("Moonstone")
    :chisel_air => press_all(tab, "escape down delete")
    :pare_air => {
      press_all(tab, "4")
      tab.click("Pare")
      press_all(tab, "escape down enter")
    }
    :visit_and_return => {
      choose_example(tab, "The Music Box")
      tab.click("Back to mine")
    }
    :reload => tab.reload()
  }
}

test "whatever leaves the cave as it was leaves every tab's Undo and Redo" {
  set_time_limit(3m)
  (first, second) = (slow_tab("p"), slow_tab("p"))
  for (column, row) in [(-2, 1), (2, 1), (0, 3)] { tap(first, column, row) }
  first.click("Undo")
  before = cave_shown(first)
  for step in Idle.all {
    do_nothing(second, step)

    // A tab that's loaded again has no history to keep.
    if step is not :keep_in_another_order | :reload { do_nothing(first, step) }
    expect first.is_enabled("Undo") and first.is_enabled("Redo")
  }

  expect cave_shown(first) == before
  first.click("Redo")
  expect notes(first).size == 3
  for _ in 0..3 { first.click("Undo") }
  expect notes(first) == [] and first.is_disabled("Undo")
}

test "a cave that was replaced comes back exactly, though another tab has grown the other" {
  set_time_limit(120s)
  first = open_blank_tab()
  open_and_keep(first, lone_stone(3, count: 130))
  press_all(first, "p")
  mine = cave_shown(first)
  if each(true, false) {
    first.click("Start over")
  } else {
    choose_example(first, "The Music Box")
    keep(first)
  }

  second = slow_tab()
  wait(each(4s, 9s))
  press_all(second, "p")
  first.click("Undo")
  second.click("Jade")
  for tab in [first, second] {
    shown = cave_shown(tab)
    expect shown.floor == mine.floor and shown.spires == mine.spires
  }
}
