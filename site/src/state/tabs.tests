// Open tabs share one cave: its pieces, the floor's stalagmites, and the counts on the pieces.
// waking.tests has the tabs that have missed a save.
import json
import test_tabs { BrowserTab, open_blank_tab, wait }
import ../helpers {
  FakeSpeaker, all_lime, cave_of, count_after_reload, count_shown, drained, lone_stone, notes,
  paused_after, press_all, showing, slow_tab, slowed, under_the_leak,
}
import ../rules/cave { Cave }
import ../sound/speaker { Speaker }

with test_tabs, Speaker = FakeSpeaker {}

test "two running tabs build one cave, and neither undoes the other's work" {
  (first, second) = (slow_tab(), slow_tab())
  press_all(first, "down enter")
  press_all(second, "down right enter")
  wait(6s)
  expect notes(first) == ["E4"] and first.is_disabled("Undo")
  second.reload()
  expect notes(second) == ["E4"]
}

test "a tab that was left paused doesn't erase the stalagmites that grew in another" {
  set_time_limit(120s)
  (busy, idle) = (slow_tab(), slow_tab())
  idle.click("Pause")
  wait(26s)
  busy.close()
  idle.click("Jade")
  idle.reload()
  expect under_the_leak(idle) == "A stalagmite, 1 row tall."
}

test "a stalagmite that's chiseled away isn't brought back by another running tab" {
  set_time_limit(120s)
  (first, second) = (slow_tab(), slow_tab())
  wait(26s)
  expect under_the_leak(first) == "A stalagmite, 1 row tall."
  press_all(first, "enter")
  first.close()
  wait(5s)
  second.reload()
  expect under_the_leak(second) == "Open air."
}

test "tabs that take turns grow one floor, even if one begins on a visit" {
  set_time_limit(5m)
  (turns, starts_over) = ([each(0, 1), each(0, 1), each(0, 1)], each(false, true))
  tabs = [slow_tab(), slowed(showing(cave_of([])))]
  for tab in tabs { tab.click("Pause") }

  var expected = 0
  for index, turn in turns {
    tab = tabs[turn]
    if tab.is_visible("Back to mine") { tab.click("Back to mine") }
    if starts_over and index == 1 {
      tab.click("Start over")
      expected = 0
    }

    earlier = drained(tab)
    tab.click("Play")
    wait(2s)
    tab.click("Pause")
    expected += drained(tab) - earlier
    expect all_lime(tab) == expected
  }
}

test "a running tab doesn't bring back a stalagmite that's chiseled off a piece" {
  first = paused_after(70)
  second = slow_tab("p down up")
  press_all(second, "p")
  wait(3s)
  press_all(first, "delete")
  wait(3s)
  expect count_shown(second) == 4 and count_shown(first) == 3
}

// Opens a saved stone in row 3 that has this count, with the cursor on its stalagmite.
fn opened_at(count: Int) -> BrowserTab {
  Cave { layout, floor, spires } = lone_stone(3, count: count, lime: 100)
  tab = slowed(open_blank_tab())
  tab.store(:local, "layout", json.encode(layout))
  tab.store(:local, "floor", json.encode(floor))
  tab.store(:local, "spires", json.encode(spires))
  tab.visit("/")
  press_all(tab, "down up")
  tab
}

test "in two running tabs, a count falls only when it crumbles, and that's never taken back" {
  set_time_limit(120s)
  tabs = [opened_at(each(219, 224)), slow_tab("p down up")]
  wait(each(300ms, 4100ms))
  press_all(tabs[1], "p")
  var counts = tabs.map(count_shown), falls = [0, 0]
  for _ in 0..75 {
    wait(200ms)
    for index, tab in tabs {
      earlier = replace(edit counts[index], count_shown(tab))
      if counts[index] < earlier { falls[index] += 1 }
    }
  }

  expect falls == [1, 1] and counts.all(count => count < 60)
}

test "a crumbled stalagmite isn't raised again by a tab that's a few drops behind" {
  behind = opened_at(226)
  ahead = slow_tab("p down up")
  press_all(ahead, "p")
  wait(1s)
  press_all(behind, "p")
  wait(3500ms)
  expect count_shown(behind) == 227 and count_shown(ahead) == 1

  // Each change saves its own tab's counts.
  behind.click("Jade")
  ahead.click("Amber")
  expect count_after_reload(behind) == 1
}

test "the switch keeps the stage of its own tab, though another had grown further" {
  // The last save was at 56, and the second tab starts from there.
  first = paused_after(57)
  second = slow_tab("p down up")
  press_all(second, "p")
  wait(4500ms)
  expect count_shown(second) == 61
  press_all(first, "g")
  kept_floor = first.stored(:local, "floor")
  wait(6s)
  expect count_shown(first) == 57 and count_shown(second) == 57
  expect first.stored(:local, "floor") == kept_floor
}

test "what grows on a piece during another tab's visit is waiting at home" {
  away = slowed(showing(cave_of([])))
  _ = paused_after(8)
  away.click("Back to mine")
  press_all(away, "down up")
  expect count_shown(away) == 6
}
