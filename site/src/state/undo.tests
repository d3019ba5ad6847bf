// Undo and Redo in one tab. rules/history.tests tries longer runs of them, without the page.
import test_tabs { BrowserTab, open_blank_tab, open_tab, wait }
import ../helpers {
  FakeSpeaker, all_lime, cave_shown, count_on, drained, lone_stone, notes, open_and_keep, press_all,
  slow_tab, tally, tap, under_the_leak,
}
import ../rules/floor { Floor }
import ../sound/speaker { Speaker }

with test_tabs, Speaker = FakeSpeaker {}

test "Undo and Redo go through each change, even starting over" {
  tab = open_tab("/")
  tab.click("Moonstone")
  expect tab.is_disabled("Undo") and tab.is_disabled("Redo")
  tap(tab, 0, 1)
  tap(tab, 0, 2)
  tab.click("Start over")
  expect notes(tab) == []
  tab.click("Undo")
  expect notes(tab) == ["E4"]
  tab.click("Undo")
  expect notes(tab) == ["D5"]
  tab.click("Redo")
  expect notes(tab) == ["E4"]
}

test "undoing a cup spills its water, and loses none" {
  tab = open_tab("/")
  tab.click("Cup")
  tap(tab, 0, 0)
  wait(1250ms)
  expect tally(tab) == ["0", "2", "0", "2"]
  tab.click("Undo")
  expect tally(tab) == ["2", "0", "0", "2"]
}

test "Undo leaves a stalagmite that has grown since the change" {
  set_time_limit(120s)
  tab = slow_tab()
  tab.click("Jade")
  wait(26s)
  tab.click("Undo")
  expect under_the_leak(tab) == "A stalagmite, 1 row tall."
}

// None of these takes anything from a stalagmite.
type Harmless = retune | hurry | tap_a_ledge | undo | redo | pause_or_play

fn perform(tab: BrowserTab, step: Harmless) {
  match step {
    :retune => tab.click("Jade")
    :hurry => if tab.is_enabled("Faster leak") { tab.click("Faster leak") }
    :tap_a_ledge => press_all(tab, "escape 2 down enter")
    :undo => press_all(tab, "ctrl+z")
    :redo => press_all(tab, "ctrl+shift+z")
    :pause_or_play => press_all(tab, "p")
  }
}

test "the stalagmites keep every drop, whatever is done and undone" {
  set_time_limit(5m)
  change = each(Harmless.retune, Harmless.hurry, Harmless.tap_a_ledge)
  steps = [change, Harmless.all[each(0..6)], Harmless.undo, each(Harmless.undo, Harmless.redo)]
  tab = slow_tab()
  wait(1s)
  for step in steps {
    perform(tab, step)
    wait(800ms)
  }

  expect all_lime(tab) == drained(tab)
}

// Whether it's growing, the count at (0, 3), and the floor's drops in column 0.
fn stage(tab: BrowserTab) -> (Bool, Int, Int) {
  lime = cave_shown(tab).floor.lime_in(0)
  (tab.is_checked("Let it grow"), count_on(tab, 0, 3), lime)
}

test "undoing a Keep gives back the player's own stalagmites, and Redo the friend's" {
  tab = open_blank_tab()
  open_and_keep(tab, lone_stone(3, count: 130, lime: 95, is_growing: false))
  open_and_keep(tab, lone_stone(3, count: 222, lime: 90))
  wait(15s)
  tab.click("Pause")
  friends = stage(tab)
  expect friends is (true, 1..=20, 100..=110)
  tab.click("Undo")
  expect stage(tab) == (false, 130, 95)
  tab.click("Redo")
  expect stage(tab) == friends
  tab.click("Undo")
  expect stage(tab) == (false, 130, 95)
  tab.reload()
  expect stage(tab) == (false, 130, 95)
}

test "undoing Start over leaves nothing of what grew in the empty cave" {
  set_time_limit(120s)
  tab = open_blank_tab()
  open_and_keep(tab, lone_stone(3, count: 130, is_growing: false))
  tab.click("Start over")
  wait(30s)
  tab.click("Undo")
  expect stage(tab) == (false, 130, 0) and cave_shown(tab).floor == Floor()
}
