// A frozen tab hears nothing until it wakes, so here the tab that goes on is in another browser.
// site/test/freeze.py freezes real ones.
import test_tabs { BrowserTab, open_blank_tab, open_tab, wait }
import ../helpers { FakeSpeaker, aim, cave_shown, count_on, notes, open_and_keep, press_all }
import ../sound/speaker { Speaker }

with test_tabs, Speaker = FakeSpeaker {}

fn copy_storage(from: BrowserTab, to: BrowserTab) {
  for key in from.stored_keys(:local) {
    to.store(:local, key, from.stored(:local, key), is_heard: false)
  }
}

fn opened_beside(frozen: BrowserTab) -> BrowserTab {
  other = open_blank_tab(browser: "awake")
  copy_storage(frozen, other)
  other.visit("/")
  other.set_frame_rate(1)
  other
}

// As in Chromium, all that the other tab saved is there before the first of these keys is heard of.
fn wake(frozen: BrowserTab, other: BrowserTab, keys: Str) {
  copy_storage(other, frozen)
  for key in keys.words() {
    // A write isn't heard unless it changes the text.
    frozen.store(:local, key, none, is_heard: false)
    frozen.store(:local, key, other.stored(:local, key))
  }
}

fn paused_with_stone(row: Int) -> BrowserTab {
  tab = open_tab("/")
  tab.set_frame_rate(1)
  aim(tab, 0, row)
  press_all(tab, "enter p")
  tab
}

test "a tab that wakes has the cave that another kept meanwhile, and grows it on" {
  frozen = paused_with_stone(6)
  other = opened_beside(frozen)
  wait(7s)
  open_and_keep(other, "2acadcd1130000000000000000000000800000000000000000000000")
  wake(frozen, other, "floor spires layout")
  other.close()
  expect notes(frozen) == ["D5"] and count_on(frozen, 0, 2) == 130
  expect cave_shown(frozen).floor.lime_in(0) == 800

  frozen.click("Play")
  wait(6s)
  frozen.reload()
  expect count_on(frozen, 0, 2) > 130 and cave_shown(frozen).floor.lime_in(0) == 800
}

test "a tab that wakes has the count of a stone that another set meanwhile" {
  frozen = paused_with_stone(5)
  other = opened_beside(frozen)
  wait(7s)
  aim(other, 0, 2)
  press_all(other, "enter")
  wait(25s)
  wake(frozen, other, "floor spires layout")
  expect count_on(frozen, 0, 2) == 28
}
