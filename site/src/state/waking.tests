// A frozen tab hears nothing until it wakes, so here the tab that goes on is in another browser.
// site/test/freeze.py freezes real ones.
import random
import test_tabs { BrowserTab, open_blank_tab, wait }
import ../helpers {
  FakeSpeaker, cave_shown, count_on, lone_stone, notes, open_and_keep, press_all, press_at,
  slow_tab, slowed,
}
import ../sound/speaker { Speaker }

with test_tabs, Speaker = FakeSpeaker {}

fn copy_storage(from: BrowserTab, to: BrowserTab) {
  for key in from.stored_keys(:local) {
    to.store(:local, key, from.stored(:local, key), is_heard: false)
  }
}

fn opened_beside(frozen: BrowserTab) -> BrowserTab {
  other = slowed(open_blank_tab(browser: "awake"))
  copy_storage(frozen, other)
  other.visit("/")
  other
}

// As in Chromium, all that the other tab saved is there before the first of these keys is heard of.
fn wake(frozen: BrowserTab, other: BrowserTab, keys: Str) {
  copy_storage(other, frozen)
  for key in keys.words() {
    // A write isn't heard unless it changes the text.
    frozen.store(:local, key, none, is_heard: false)
    frozen.store(:local, key, other.stored(:local, key))
  }
}

test "a tab that wakes has the cave that another kept meanwhile, and grows it on" {
  frozen = slow_tab()
  press_at(frozen, 0, 6, "enter p")
  other = opened_beside(frozen)
  wait(7s)
  open_and_keep(other, lone_stone(2, count: 130, lime: 800))
  wake(frozen, other, "floor spires layout")
  other.close()
  expect notes(frozen) == ["D5"] and count_on(frozen, 0, 2) == 130
  expect cave_shown(frozen).floor.lime_in(0) == 800

  frozen.click("Play")
  wait(6s)
  frozen.reload()
  expect count_on(frozen, 0, 2) > 130 and cave_shown(frozen).floor.lime_in(0) == 800
}

test "a tab that wakes has the count of a stone that another set meanwhile" {
  frozen = slow_tab()
  press_at(frozen, 0, 5, "enter p")
  other = opened_beside(frozen)
  wait(7s)
  press_at(other, 0, 2, "enter")
  wait(25s)
  wake(frozen, other, "floor spires layout")
  other.reload()

  // Its drops land from 7.1 s on, and the last save is at 30 s.
  expect count_on(frozen, 0, 2) == 29 and count_on(other, 0, 2) == 29
}

type Step = run | tap | chisel | switch_growth | start_over | keep | undo

fn perform(tab: BrowserTab, step: Step, edit dice: random.Rng) {
  row = 2 + dice.below(5)
  match step {
    :run => wait(1s * (1 + dice.below(6)))
    :tap | :chisel => {
      press_at(tab, 0, row, if step == :tap { "enter" } else { "delete" })
    }
    :switch_growth => press_all(tab, "g")
    :start_over => tab.click("Start over")
    :keep => {
      (count, lime) = (dice.below(230), dice.below(801))
      open_and_keep(tab, lone_stone(row, count: count, lime: lime))
    }
    :undo => press_all(tab, "ctrl+z")
  }
}

test "a tab wakes to just what was last saved, whatever it missed and in any order" {
  set_time_limit(3m)
  seed = each(0..14)
  var dice = random.new(u32(seed))
  frozen = open_blank_tab()
  for step in [Step.keep, Step.run] { perform(frozen, step, edit dice) }
  frozen.click("Pause")

  // Only the browser can tell a tab that it slept through one save, so this one misses two or more.
  other = opened_beside(frozen)
  other.click("Jade")
  other.click("Amber")
  for _ in 0..seed % 4 { perform(other, Step.all[dice.below(7)], edit dice) }
  perform(other, Step.all[seed % 7], edit dice)
  other.click("Pause")
  var keys = other.stored_keys(:local)
  dice.shuffle(edit keys)
  wake(frozen, other, keys.join(" "))

  other.reload()
  saved = cave_shown(other)
  expect cave_shown(frozen) == saved
  frozen.click("Jade")
  frozen.reload()
  expect cave_shown(frozen).floor == saved.floor and cave_shown(frozen).spires == saved.spires
}

test "a tab that hasn't yet heard of a save doesn't save over it, or build on what it replaced" {
  frozen = slow_tab()
  press_at(frozen, 0, 6, "enter p")
  other = opened_beside(frozen)
  open_and_keep(other, lone_stone(2, count: 130, lime: 800))
  copy_storage(other, frozen)
  other.close()
  press_all(frozen, each("g", "ctrl+z", "p"))
  wait(6s)
  frozen.reload()
  expect count_on(frozen, 0, 2) >= 130 and cave_shown(frozen).floor.lime_in(0) == 800
}
