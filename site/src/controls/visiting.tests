import test_tabs { BrowserTab, open_tab, wait }
import ../helpers {
  FakeSpeaker, cave_of, choose_example, notes, pause_when, press_all, showing, slow_tab, tally,
}
import ../sound/speaker { Speaker }

with test_tabs, Speaker = FakeSpeaker {}

const staircase: List<Text> = ["A5", "F♯5", "G5", "D5", "C5", "A4", "G4", "D4", "A3"]

fn visiting_from_one_hollow() -> BrowserTab {
  tab = slow_tab("down enter")
  choose_example(tab, "The Jade Staircase")
  expect notes(tab) == staircase and tab.is_disabled("Undo")
  tab
}

test "nothing done on a visit touches the player's own cave" {
  tab = visiting_from_one_hollow()
  slots = ["layout", "floor", "spires"]
  saved = slots.map(slot => tab.stored(:local, slot))
  tab.click("Start over")
  wait(6s)
  choose_example(tab, "The Music Box")
  tab.click("Leave")
  expect notes(tab).size == 8
  expect slots.map(slot => tab.stored(:local, slot)) == saved
  tab.click("Back to mine")
  expect notes(tab) == ["D5"]
  tab.click("Undo")
  expect notes(tab) == []
}

test "a visited cave is kept only once that's confirmed" {
  tab = visiting_from_one_hollow()
  answer = each("Cancel", "Replace mine")
  tab.click("Keep this cave")
  tab.click(answer)
  tab.reload()
  expect notes(tab) == if answer == "Cancel" { ["D5"] } else { staircase }
}

test "keeping a cave can be undone" {
  tab = visiting_from_one_hollow()
  helpers.keep(tab)
  expect not tab.is_visible("Back to mine")
  tab.click("Undo")
  expect notes(tab) == ["D5"]
}

// Returns the tally at which it's paused.
fn play_ten_drops_of_music_box(tab: BrowserTab) -> List<Text> {
  choose_example(tab, "The Music Box")
  tab.click("Play")
  pause_when(tab, figures => figures[3] == "10")
  tally(tab)
}

test "the player's own water waits at home, and a cave that's kept brings its own" {
  tab = slow_tab("down enter")
  pause_when(tab, figures => figures[3] == "3")
  at_home = tally(tab)
  _ = play_ten_drops_of_music_box(tab)
  tab.click("Back to mine")
  expect tally(tab) == at_home and tab.is_enabled("Undo")

  away = play_ten_drops_of_music_box(tab)
  helpers.keep(tab)
  expect tally(tab) == away and tab.is_checked("Let it grow")
  tab.reload()
  expect tally(tab) == ["0", "0", "0", "0"] and notes(tab).size == 8
}

test "what another tab builds during a visit is waiting at home" {
  tab = visiting_from_one_hollow()
  press_all(open_tab("/"), "down right enter")
  expect notes(tab) == staircase
  tab.click("Back to mine")
  expect notes(tab) == ["E4"] and tab.is_disabled("Undo")
}

test "what was built on a visit isn't thrown away without a question" {
  tab = visiting_from_one_hollow()
  press_all(tab, "down enter")
  built = notes(tab)
  expect built != staircase
  if each(true, false) { tab.click("Back to mine") } else { choose_example(tab, "The Music Box") }
  expect notes(tab) == built and tab.is_visible("Leave this cave?")
  tab.click("Cancel")
  expect notes(tab) == built
  tab.click("Back to mine")
  tab.click("Leave")
  expect notes(tab) == ["D5"]
}

test "the browser asks before a reload just if a visited cave has been changed" {
  (keys, count) = each(("down", 0), ("down enter", 1), ("down enter ctrl+z", 0))
  tab = showing(cave_of(["a"]))
  press_all(tab, keys)
  tab.reload()
  expect tab.browser_messages().size == count
}

test "growing and crumbling don't make a visit ask before it's left" {
  set_time_limit(120s)
  tab = visiting_from_one_hollow()
  choose_example(tab, "The Music Box")
  tab.hide()
  wait(210s)
  tab.show()
  expect Speaker.sounds.any(sound => sound.timbre == :patter)
  tab.click("Back to mine")
  expect notes(tab) == ["D5"]
}
