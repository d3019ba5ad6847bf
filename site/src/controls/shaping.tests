import test_tabs { css, open_blank_tab, open_tab, wait }
import ../helpers {
  FakeSpeaker, cave_of, cave_shown, notes, open_and_keep, press_at, readout, slow_tab, tally, tap,
}
import ../sound/speaker { Speaker }

with test_tabs, Speaker = FakeSpeaker {}

test "a larger cavern has a longer echo" {
  tab = open_tab("/")
  tab.click("Turn the sound on")
  expect tab.texts(css("output"))[0] == "Nook 1.6 s echo" and tab.is_disabled("Smaller cavern")
  for _ in 0..4 { tab.click("Larger cavern") }
  expect tab.texts(css("output"))[0] == "Cathedral 8.0 s echo" and tab.is_disabled("Larger cavern")
  tab.click("Undo")
  expect Speaker.caverns == [:nook, :chamber, :gallery, :hall, :cathedral, :hall]
}

test "the cavern won't close over a piece, and says why" {
  tab = open_tab("/")
  tab.click("Larger cavern")
  tap(tab, 4, 3)
  tab.click("Smaller cavern")
  expect tab.is_visible("Move the pieces away from the walls and the floor first.")
  expect tab.texts(css("output"))[0] == "Chamber 2.6 s echo" and notes(tab) == ["D5"]
}

test "a smaller cavern snaps off a stalagmite under a piece, and keeps one beyond its walls" {
  var cave = cave_of([".", ".", ".", ".", ".", ".", "d"], cavern: :chamber, is_growing: false)
  expect cave.floor.set(cave.layout, 0, 95) and cave.floor.set(cave.layout, 4, 300)
  tab = open_blank_tab()
  open_and_keep(tab, cave)
  tab.click("Smaller cavern")
  tab.reload()
  tab.click("Larger cavern")
  floor = cave_shown(tab).floor
  expect floor.lime_in(0) == 29 and floor.lime_in(4) == 300
  press_at(tab, 4, 7, "4")
  expect readout(tab) == "A stalagmite, 3 rows tall."
}

test "the leak drips as often as it says" {
  set_time_limit(120s)
  tab = slow_tab()
  (button, presses, count) =
    each(("Faster leak", 2, 150), ("Slower leak", 1, 50), ("Slower leak", 2, 30))
  for _ in 0..presses { tab.click(button) }
  expect tab.is_visible("{count} drops a minute")
  wait(1m)
  expect tally(tab)[3] == "{count}"
}

test "another mineral retunes the hollows" {
  tab = open_tab("/")
  tab.click("2")
  tap(tab, 0, 0)
  tab.click("Amber")
  wait(1s)
  expect notes(tab) == ["F♯5"] and Speaker.sounds.map(sound => sound.note) == [79, 78]
}
