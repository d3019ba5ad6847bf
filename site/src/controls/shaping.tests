import test_tabs { css, open_tab, wait }
import ../helpers { FakeSpeaker, notes, slow_tab, tally, tap }
import ../sound/speaker { Speaker }

with test_tabs, Speaker = FakeSpeaker {}

test "a larger cavern has a longer echo" {
  tab = open_tab("/")
  tab.click("Turn the sound on")
  expect tab.texts(css("output"))[0] == "Nook 1.6 s echo" and tab.is_disabled("Smaller cavern")
  for _ in 0..4 { tab.click("Larger cavern") }
  expect tab.texts(css("output"))[0] == "Cathedral 8.0 s echo" and tab.is_disabled("Larger cavern")
  tab.click("Undo")
  expect Speaker.caverns == [:nook, :chamber, :gallery, :hall, :cathedral, :hall]
}

test "the cavern won't close over a piece, and says why" {
  tab = open_tab("/")
  tab.click("Larger cavern")
  tap(tab, 4, 3)
  tab.click("Smaller cavern")
  expect tab.is_visible("Move the pieces away from the walls and the floor first.")
  expect tab.texts(css("output"))[0] == "Chamber 2.6 s echo" and notes(tab) == ["D5"]
}

test "the leak drips as often as it says" {
  set_time_limit(120s)
  tab = slow_tab()
  (button, presses, count) =
    each(("Faster leak", 2, 150), ("Slower leak", 1, 50), ("Slower leak", 2, 30))
  for _ in 0..presses { tab.click(button) }
  expect tab.is_visible("{count} drops a minute")
  wait(1m)
  expect tally(tab)[3] == "{count}"
}

test "another mineral retunes the hollows" {
  tab = open_tab("/")
  tab.click("2")
  tap(tab, 0, 0)
  tab.click("Amber")
  wait(1s)
  expect notes(tab) == ["F♯5"] and Speaker.sounds.map(sound => sound.note) == [79, 78]
}
