import test_tabs { css, open_tab }
import ../helpers { FakeSpeaker, hints_shown, notes, point, press_all, readout, tap }
import ../sound/speaker { Speaker }

with test_tabs, Speaker = FakeSpeaker {}

test "a cave can be built with the keyboard alone" {
  tab = open_tab("/")
  press_all(tab, "down enter right right enter")
  expect notes(tab) == ["D5", "D5"]
  press_all(tab, "shift+left")
  expect notes(tab) == ["E4"]
  press_all(tab, "delete 3 space")
  expect notes(tab) == ["D5"] and readout(tab) == "A cup that tips on drop 3."
  press_all(tab, "ctrl+z ctrl+z")
  expect notes(tab) == ["E4"]
  press_all(tab, "ctrl+shift+z p")
  expect notes(tab) == ["D5"] and tab.is_visible("Play")
}

test "a carried piece stops at the wall, and the cursor stays with one that's blocked" {
  tab = open_tab("/")
  press_all(
    tab,
    "down enter shift+left shift+left shift+left shift+left shift+up shift+down shift+down",
  )
  expect tab.attribute(css(".note"), "transform") == "translate(-300 450)"
  press_all(tab, "right 3 enter shift+left")
  expect readout(tab) == "A cup that tips on drop 3."
}

test "Escape cancels a drag" {
  tab = open_tab("/")
  tap(tab, 0, 1)
  tab.pointer_down()
  point(tab, 2, 2)
  tab.press("escape")
  point(tab, 2, 3)
  tab.pointer_up()
  expect tab.attribute(css(".note"), "transform") == "translate(0 150)"
}

test "a piece that's undone in the middle of its drag doesn't come back" {
  tab = open_tab("/")
  tap(tab, 0, 1)
  tab.pointer_down()
  point(tab, 2, 2)
  tab.press("ctrl+z")
  tab.pointer_up()
  expect notes(tab) == [] and hints_shown(tab) == ["That piece has gone."]
  tab.click("Redo")
  expect tab.attribute(css(".note"), "transform") == "translate(0 150)"
}

test "holding any key but an arrow, Undo or Redo does no more than pressing it" {
  tab = open_tab("/")
  press_all(tab, "down enter down enter")
  key = each("p", "g", "enter", "space", "delete", "backspace", "escape", "1", "2", "3", "4")
  tab.key_down(key)
  pressed = tab.screen()
  tab.key_repeat(key)
  expect tab.screen() == pressed and tab.is_visible("Play") == (key == "p")
  expect tab.is_checked("Let it grow") == (key != "g")
}

test "the help opens and closes" {
  tab = open_tab("/")
  tab.click("How it works")
  expect tab.is_visible("Pause or play")
  expect tab.is_visible("Stalagmites on pieces") and tab.is_visible("Let it grow, or not")
  expect ["Remove clears away", "Pare makes"].all(words => tab.has_text(css(".help"), words))
  tab.press("escape")
  expect not tab.is_visible("Pause or play")
}
