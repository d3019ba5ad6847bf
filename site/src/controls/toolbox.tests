import test_tabs { BrowserTab, css, open_tab, wait }
import ../helpers {
  FakeSpeaker, cave_of, choose, count_shown, hints_shown, notes, paused_after, press_all, readout,
  showing, slow_tab, tally, tap,
}
import ../rules/tuning { note_name }
import ../sound/speaker { Speaker }

with test_tabs, Speaker = FakeSpeaker {}

const too_low = "That piece can go no lower. Stones stop at size 1, and cups at 2."

fn chosen(tab: BrowserTab) -> List<Text> { tab.texts(css(".forms [aria-pressed=true]")) }

fn rings() -> List<Text> {
  Speaker.sounds.filter(sound => sound.timbre == :bell).map(sound => note_name(sound.note))
}

test "the chisel begins with Remove, and its Pare is neither lost to another tool nor used by it" {
  tab = slow_tab("p down")
  tab.click("Chisel")
  expect tab.texts(css(".forms button")) == ["Remove", "Pare"] and chosen(tab) == ["Remove"]
  tab.click("Pare")
  tab.click("Cup")
  press_all(tab, "down enter enter")
  expect chosen(tab) == ["3"] and readout(tab) == "A cup that tips on drop 4."
  press_all(tab, "4")
  expect chosen(tab) == ["Pare"]
}

test "with Pare chosen, Enter and a tap pare, and the other ways to remove still do" {
  tab = slow_tab("p down enter")
  choose(tab, "Chisel", "Pare")
  press_all(tab, "3 4 enter")
  for key in ["delete", "backspace"] {
    expect notes(tab) == ["E5"]
    press_all(tab, key)
    expect notes(tab) == []
    press_all(tab, "ctrl+z")
  }

  tap(tab, 0, 3)
  expect notes(tab) == ["G5"]
  tab.right_click(css("#cave"))
  expect notes(tab) == []
  tab.click("Undo")
  tab.click("Remove")
  expect notes(tab) == ["G5"]
  tap(tab, 0, 3)
  expect notes(tab) == []
}

test "a pared stone sounds its new note, and keeps its count through Undo, Redo and a reload" {
  set_time_limit(120s)
  tab = paused_after(130)
  earlier = rings().size
  choose(tab, "Chisel", "Pare")
  press_all(tab, "enter")
  expect readout(tab) == "A hollow of size 3 rings E5." and rings()[earlier..] == ["E5"]
  for (key, note) in [("up", "E5"), ("ctrl+z", "D5"), ("ctrl+shift+z", "E5")] {
    press_all(tab, key)
    expect notes(tab) == [note] and count_shown(tab) == 130
  }

  tab.reload()
  press_all(tab, "down up")
  expect notes(tab) == ["E5"] and count_shown(tab) == 130
}

test "paring one stone retunes all that it's joined to" {
  tab = slow_tab("p down enter right enter")
  expect notes(tab) == ["E4"]
  choose(tab, "Chisel", "Pare")
  press_all(tab, "right enter")
  expect readout(tab) == "A hollow of size 3, joined into one of size 7, rings G4."
  press_all(tab, "left p")
  expect readout(tab) == "A hollow of size 4, joined into one of size 7, rings G4."
  expect rings() == ["D5", "E4", "G4"]
  wait(950ms)
  expect rings()[3..] == ["G4"]
}

// A cup marked 6 over a size 4 hollow, paused when it holds this many. Pare is aimed at the cup.
fn cup_holding(drops: Int) -> BrowserTab {
  tab = slow_tab("p down enter")
  choose(tab, "Cup", "6")
  press_all(tab, "up up enter p")
  wait(800ms * drops + 150ms)
  choose(tab, "Chisel", "Pare")
  press_all(tab, "p up up")
  expect tally(tab) == ["1", "{drops}", "0", "{drops + 1}"]
  tab
}

fn tips() -> Int { Speaker.sounds.count(sound => sound.timbre == :knock) }

// Plays this many drops, and returns the numbers of those that tip the cup.
fn tipping_drops(tab: BrowserTab, drops: Int) -> List<Int> {
  press_all(tab, "p")
  var found = List<Int>()
  for drop in 1..=drops {
    wait(800ms)
    if tips() > found.size { found.push(drop) }
  }

  found
}

test "a pared cup keeps its water, and tips on its new mark" {
  tab = cup_holding(2)
  press_all(tab, "enter")
  expect readout(tab) == "A cup that tips on drop 5." and tally(tab) == ["1", "2", "0", "3"]
  earlier = rings().size
  expect tipping_drops(tab, 14) == [3, 8, 13]
  expect rings()[earlier..] == List.filled(15, "D5")
}

test "a cup that's pared down to what it holds spills, and counts afresh to its new mark" {
  tab = cup_holding(5)
  press_all(tab, "enter")
  expect readout(tab) == "A cup that tips on drop 5." and tally(tab) == ["6", "0", "0", "6"]
  expect tipping_drops(tab, 10) == [5, 10]
}

test "a piece that can go no lower sounds, gets one hint, and leaves nothing to undo" {
  tab = slow_tab("p down")
  choose(tab, "Cup", "2")
  press_all(tab, "right right up up enter")
  choose(tab, "Hollow", "1")
  press_all(tab, "enter")
  choose(tab, "Chisel", "Pare")
  press_all(tab, "enter enter enter")
  expect notes(tab) == ["A5"] and hints_shown(tab) == [too_low]
  tab.click("Dismiss")
  press_all(tab, "down right right up up enter")
  expect readout(tab) == "A cup that tips on drop 2." and hints_shown(tab) == [too_low]
  expect Speaker.sounds.map(sound => sound.timbre) == [:gulp, :bell, :bell, :bell, :bell, :gulp]
  press_all(tab, "ctrl+z")
  expect notes(tab) == [] and readout(tab) == "A cup that tips on drop 2."
}

test "paring a ledge, a stalagmite or open air does nothing, in silence" {
  set_time_limit(120s)
  tab = slow_tab("p down 2 up enter p")
  wait(800ms * 100)
  choose(tab, "Chisel", "Pare")
  press_all(tab, "p")
  heard = Speaker.sounds.size
  for (keys, target) in [
    ("up", "A ledge that sheds left and right by turns."),
    ("up", "A stalagmite of 100 drops. It reaches a whole row at 120."),
    ("left down down down down down", "A stalagmite, 1 row tall."),
    ("right right right right up up up up up up", "Open air."),
  ] {
    press_all(tab, keys)
    before = tab.screen()
    press_all(tab, "enter")
    expect readout(tab) == target and tab.screen() == before
  }

  press_all(tab, "left left left down")
  expect count_shown(tab) == 100 and Speaker.sounds.size == heard
  tab.click("Undo")
  expect tab.is_disabled("Undo")
}

test "the chisel turns the sound on only when it leaves a stone or a cup to be heard" {
  tab = showing(cave_of([".", "d.^.d"]))
  choose(tab, "Chisel", "Remove")
  tap(tab, -2, 1)
  expect notes(tab) == ["D5"] and tab.is_visible("Turn the sound on")
  tab.click("Pare")
  tap(tab, 0, 1)
  expect tab.is_visible("Turn the sound on")
  tap(tab, 2, 1)
  expect notes(tab) == ["E5"] and not tab.is_visible("Turn the sound on")
}

test "a paring that changes nothing leaves Redo as it was" {
  tab = slow_tab("p down")
  choose(tab, "Hollow", "1")
  press_all(tab, "enter enter ctrl+z")
  choose(tab, "Chisel", "Pare")
  press_all(tab, "enter left enter ctrl+shift+z")
  expect notes(tab) == ["G5"]
}

test "what's below the choices doesn't jump when the chisel is picked up" {
  (width, height) = each((360, 740), (1280, 800))
  tab = open_tab("/")
  tab.resize(width, height)
  before = tab.bounding_box(css(".forms")).height
  tab.click("Chisel")
  expect tab.bounding_box(css(".forms")).height == before
}
