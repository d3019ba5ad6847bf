// With growth off, a cave's tune outlasts Keep and a reload.
import json
import random
import test_tabs { BrowserTab, becomes_true, css, open_blank_tab, wait }
import ../helpers {
  FakeSpeaker, address_of, cave_of, choose, keep, open_and_keep, pause_when, press_all, press_at,
  showing, slow_tab, slowed, tally,
}
import ../rules/tuning { note_name }
import ../sound/speaker { Speaker }

with test_tabs, Speaker = FakeSpeaker {}

// What rings on each tick of one loop, or "." for nothing. It's turned to start at the same place,
// wherever it began. This tab has to be the only one with its sound on.
fn loop_heard(tab: BrowserTab, ticks: Int) -> Text {
  if tab.is_visible("Turn the sound on") { tab.click("Turn the sound on") }
  wait(3s)
  var heard = List<Text>()
  for _ in 0..2 * ticks {
    earlier = Speaker.sounds.size
    wait(100ms)
    rung = Speaker.sounds[earlier..].filter(sound => sound.timbre == :bell)
    names = rung.map(sound => note_name(sound.note)).sorted()
    heard.push(if names.is_empty() { "." } else { names.join("+") })
  }

  figures = tally(tab).map(figure => figure.to_int() else panic("the tally has numbers"))
  expect figures[..3].sum() == figures[3]
  expect heard[..ticks] == heard[ticks..]
  List.filled_by(ticks, start => heard[start..start + ticks].join("")).max() else ""
}

// Visits this sketch with growth off, and sets the piece in hand after the leak's third drop.
fn built_at_third_drop(
  lines: [Str],
  take_piece: fn(BrowserTab),
  column: Int,
  row: Int,
) -> BrowserTab {
  tab = slowed(showing(cave_of(lines, is_growing: false)))
  expect becomes_true(3s, () => tally(tab)[3] == "3")
  wait(150ms)
  press_all(tab, "p")
  take_piece(tab)
  press_at(tab, column, row, "enter p")
  tab
}

const ledge_tune = "E5.......E5.......A5.......C5......."

test "a held tune keeps the turns of its ledges through Keep and a reload" {
  lines = [".....", "..^..", "...^.", ".....", "a.c.e"]
  tab = built_at_third_drop(lines, tab => press_all(tab, "2"), -1, 2)
  expect loop_heard(tab, 32) == ledge_tune
  keep(tab)
  expect loop_heard(tab, 32) == ledge_tune
  tab.reload()
  expect loop_heard(tab, 32) == ledge_tune
}

fn take_small_cup(tab: BrowserTab) {
  press_all(tab, "3")
  tab.click("2")
}

test "a held tune keeps the turns of its cups through Keep and a reload" {
  lines = ["...", ".^.", "2..", "...", "a.e"]
  tune = "C5C5......A5A5......................"
  tab = built_at_third_drop(lines, take_small_cup, 1, 2)
  expect loop_heard(tab, 32) == tune
  keep(tab)
  expect loop_heard(tab, 32) == tune
  tab.reload()
  expect loop_heard(tab, 32) == tune
}

// Sets a ledge or a cup on each side, whenever the dice say, so that each starts on its own turn.
fn build_at_odd_times(tab: BrowserTab, pieces: [Bool], edit dice: random.Rng) {
  for side, is_cup in pieces {
    wait(100ms * dice.below(40))
    if is_cup { take_small_cup(tab) } else { press_all(tab, "2") }
    press_at(tab, 2 * side - 1, 1, "enter")
  }
}

type Meanwhile = nothing | other_runs | other_changes_nothing | other_changes | same_cave_is_kept

test "a reload plays the tune of the tab where the cave was last changed, however it was built" {
  set_time_limit(3m)
  seed = each(0..10)
  var dice = random.new(u32(seed))
  pieces = [dice.below(2) == 0, dice.below(2) == 0]
  held = cave_of(["..^..", ".....", ".....", "a.c.e", ".....", ".b.d."], is_growing: false)
  tab = slowed(showing(held))
  keep(tab)
  wait(100ms * dice.below(40))
  other = slow_tab()
  build_at_odd_times(tab, pieces, edit dice)
  var tune = loop_heard(tab, 32)
  match Meanwhile.all[seed % 5] {
    :nothing => other.close()
    :other_runs => wait(6s)
    :other_changes_nothing => other.click("Moonstone")
    :other_changes => {
      tab.click("Pause")
      other.click("Amber")
      tune = loop_heard(other, 32)
      other.close()
    }
    :same_cave_is_kept => {
      tab.visit(address_of(held))
      build_at_odd_times(tab, pieces, edit dice)
      tune = loop_heard(tab, 32)
      keep(tab)
      expect loop_heard(tab, 32) == tune
    }
  }

  tab.reload()
  expect loop_heard(tab, 32) == tune
}

test "a reload goes on from the water that the last change spilled" {
  tab = open_blank_tab()
  open_and_keep(tab, cave_of([".", "6", ".", "d"], is_growing: false))
  pause_when(tab, figures => figures == ["0", "5", "0", "5"])
  choose(tab, "Chisel", "Pare")
  press_at(tab, 0, 1, "enter")
  expect tally(tab) == ["5", "0", "0", "5"]
  tab.click("Play")
  wait(6s)
  tab.reload()
  expect tally(tab) == ["5", "0", "0", "5"] and tab.texts(css("#cave .cup")) == ["5"]
}

const dry: List<Text> = ["0", "0", "0", "0"]

test "a held cave starts dry if it was saved with no tune, or with one that it can't have played" {
  (level, row, ticks_left, beat, figures) = each(
    (1, 1, 2, 7, ["1", "1", "0", "2"]),
    (2, 1, 2, 7, dry),
    (-1, 1, 2, 7, dry),
    (1, 8, 2, 7, dry),
    (1, -5, 2, 7, dry),
    (1, 1, 10, 7, dry),
    (1, 1, 2, 8, dry),
  )
  tab = showing(cave_of([".", ".", ".", "2"], is_growing: false))
  keep(tab)
  tune = json.fill(
    `
      {
        "water": {
          "falling": [{
            "from": {"column": 0, "row": ?}, "to": {"column": 0, "row": ?},
            "source": "air", "ticks_left": ?
          }],
          "levels": [[{"column": 0, "row": 3}, ?]], "leaning_right": []
        },
        "beat": ?
      }
      `,
    row - 1,
    row,
    ticks_left,
    level,
    beat,
  )
  tab.store(:local, "tune", tune)
  tab.reload()
  expect tally(tab) == figures
  tab.store(:local, "tune", none)
  tab.reload()
  expect tally(tab) == dry and tab.count(css("#cave .cup")) == 1
}
