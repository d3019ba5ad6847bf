// What a tab saves, and what it makes of a save when it's loaded.
import json
import test_tabs { BrowserTab, open_blank_tab, open_tab, role, wait }
import ../helpers {
  FakeSpeaker, count_after_reload, count_shown, drained, lone_stone, notes, open_and_keep,
  paused_after, press_all, slow_tab, slowed, under_the_leak,
}
import ../sound/speaker { Speaker }

with test_tabs, Speaker = FakeSpeaker {}

test "the cave, its stalagmites and the volume outlast a reload" {
  set_time_limit(120s)
  tab = slow_tab("down enter right enter")
  tab.click("Jade")
  tab.type("Volume", "35")
  wait(26s)
  tab.reload()
  expect notes(tab) == ["F♯4"] and tab.value("Volume") == "35"
  expect under_the_leak(tab) == "A stalagmite, 1 row tall."
}

test "a piece's count is saved every five seconds" {
  expect count_after_reload(paused_after(8)) == 6
}

fn patters() -> Int { Speaker.sounds.count(sound => sound.timbre == :patter) }

test "a stage that's kept outlasts a reload, and crumbles on time once it's let grow" {
  set_time_limit(120s)
  tab = paused_after(130)
  press_all(tab, "g p")
  (kept_floor, earlier) = (tab.stored(:local, "floor"), drained(tab))
  wait(400s)
  expect count_shown(tab) == 130 and drained(tab) == earlier + 500
  expect tab.stored(:local, "floor") == kept_floor
  expect count_after_reload(tab) == 130 and not tab.is_checked("Let it grow")

  tab.click("Turn the sound on")
  press_all(tab, "g escape down up")
  wait(800ms * 99)
  expect count_shown(tab) == 229 and patters() == 0
  wait(800ms)
  expect count_shown(tab) == 0 and patters() == 1
}

test "building goes on when storage is full, with a warning" {
  tab = open_tab("/")
  tab.set_storage_full(true)
  press_all(tab, "down enter right enter")
  expect notes(tab) == ["E4"] and tab.is_visible(role(:alert))
}

test "what couldn't be saved isn't undone by reading the older save again" {
  tab = open_tab("/")
  press_all(tab, "down enter")
  tab.set_storage_full(true)
  press_all(tab, "right enter right enter")
  wait(6s)
  expect notes(tab) == ["G3"] and tab.is_enabled("Undo")
}

// The saves from here on are written out, since browsers hold them in just these forms.

test "a change to a held cave is saved in five slots" {
  tab = open_blank_tab()
  open_and_keep(tab, lone_stone(3, count: 130, lime: 95, is_growing: false))
  wait(150ms)
  tab.click("Jade")
  expect tab.stored(:local, "layout") == json.fill(`
    {
      "cavern": "nook",
      "pieces": [[{"column": 0, "row": 3}, {"hollow": 4}]],
      "leak": "steady", "mineral": "jade", "is_growing": false
    }
    `)
  expect tab.stored(:local, "floor") == json.fill(`{"lime": [[0, 95]]}`)
  expect tab.stored(:local, "spires")
    == json.fill(`{"standing": [[{"column": 0, "row": 3}, {"base": "hollow", "count": 130}]]}`)
  expect tab.stored(:local, "stamp") == json.fill(`{"number": 2, "is_replacement": false}`)
  expect tab.stored(:local, "tune") == json.fill(`
    {
      "water": {
        "falling": [{
          "from": {"column": 0, "row": -1}, "to": {"column": 0, "row": 0},
          "source": "leak", "ticks_left": 2
        }],
        "levels": [], "leaning_right": []
      },
      "beat": 1
    }
    `)
}

fn saved_with(column: Int, size: Int) -> Text {
  json.fill(
    `
      {
        "cavern": "nook", "leak": "steady", "mineral": "moonstone",
        "pieces": [[{"column": ?, "row": 0}, {"hollow": ?}]]
      }
      `,
    column,
    size,
  )
}

test "a saved cave is read only if it keeps the rules" {
  (text, count) =
    each((saved_with(3, 6), 1), (saved_with(4, 6), 0), (saved_with(3, 7), 0), ("?", 0))
  tab = open_blank_tab()
  tab.store(:local, "layout", text)
  tab.visit("/")
  expect notes(tab).size == count
}

// Opens what the page saved before pieces had stalagmites, and then these, if there are any.
fn opened_with(spires: Text?) -> BrowserTab {
  layout = json.fill(`
    {
      "cavern": "nook", "leak": "steady", "mineral": "moonstone",
      "pieces": [
        [{"column": 0, "row": 3}, {"hollow": 4}],
        [{"column": 2, "row": 0}, {"ledge": "both"}],
        [{"column": 2, "row": 2}, {"cup": 3}],
        [{"column": 2, "row": 3}, {"ledge": "both"}],
        [{"column": 2, "row": 5}, {"ledge": "both"}]
      ]
    }
    `)
  tab = slowed(open_blank_tab())
  tab.store(:local, "layout", layout)
  tab.store(:local, "floor", json.fill(`{"lime": [[0, 100]]}`))
  tab.store(:local, "spires", spires)
  tab.visit("/")
  press_all(tab, "down up")
  tab
}

test "an old save keeps its pieces and its floor, with bare pieces and the switch on" {
  tab = opened_with(none)
  expect notes(tab) == ["D5"] and count_shown(tab) == 0 and tab.is_checked("Let it grow")
  expect under_the_leak(tab) == "A stalagmite, 2 rows tall."
}

test "one impossible count refuses all that were saved with it, and leaves the rest of the cave" {
  (column, row, base, count, is_possible) = each(
    (2, 5, "ledge", 169, true),
    (2, 5, "ledge", 170, false),
    (2, 5, "ledge", -1, false),
    (2, 5, "hollow", 200, false),
    (2, 0, "ledge", 5, false),
    (2, 2, "ledge", 5, false),
    (2, 3, "ledge", 5, false),
    (1, 3, "ledge", 5, false),
  )
  spires = json.fill(
    `
      {
        "standing": [
          [{"column": 0, "row": 3}, {"base": "hollow", "count": 229}],
          [{"column": ?, "row": ?}, {"base": ?, "count": ?}]
        ]
      }
      `,
    column,
    row,
    base,
    count,
  )
  tab = opened_with(spires)
  expect count_shown(tab) == if is_possible { 229 } else { 0 }
  expect notes(tab) == ["D5"] and under_the_leak(tab) == "A stalagmite, 2 rows tall."
}
