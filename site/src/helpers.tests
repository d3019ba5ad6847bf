// What the page tests share: ways to open a tab, to use it, and to read it back.
import json
import test_tabs { BrowserTab, becomes_true, css, open_tab, wait }
import ./rules/cave { Cave }
import ./rules/cavern { Cavern, Cell }
import ./rules/floor { Floor }
import ./rules/layout { Layout, Leak }
import ./rules/link
import ./rules/sketch { sketch }
import ./sound/score { Sound }
import ./sound/speaker { Speaker }

// The cave in this sketch. `counts` has a column, a row and a count for each piece that isn't bare.
pub fn cave_of(
  lines: [Str],
  cavern: Cavern = :nook,
  leak: Leak = :steady,
  counts: [(Int, Int, Int)] = [],
  is_growing: Bool = true,
) -> Cave {
  var cave = Cave { layout: sketch(lines, cavern: cavern, leak: leak) }
  cave.layout.is_growing = is_growing
  for (column, row, count) in counts {
    expect cave.spires.set(cave.layout, Cell { column, row }, count)
  }

  cave
}

// A Nook with one size 4 stone under the leak, and this much lime on the floor below it, or as
// much as fits.
pub fn lone_stone(row: Int, count: Int = 0, lime: Int = 0, is_growing: Bool = true) -> Cave {
  lines = List.filled(row, ".") + ["d"]
  var cave = cave_of(lines, counts: [(0, row, count)], is_growing: is_growing)
  expect cave.floor.set(Layout(), 0, lime)
  cave.fitted()
}

pub fn address_of(cave: Cave) -> Text { "/?cave={link.encode(cave)}" }

// Opens the page on a visit to this cave.
pub fn showing(cave: Cave) -> BrowserTab { open_tab(address_of(cave)) }

// One frame a second makes a long wait quick. The tab keeps that rate when it loads another page.
pub fn slowed(tab: BrowserTab) -> BrowserTab {
  tab.set_frame_rate(1)
  tab
}

// Opens the player's own cave in a slowed tab, and presses these keys in it.
pub fn slow_tab(keys: Str = "") -> BrowserTab {
  tab = slowed(open_tab("/"))
  press_all(tab, keys)
  tab
}

// A size 4 hollow in row 3 of the player's own cave, paused after this many rings. The cursor is on
// its stalagmite.
pub fn paused_after(rings: Int) -> BrowserTab {
  tab = slow_tab("down enter up")
  wait(800ms * rings + 150ms)
  press_all(tab, "p")
  tab
}

// Lets the water run until the tally passes this check, and pauses it there.
pub fn pause_when(tab: BrowserTab, is_due: fn(List<Text>) -> Bool) {
  expect becomes_true(20s, () => is_due(tally(tab)))
  tab.click("Pause")
}

pub fn point(tab: BrowserTab, column: Int, row: Int) {
  tab.point_at(css("#cave"), F64(100 * column), F64(100 * row + 50))
}

pub fn tap(tab: BrowserTab, column: Int, row: Int) {
  point(tab, column, row)
  tab.pointer_down()
  tab.pointer_up()
}

// Presses each of these keys in the cave. The first only shows the cursor, in row 3 under the leak.
pub fn press_all(tab: BrowserTab, keys: Str) {
  for key in keys.words() { tab.press_in(css("#cave"), key) }
}

// Moves the keyboard's cursor to this cell.
pub fn aim(tab: BrowserTab, column: Int, row: Int) {
  across = if column < 0 { "left " } else { "right " }
  down = if row < 3 { "up " } else { "down " }
  press_all(tab, "escape down {across.repeat(column.abs())}{down.repeat((row - 3).abs())}")
}

pub fn press_at(tab: BrowserTab, column: Int, row: Int, keys: Str) {
  aim(tab, column, row)
  press_all(tab, keys)
}

// Picks up a tool, and one of its choices. This leaves the cursor in row 3 under the leak.
pub fn choose(tab: BrowserTab, tool: Str, choice: Str) {
  tab.click(tool)
  tab.click(choice)
  press_all(tab, "down")
}

pub fn choose_example(tab: BrowserTab, title: Str) {
  tab.click("Visit a grown cave")
  tab.click(title)
}

pub fn keep(tab: BrowserTab) {
  tab.click("Keep this cave")
  tab.click("Replace mine")
}

pub fn open_and_keep(tab: BrowserTab, cave: Cave) {
  slowed(tab).visit(address_of(cave))
  keep(tab)
}

// Falling, held, drained and the total.
pub fn tally(tab: BrowserTab) -> List<Text> { tab.texts(css(".tally dd")) }

pub fn drained(tab: BrowserTab) -> Int {
  tally(tab)[2].to_int() else panic("the tally has numbers")
}

// The note that's written on each body of hollows.
pub fn notes(tab: BrowserTab) -> List<Text> { tab.texts(css("#cave .note")) }

// The newest is first.
pub fn hints_shown(tab: BrowserTab) -> List<Text> { tab.texts(css(".toast > :first-child")) }

// The line under the cave, which says what's at the cursor.
pub fn readout(tab: BrowserTab) -> Text {
  [line] = tab.texts(css(".readout")) else panic("the page has one readout")
  line
}

// The count of the stalagmite that's at the cursor.
pub fn count_shown(tab: BrowserTab) -> Int {
  rest = readout(tab).strip_prefix("A stalagmite of ") else return 0
  rest.cut(' ').0.to_int() else panic("a count is a number")
}

// The count of the stalagmite on the piece at this cell.
pub fn count_on(tab: BrowserTab, column: Int, row: Int) -> Int {
  aim(tab, column, row - 1)
  count_shown(tab)
}

// The count on the piece in row 3 under the leak, once the page is loaded again.
pub fn count_after_reload(tab: BrowserTab) -> Int {
  tab.reload()
  press_all(tab, "down up")
  count_shown(tab)
}

// Aims the chisel at the bottom row under the leak, and says what's there.
pub fn under_the_leak(tab: BrowserTab) -> Text {
  press_all(tab, "4 down down down down")
  readout(tab)
}

// How many drops have gone into the floor of this tab's Nook. Choosing a mineral makes it save
// them.
pub fn all_lime(tab: BrowserTab) -> Int {
  tab.click("Amethyst")
  floor = json.decode<Floor>(tab.stored(:local, "floor") else "")
  List.filled_by(7, index => Int(floor.lime_in(index - 3))).sum()
}

// Copies a link to the cave, and returns the word at its end.
pub fn copied_word(tab: BrowserTab) -> Text {
  tab.click("Copy a link to this cave")
  (tab.copied() else "").cut('=').1 else panic("no link was copied")
}

// The cave that's on the screen, with every count, as its link gives it.
pub fn cave_shown(tab: BrowserTab) -> Cave {
  link.decode(copied_word(tab)) else panic("the copied link is damaged")
}

pub shared type FakeSpeaker {
  pub sounds: List<Sound> = [],
  pub caverns: List<Cavern> = [],
  pub level: F64 = 0.0,
}

pub FakeSpeaker is Speaker {
  fn switch_on(self) -> Bool { true }

  fn set_level(edit self, level: F64) { @level = level }

  fn set_cavern(edit self, cavern: Cavern) { @caverns.push(cavern) }

  fn play_tick(edit self, sounds: [Sound], _gap: Duration) { @sounds.extend(sounds) }

  fn play_now(edit self, sound: Sound) { @sounds.push(sound) }
}
