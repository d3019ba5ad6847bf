import test_tabs { BrowserTab, css, open_tab, wait }
import ./rules/cavern { Cavern, Cell }
import ./rules/grotto { Cave }
import ./rules/link
import ./rules/sketch { sketch }
import ./sound/score { Sound }
import ./sound/speaker { Speaker }

// Opens the page on a visit to this sketch.
pub fn showing(lines: [Str]) -> BrowserTab {
  cave = Cave { layout: sketch(lines) }
  open_tab("/?cave={link.encode(cave)}")
}

// Falling, held, drained and the total.
pub fn tally(tab: BrowserTab) -> List<Text> { tab.texts(css(".tally dd")) }

pub fn point(tab: BrowserTab, column: Int, row: Int) {
  tab.point_at(css("#cave"), F64(100 * column), F64(100 * row + 50))
}

pub fn tap(tab: BrowserTab, column: Int, row: Int) {
  point(tab, column, row)
  tab.pointer_down()
  tab.pointer_up()
}

// Presses each of these keys in the cave. The first only shows the cursor, in row 3 under the leak.
pub fn press_all(tab: BrowserTab, keys: Str) {
  for key in keys.words() { tab.press_in(css("#cave"), key) }
}

// The note that's written on each body of hollows.
pub fn notes(tab: BrowserTab) -> List<Text> { tab.texts(css("#cave .note")) }

// The newest is first.
pub fn hints_shown(tab: BrowserTab) -> List<Text> { tab.texts(css(".toast > :first-child")) }

pub shared type FakeSpeaker {
  pub sounds: List<Sound> = [],
  pub caverns: List<Cavern> = [],
  pub level: F64 = 0.0,
}

pub FakeSpeaker is Speaker {
  fn switch_on(self) -> Bool { true }

  fn set_level(edit self, level: F64) { @level = level }

  fn set_cavern(edit self, cavern: Cavern) { @caverns.push(cavern) }

  fn play_tick(edit self, sounds: [Sound], _gap: Duration) { @sounds.extend(sounds) }

  fn play_now(edit self, sound: Sound) { @sounds.push(sound) }
}

// A size 4 hollow in row 3 of the player's own cave, paused after this many rings. The cursor is on
// its stalagmite.
pub fn paused_after(rings: Int) -> BrowserTab {
  tab = open_tab("/")
  tab.set_frame_rate(1)
  press_all(tab, "down enter up")
  wait(800ms * rings + 150ms)
  press_all(tab, "p")
  tab
}

// The count of the stalagmite that's at the cursor.
pub fn count_shown(tab: BrowserTab) -> Int {
  rest = tab.texts(css(".readout"))[0].strip_prefix("A stalagmite of ") else return 0
  rest.cut(' ').0.to_int() else panic("a count is a number")
}

// Opens the page on a visit to this sketch, with a stalagmite on the piece at this cell.
pub fn showing_grown(lines: [Str], column: Int, row: Int, count: Int) -> BrowserTab {
  var cave = Cave { layout: sketch(lines) }
  expect cave.spires.set(cave.layout, Cell { column, row }, count)
  open_tab("/?cave={link.encode(cave)}")
}

// Moves the keyboard's cursor to this cell.
pub fn aim(tab: BrowserTab, column: Int, row: Int) {
  across = if column < 0 { "left " } else { "right " }
  down = if row < 3 { "up " } else { "down " }
  press_all(tab, "escape down {across.repeat(column.abs())}{down.repeat((row - 3).abs())}")
}

// The count of the stalagmite on the piece at this cell.
pub fn count_on(tab: BrowserTab, column: Int, row: Int) -> Int {
  aim(tab, column, row - 1)
  count_shown(tab)
}

pub fn keep(tab: BrowserTab) {
  tab.click("Keep this cave")
  tab.click("Replace mine")
}

pub fn open_and_keep(tab: BrowserTab, word: Str) {
  tab.visit("/?cave={word}")
  tab.set_frame_rate(1)
  keep(tab)
}

// The cave that's on the screen, with every count, as its link gives it.
pub fn cave_shown(tab: BrowserTab) -> Cave {
  tab.click("Copy a link to this cave")
  link.decode((tab.copied() else "").cut('=').1 else "") else panic("no link was copied")
}
