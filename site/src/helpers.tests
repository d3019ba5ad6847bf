import test_tabs { BrowserTab, css }

// Falling, held, drained and the total.
pub fn tally(tab: BrowserTab) -> List<Text> { tab.texts(css(".tally dd")) }

pub fn point(tab: BrowserTab, column: Int, row: Int) {
  tab.point_at(css("#cave"), F64(100 * column), F64(100 * row + 50))
}

pub fn tap(tab: BrowserTab, column: Int, row: Int) {
  point(tab, column, row)
  tab.pointer_down()
  tab.pointer_up()
}

// The note that's written on each body of hollows.
pub fn notes(tab: BrowserTab) -> List<Text> { tab.texts(css("#cave .note")) }
