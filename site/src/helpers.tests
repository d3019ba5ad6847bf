import test_tabs { BrowserTab, css }

// Falling, held, drained and the total.
pub fn tally(tab: BrowserTab) -> List<Text> { tab.texts(css(".tally dd")) }
