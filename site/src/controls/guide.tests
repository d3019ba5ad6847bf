import test_tabs { css, open_tab }
import ../helpers { point, tap }

test "the guide tells what a hollow would ring before it's set down" with test_tabs {
  tab = open_tab("/")
  tap(tab, 0, 2)
  expect tab.texts(css(".readout")) == ["A hollow of size 4 rings D5."]
  expect tab.has_text(css(".suggestion"), "Now choose the ledge")
  tab.click("2")
  point(tab, 1, 2)
  expect tab.texts(css(".readout"))
    == ["If you set it here: A hollow of size 2, joined into one of size 6, rings A4."]
}
