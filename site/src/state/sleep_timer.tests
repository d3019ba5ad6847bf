import test_tabs { BrowserTab, wait }
import ../helpers { FakeSpeaker, slow_tab }
import ../sound/speaker { Speaker }

with test_tabs, Speaker = FakeSpeaker {}

// The cave is paused for most of the wait, which makes the tests quick.
fn with_30_seconds_left() -> BrowserTab {
  tab = slow_tab()
  tab.type("Volume", "100")
  tab.click("Pause")
  tab.click("5 minutes")
  expect tab.is_visible("Fades out in 5 minutes")
  wait(239s)
  expect Speaker.level == 1.0 and tab.is_visible("Fades out in 2 minutes")
  wait(31500ms)
  tab.click("Play")
  expect Speaker.level == 0.5
  tab
}

test "the timer fades the cave out and pauses it, and Play brings it back" {
  set_time_limit(120s)
  tab = with_30_seconds_left()
  wait(40s)
  expect Speaker.level == 0.0 and tab.attribute("Off", "aria-pressed") == "true"
  tab.click("Play")
  expect Speaker.level == 1.0
}

test "turning the timer off, or starting it again, ends the fade" {
  set_time_limit(120s)
  tab = with_30_seconds_left()
  tab.click(each("Off", "5 minutes"))
  wait(31s)
  expect Speaker.level == 1.0 and tab.is_visible("Pause")
}
