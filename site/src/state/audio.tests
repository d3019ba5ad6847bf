import test_tabs { open_tab, wait }
import ../helpers { FakeSpeaker, tap }
import ../sound/synth { Timbre }

with test_tabs, Speaker = FakeSpeaker {}

fn heard() -> List<Timbre> { Speaker.sounds.map(sound => sound.timbre) }

test "the cave is silent until it's asked for sound" {
  tab = open_tab("/")
  wait(2s)
  expect heard() == []
  tab.click("Turn the sound on")
  wait(1600ms)
  expect heard() == [:plink, :plink] and Speaker.caverns == [:nook]
  expect not tab.is_visible("Turn the sound on")
}

test "a hollow rings when it's set down, and then at each drop" {
  tab = open_tab("/")
  tap(tab, 0, 0)
  expect heard() == [:bell]
  wait(1150ms)
  expect Speaker.sounds.map(sound => sound.note) == [74, 74, 74]
}

test "the volume goes from silence to full" {
  tab = open_tab("/")
  tab.click("Turn the sound on")
  (setting, expected) = each(("0", 0.0), ("50", 0.25), ("100", 1.0))
  tab.type("Volume", setting)
  expect Speaker.level == expected
}

test "letting go of the volume asks for sound" {
  tab = open_tab("/")
  tab.fire_event("Volume", "change")
  wait(2s)
  expect heard() == [:plink]
}

test "a browser with no sound says so" {
  Speaker.switch_on.answer_next(false)
  tab = open_tab("/")
  tab.click("Turn the sound on")
  expect tab.is_visible("This browser can't make sound, so the cave is silent.")
}
