// Follows "Build a first tune" in README.md, step by step.
import test_tabs { css, wait }
import ./helpers { FakeSpeaker, count_on, notes, point, slow_tab, tap }
import ./rules/tuning { note_name }
import ./sound/speaker { Speaker }

with test_tabs, Speaker = FakeSpeaker {}

// The note that rings on each of the next ticks, or "." for none.
fn rings_for(ticks: Int) -> Text {
  var heard = ""
  for _ in 0..ticks {
    earlier = Speaker.sounds.size
    wait(100ms)
    ring = Speaker.sounds[earlier..].first_where(sound => sound.timbre == :bell)
    heard += ring.map(sound => note_name(sound.note)) else "."
  }

  heard
}

test "the first tune in README.md looks and sounds as it says" {
  set_time_limit(120s)
  tab = slow_tab()
  wait(50ms)
  tap(tab, 0, 3)
  expect notes(tab) == ["D5"] and not tab.is_visible("Turn the sound on")
  expect rings_for(24) == "........D5.......D5......."

  tab.click("Ledge")
  tap(tab, 0, 1)
  wait(1600ms)
  earlier = Speaker.sounds.size
  wait(3200ms)
  expect Set.of(Speaker.sounds[earlier..].map(sound => sound.timbre.name))
    == Set.of(["tick", "plink"])

  point(tab, 0, 3)
  tab.pointer_down()
  point(tab, -1, 3)
  tab.pointer_up()
  expect rings_for(32) == "........D5...............D5......."

  tab.click("Hollow")
  tab.click("6")
  tap(tab, 1, 3)
  expect notes(tab) == ["D5", "A4"]
  expect rings_for(32) == "A4.......D5.......A4.......D5......."

  // This is a whole number of loops, and yet each ring now comes a tick sooner.
  wait(48s)
  expect tab.count(css(".spire")) == 3 and count_on(tab, 0, 1) >= 60
  expect rings_for(32) == ".......D5.......A4.......D5.......A4"
}
