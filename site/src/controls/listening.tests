import test_tabs { open_tab }
import ../helpers { FakeSpeaker, cave_of, showing }
import ../sound/speaker { Speaker }

with test_tabs, Speaker = FakeSpeaker {}

test "the switch is on at first, and G works it even while it has the focus" {
  tab = open_tab("/")
  expect tab.is_checked("Let it grow")
  tab.click("Let it grow")
  expect not tab.is_checked("Let it grow")
  tab.press_in("Let it grow", "g")
  expect tab.is_checked("Let it grow")
}

test "the switch is undone, saved and shared between tabs, and Start over turns it on" {
  (tab, other) = (open_tab("/"), open_tab("/"))
  tab.click("Let it grow")
  tab.click("Undo")
  expect tab.is_checked("Let it grow")
  tab.click("Redo")
  tab.reload()
  expect not tab.is_checked("Let it grow") and not other.is_checked("Let it grow")
  tab.click("Start over")
  expect tab.is_checked("Let it grow")
}

test "a phone shows the switch and Pause without scrolling, at home or on a visit" {
  tab = if each(true, false) { open_tab("/") } else { showing(cave_of(["a"])) }
  tab.resize(390, 800)
  for control in ["Pause", "Let it grow"] {
    box = tab.bounding_box(control)
    expect 0.0 < box.y < box.y + box.height < 800.0 and 0.0 < box.x < box.x + box.width < 390.0
  }
}
