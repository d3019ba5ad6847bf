import test_tabs { open_tab }
import ../helpers { FakeSpeaker, notes, press_all }
import ../sound/speaker { Speaker }

with test_tabs, Speaker = FakeSpeaker {}

test "a friend who opens the link visits the same cave, and can go home" {
  tab = open_tab("/")
  press_all(tab, "down enter right enter")
  tab.click("Copy a link to this cave")
  (_, query) = (tab.copied() else "").cut('?')
  friend = open_tab("/?{query else ""}", browser: "friend")
  expect notes(friend) == ["E4"]
  friend.click("Back to mine")
  friend.reload()
  expect notes(friend) == []
}

test "a damaged link says so" {
  tab = open_tab("/?cave=acaa")
  expect tab.is_visible("That link is damaged, so this is your own cave.")
}
