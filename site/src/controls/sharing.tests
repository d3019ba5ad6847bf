import test_tabs { open_tab }
import ../helpers { FakeSpeaker, copied_word, count_shown, keep, notes, paused_after, press_all }
import ../sound/speaker { Speaker }

with test_tabs, Speaker = FakeSpeaker {}

test "a friend who opens the link visits the same cave, and can go home" {
  tab = open_tab("/")
  press_all(tab, "down enter right enter")
  tab.click("Copy a link to this cave")
  (_, query) = (tab.copied() else "").cut('?')
  friend = open_tab("/?{query else ""}", browser: "friend")
  expect notes(friend) == ["E4"]
  friend.click("Back to mine")
  friend.reload()
  expect notes(friend) == []
}

test "a damaged link says so" {
  tab = open_tab("/?cave=acaa")
  expect tab.is_visible("That link is damaged, so this is your own cave.")
}

test "a link carries the switch and every count, and the friend can keep them" {
  set_time_limit(120s)
  tab = paused_after(130)
  tab.click("Let it grow")
  word = copied_word(tab)
  friend = open_tab("/?cave={word}", browser: "friend")
  press_all(friend, "down up")
  expect count_shown(friend) == 130 and not friend.is_checked("Let it grow")
  keep(friend)
  for slot in ["layout", "floor", "spires"] {
    expect friend.stored(:local, slot) == tab.stored(:local, slot)
  }

  unlucky = open_tab("/?cave={word.first_bytes(word.size - 1)}", browser: "unlucky")
  expect unlucky.is_visible("That link is damaged, so this is your own cave.")
}

test "an old link opens with the switch on, whatever the player's own is" {
  tab = open_tab("/")
  tab.click("Let it grow")
  tab.visit("/?cave=acaddd")
  expect notes(tab) == ["D5"] and tab.is_checked("Let it grow")
  tab.click("Back to mine")
  expect not tab.is_checked("Let it grow")
}
