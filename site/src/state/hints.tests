import test_tabs { BrowserTab, css, open_tab, wait }
import ../helpers { FakeSpeaker, hints_shown, press_all, press_at, slow_tab }
import ../sound/speaker { Speaker }

with test_tabs, Speaker = FakeSpeaker {}

const too_large = "That stone is as large as they come. Set another against it to go deeper."
const too_low = "That piece can go no lower. Stones stop at size 1, and cups at 2."

// A size 6 stone, which has been tapped three times.
fn overtapped() -> BrowserTab {
  tab = open_tab("/")
  tab.click("6")
  press_all(tab, "p down enter enter enter enter")
  tab
}

test "one copy of a hint shows, for five seconds from the latest tap" {
  tab = overtapped()
  expect hints_shown(tab) == [too_large]
  wait(4s)
  press_all(tab, "enter")
  wait(4s)
  expect hints_shown(tab) == [too_large]
  wait(2s)
  expect hints_shown(tab) == []
}

test "a hint that was dismissed comes back at the next tap" {
  tab = overtapped()
  tab.click("Dismiss")
  expect hints_shown(tab) == []
  press_all(tab, "enter enter")
  expect hints_shown(tab) == [too_large]
}

test "a hint that the pointer has kept open isn't doubled" {
  tab = overtapped()
  tab.hover(css(".toast"))
  wait(20s)
  expect hints_shown(tab) == [too_large]
  press_all(tab, "enter enter")
  expect hints_shown(tab) == [too_large]
}

test "a hint shows only its words and its cross" {
  expect overtapped().texts(css(".toast > *")) == [too_large, "×"]
}

test "the hints for too large and too low each have their one copy" {
  tab = overtapped()
  tab.click("1")
  press_all(tab, "down up up enter 4")
  tab.click("Pare")
  press_all(tab, "down up up enter 1 down down enter")
  expect hints_shown(tab) == [too_large, too_low]
  press_all(tab, "4 up up enter")
  expect hints_shown(tab) == [too_low, too_large]
}

test "any other hint shows once for each refusal" {
  in_the_way = "Move the pieces away from the walls and the floor first."
  tab = slow_tab()
  tab.click("Larger cavern")
  press_at(tab, 4, 3, "enter")
  for _ in 0..3 {
    tab.click("Smaller cavern")
    wait(300ms)
  }

  expect hints_shown(tab) == [in_the_way, in_the_way, in_the_way]
  wait(6s)
  expect hints_shown(tab) == []
}
