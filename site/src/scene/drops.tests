import test_tabs { BrowserTab, css, wait }
import ../helpers { cave_of, showing }

with test_tabs

// Where the only drop is drawn. Its transform is "translate(X Y)".
fn drop_place(tab: BrowserTab) -> (F64, F64) {
  transform = tab.attribute(css(".drop"), "transform") else panic("the drop has no transform")
  numbers = transform.replace("translate(", "").replace(")", "")
  [x, y] = numbers.words().list().filter_map(number => number.to_float())
    else panic("the drop's transform has another form")
  (x, y)
}

test "a drop glides between ticks, and leaves a ledge on the side that it leaned to" {
  tab = showing(cave_of(["^"]))
  expect tab.count(css("#cave .leans-right")) == 0

  // It's in row 1 at 0.5 s, and now a quarter of the way to row 2, less up to a frame.
  wait(550ms)
  (x, y) = drop_place(tab)
  expect x == -100.0 and 135.0 < y <= 145.0
  expect tab.count(css("#cave .leans-right")) == 1
}

test "only the hollow that's struck lights up, and only the pool ripples" {
  tab = showing(cave_of(["a.a.."]))
  wait(250ms)
  expect tab.count(css(".flash")) == 0
  wait(100ms)
  expect tab.count(css(".flash")) == 1 and tab.count(css(".ripple")) == 0
  expect tab.count(css(`[transform="translate(0 50)"] > .wave`)) == 1
  wait(1400ms)
  expect tab.count(css(`[transform="translate(0 720)"] > .ripple`)) == 2
}

test "a drop comes down onto a stalagmite's tip, and splashes there" {
  // The stone's own top is at 120, where a drop would land at 0.5 s.
  (count, tip, lands_at) = each((30, 95, 500ms), (60, 70, 400ms), (90, 45, 400ms), (229, 20, 300ms))
  tab = showing(cave_of([".", "d"], counts: [(0, 1, count)]))
  wait(lands_at - 1ms)
  expect F64(tip) - 13.0 < drop_place(tab).1 <= F64(tip) and tab.count(css(".spray")) == 0
  wait(2ms)
  expect tab.count(css(`[transform="translate(0 ` + "{tip}" + `)"] > .spray`)) == 1
}

test "a drop off a ledge in the row above reaches the tip in its one tick" {
  tab = showing(cave_of([">", "..d"], counts: [(1, 1, 120)]))
  wait(399ms)
  expect drop_place(tab).0 > 80.0
  wait(2ms)
  expect tab.count(css(`[transform="translate(100 20)"] > .spray`)) == 1
}
