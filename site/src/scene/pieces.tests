import test_tabs { css, wait }
import ../helpers { cave_of, showing }

with test_tabs

test "the water in a cup rises evenly, to the brim just before it tips" {
  tab = showing(cave_of(["5"]))
  for share in [0.25, 0.5, 0.75, 1.0] {
    wait(800ms)
    bowl = tab.bounding_box(css("#cave .bowl"))
    water = tab.bounding_box(css(".held"))

    // The bowl is drawn 84 units wide, and holds water 35 deep.
    expect (water.height / bowl.width * 84.0 / 35.0).is_near(share, 0.01)
  }
}

test "a sloped ledge is drawn with its long side toward where it sheds" {
  tab = showing(cave_of(["<", ">"]))
  expect tab.bounding_box(css(".slope-left")).x < tab.bounding_box(css(".slope-right")).x
}
