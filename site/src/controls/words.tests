import ../rules/helpers { at, drip_on }
import ../rules/sketch { sketch }

test "the suggestions lead from an empty cave to a grown one" {
  expect suggestion(sketch([each(".", "a..")])).starts_with("Set a hollow")
  expect suggestion(sketch(["a"])).starts_with("Now choose the ledge")
  expect suggestion(sketch(["a", "^", each(".", "3")])).starts_with("Hang a cup")
  expect suggestion(sketch(["a", "^", "3.."])).starts_with("Set one hollow against")
  expect suggestion(sketch(["aa.", "^", "3.."])).starts_with("Make the cavern larger")
  expect suggestion(sketch(["aa.", "^", "3.."], cavern: :hall)).starts_with("Now let it run")
}

test "each thing in a cave is described" {
  var cave = Cave { layout: sketch(["<^5"]) }
  for _ in 0..100 { cave.floor.deposit(cave.layout, 0) }
  expect describe(cave, at(-1, 0)) == "A ledge that sheds to the left."
  expect describe(cave, at(0, 0)) == "A ledge that sheds left and right by turns."
  expect describe(cave, at(1, 0)) == "A cup that tips on drop 5."
  expect describe(cave, at(0, 5)) == "A stalagmite, 2 rows tall."
  expect describe(cave, at(0, 4)) == "Open air."
}

test "a stalagmite on a piece tells its count, and what happens next" {
  (symbol, drops, expected) = each(
    ("d", 0, "Open air."),
    ("d", 1, "A stalagmite of 1 drop. It reaches half a row at 60."),
    ("d", 60, "A stalagmite of 60 drops. It reaches a whole row at 120."),
    ("d", 120, "A stalagmite of 120 drops. It crumbles at 230."),
    ("^", 169, "A stalagmite of 169 drops. It crumbles at 170."),
  )
  var cave = Cave { layout: sketch([".", symbol]) }
  drip_on(edit cave, at(0, 1), drops)
  expect describe(cave, at(0, 0)) == expected
}

test "nothing promises growth while it's switched off" {
  var cave = Cave { layout: sketch([".", "aa.", "^", "3.."], cavern: :hall) }
  drip_on(edit cave, at(0, 1), 130)
  cave.layout.is_growing = false
  expect describe(cave, at(0, 0))
    == "A stalagmite of 130 drops. It crumbles at 230, if you let it grow."
  expect suggestion(cave.layout).starts_with("The tune is holding still.")
}
