import ./sketch { sketch }

const with_stone = Cave { layout: sketch(["d"]) }

test "only work that changes the cave has it saved whole, as the kind of change that it was" {
  kind = each(ChangeKind.alteration, ChangeKind.replacement)
  var workshop = Workshop(Grotto(Cave {}))
  expect workshop.change(Cave {}, kind) == :growth
  expect workshop.go_back() == :nothing and workshop.go_forward() == :nothing
  expect workshop.change(with_stone, kind) == :whole_cave(kind)
  expect workshop.go_back() == :whole_cave(kind) and workshop.grotto.cave == Cave {}
  expect workshop.go_forward() == :whole_cave(kind) and workshop.grotto.cave == with_stone
}

test "keeping the same cave again saves its water, and leaves nothing to undo" {
  var workshop = Workshop(Grotto(with_stone)), visited = Grotto(with_stone)
  _ = visited.tick()
  expect workshop.replace_with(visited) == :whole_cave(:replacement)
  expect workshop.grotto.leaked == 1 and not workshop.can_undo()
}
