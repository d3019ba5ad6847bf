import ./helpers { at }
import ./tools

// These are all at the foot of the leak's column, where pieces and the stalagmite meet.
type Row = Int where 4 <= it <= 6
type Step = set(Row) | chisel(Row) | start_over | grow(u8) | back | forward

fn after(steps: [Step]) -> Cave {
  var cave = Cave {}, history = History()
  for step in steps {
    before = copy cave
    match step {
      :set(row) => tools.tap(edit cave, at(0, row), :cup(2))
      :chisel(row) => tools.chisel(edit cave, at(0, row))
      :start_over => cave = Cave {}
      :grow(drops) => for _ in 0..drops { cave.floor.deposit(cave.layout, 0) }
      :back => cave = history.go_back(cave.floor) else continue
      :forward => cave = history.go_forward(cave.floor) else continue
    }

    if step is :set(_) | :chisel(_) | :start_over {
      cave.floor.fit(cave.layout)
      history.record(before, cave)
    }
  }

  cave
}

fn height_after(steps: [Step]) -> Int {
  cave = after(steps)
  cave.floor.height(cave.layout, 0)
}

test "Undo mends a stalagmite that the change broke, and Redo breaks it again" {
  step = each(Step.set(6), Step.chisel(6), Step.start_over)
  expect height_after([:grow(100), step]) == 0
  expect height_after([:grow(100), step, :grow(5), :back]) == 2
  expect height_after([:grow(100), step, :grow(5), :back, :grow(5), :forward]) == 0
}

test "neither Undo nor Redo takes back what has grown" {
  expect height_after([:set(4), :grow(50), :back, :grow(50), :forward]) == 2
}

test "Redo mends a stalagmite that Undo put a piece back into" {
  expect height_after([:set(6), :chisel(6), :grow(100), :back]) == 0
  expect height_after([:set(6), :chisel(6), :grow(100), :back, :forward]) == 2
}

test "undoing everything and redoing it all loses nothing" (steps: List<Step>) {
  (undos, redos) = (List.filled(steps.size, Step.back), List.filled(steps.size, Step.forward))
  (first, again) = (after(steps + redos), after(steps + redos + undos + redos))
  if steps.size <= 200 { expect after(steps + undos).layout == Layout() }
  expect again.layout == first.layout
  expect again.floor.height(again.layout, 0) == first.floor.height(first.layout, 0)
  expect again.floor.progress(0) == first.floor.progress(0)
}

test "Undo goes back 200 changes, and no further" {
  (count, pieces_left) = each((200, 0), (201, 1))
  steps = List.filled(count, Step.set(4)) + List.filled(count, Step.back)
  expect after(steps).layout.pieces.size == pieces_left
}
