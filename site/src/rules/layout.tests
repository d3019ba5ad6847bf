import ./helpers { at }
import ./sketch { sketch }

test "a sketch is centered under the leak" {
  drawn = sketch([".^.", "3.f"])
  expect drawn.pieces.size == 3
  expect drawn.at(at(0, 0)) == :ledge(:both)
  expect drawn.at(at(-1, 1)) == :cup(3)
  expect drawn.at(at(1, 1)) == :hollow(6)
}

test "a piece can go in a corner, but not in the rock" {
  var nook = Layout()
  nook.set(at(-3, 6), :cup(2))
  expect nook.set(each(at(4, 0), at(-4, 0), at(0, -1), at(0, 7)), :cup(2)) fails Refusal.outside
}

test "a piece moves only to a free cell" {
  var drawn = sketch(["a.b"])
  expect drawn.move(at(-1, 0), at(1, 0)) fails Refusal.occupied
  expect drawn.move(at(0, 0), at(0, 1)) fails Refusal.nothing_there
  drawn.move(at(-1, 0), at(0, 1))
  expect drawn == sketch(["..b", "a"])
}

test "the cavern can't close over a piece" {
  var drawn = sketch(["a........"], cavern: :chamber)
  expect drawn.resize(:nook) fails Refusal.in_the_way
  drawn.remove(at(-4, 0))
  drawn.resize(:nook)
  expect drawn == Layout()
}
