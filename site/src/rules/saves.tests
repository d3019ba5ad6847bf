import ./floor { Lime }
import ./helpers { at }

type Row = Int where 2 <= it <= 6
type Count = Int where 0 <= it < 230

data Grown { row: Row, count: Count, lime: Lime, is_growing: Bool }

fn Grown.cave(self) -> Cave {
  var cave = Cave {}
  expect cave.floor.set(cave.layout, 0, @lime)
  cave.layout.set(at(0, @row), :hollow(4))
  cave.layout.is_growing = @is_growing
  expect cave.spires.set(cave.layout, at(0, @row), @count)
  cave.fitted()
}

type Part = layout | floor | spires | stamp

test "a tab ends with the whole of a save, in whatever order its parts come" (
  first: Grown,
  second: Grown,
  early: List<Part>,
) {
  var own = first.cave(), seen = Save { cave: first.cave(), stamp: Stamp {} }
  saved = second.cave()
  for part in early + Part.all {
    var latest = copy seen
    match part {
      :layout => latest.cave.layout = copy saved.layout
      :floor => latest.cave.floor = copy saved.floor
      :spires => latest.cave.spires = copy saved.spires
      :stamp => latest.stamp = Stamp { number: 1 }
    }

    own = caught_up(own, seen, latest, false)
    seen = latest
  }

  expect own == saved
}
