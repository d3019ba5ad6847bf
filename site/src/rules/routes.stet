// Works out every way that water will take through a layout, to show the player where to build.
import ./cavern { Cell }
import ./layout { Layout }
import ./water { Drop, off_ledge }

// One drop for each hop from a cell to the next, down to the pool.
pub fn hops(layout: Layout) -> List<Drop> {
  var found = List<Drop>()
  var wet = Set.of([Cell { column: 0, row: -1 }])
  for _ in 0..=layout.cavern.rows {
    for cell in replace(edit wet, Set()) {
      for hop in hops_from(layout, cell) {
        _ = wet.add(hop.to)
        found.push(hop)
      }
    }
  }

  found
}

fn hops_from(layout: Layout, from: Cell) -> List<Drop> {
  some(:ledge(slope)) = layout.at(from) else return [Drop { from, to: from.below(), source: :air }]
  sides: List<Bool> = if slope == :both { [false, true] } else { [slope == :right] }
  sides.map(goes_right => Drop {
    from,
    to: off_ledge(from, goes_right, layout.cavern),
    source: :ledge,
  })
}
