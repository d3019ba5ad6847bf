// What helps the player to aim: the water's routes, the cells, and the piece that's about to land.
import ../rules/cavern { Cavern, Cell }
import ../rules/routes
import ../rules/water { Drop }
import ../state/hand
import ./geometry { center_of, position_of }
import ./pieces { DryPiece }

pub view Routes() {
  <path class="routes" d={routes.hops(hand.preview).map(trail).join("")}/>
}

fn trail(hop: Drop) -> Text {
  steps = if hop.source == :ledge { 10 } else { 1 }
  points = List.filled_by(steps + 1, step => position_of(hop, F64(step) / F64(steps)).pair())
  "M{points.join("L")}"
}

pub view CellMarks(cavern: Cavern) {
  <path class="marks" class.shown={hand.cursor is not none} d={dots(cavern)}/>
}

fn dots(cavern: Cavern) -> Text {
  var path = ""
  for column in -cavern.reach..=cavern.reach {
    for row in 0..cavern.rows { path += "M{center_of(Cell { column, row }).pair()}h0" }
  }

  path
}

pub view Cursor() {
  if hand.lifted is some(from) {
    <circle class="lifted" r="50" transform="translate({center_of(from).pair()})"/>
  }
  if hand.cursor is some(cell) {
    <g transform="translate({center_of(cell).pair()})">
      <rect
        class="cursor"
        class.chisel={hand.tool == :chisel}
        x="-50"
        y="-50"
        width="100"
        height="100"
        rx="22"
      />
      if hand.ghost is some(piece) { <g class="preview"><DryPiece piece={piece}/></g> }
    </g>
  }
}
