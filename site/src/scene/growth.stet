// The stalagmites that stand in the pool, and the spires on the pieces.
import ../rules/cavern { Cell }
import ../state/session
import ./geometry { Point, cell_size, landing_of, mix, scatter, spire_height, water_line }
import ./rock

pub view Stalagmites() {
  cavern = session.layout.cavern

  for column in -cavern.reach..=cavern.reach {
    rows = session.floor.height(session.layout, column)
    progress = session.floor.progress(column)
    if rows > 0 or progress > 0.0 {
      <g transform="translate({F64(column) * cell_size} {water_line(cavern) + root_depth})">
        <Stalagmite rows={rows} progress={progress} seed={column}/>
      </g>
    }
  }
}

// A stalagmite starts as a mound this far under the water, where it catches nothing yet.
const root_depth = 14.0

// Its tip is always just where it catches the drops, so between one row and the next it only
// thickens. One shape is stretched to every size, which lets CSS ease it from each to the next.
view Stalagmite(rows: Int, progress: F64, seed: Int) {
  height = if rows == 0 { root_depth * progress } else { root_depth + F64(rows) * cell_size }
  girth = 0.5 + 0.14 * (F64(rows) + progress)

  <ellipse
    class="wash"
    rx={64.0 * girth}
    ry={9.0 * girth}
    opacity={min(F64(rows) + progress, 1.0)}
  />
  <g class="stalagmite" style.--girth={girth} style.--height={height / cell_size}>
    <Spike seed={seed}/>
  </g>
}

view Spike(seed: Int) {
  <path class="lime" d={rock.spike(Point { x: 0.0, y: 0.0 }, -cell_size, 50.0, seed)}/>
  <path class="sheen" d={rock.spike(Point { x: -1.5, y: 0.0 }, -cell_size, 19.0, seed + 30)}/>
}

pub view Spires() {
  for cell, _ in session.layout.pieces key landing_of(cell).pair() {
    count = session.spires.count(session.layout, cell)
    if count > 0 { <Spire cell={cell} count={count}/> }
  }
}

// Its root is hidden behind its piece. Once it's a whole row, it only thickens.
view Spire(cell: Cell, count: Int) {
  height = root_depth + spire_height(count)
  girth = 0.36 + F64(count) / 1100.0

  <g transform="translate({landing_of(cell, lift: -root_depth).pair()})">
    <g class="spire" style.--girth={girth} style.--height={height / cell_size}>
      <Spike seed={cell.column + 15 * cell.row}/>
    </g>
  </g>
}

// What's left of the spire that stood on this cell.
pub view Dust(cell: Cell) {
  <g class="dust" transform="translate({landing_of(cell).pair()})">
    for index in 0..18 {
      up = F64(index) / 18.0
      across = (scatter(1, index) - 0.5) * mix(40.0, 8.0, up)
      <circle
        cx={across}
        cy={-up * cell_size}
        r={mix(2.0, 5.0, scatter(2, index))}
        style.--drift={2.0 * across}
        style.--fall={15.0 + 70.0 * up}
      />
    }
  </g>
}
