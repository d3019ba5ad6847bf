// The stalagmites that stand in the pool.
import ../state/session
import ./geometry { Point, cell_size, water_line }
import ./rock

pub view Stalagmites() {
  cavern = session.layout.cavern

  for column in -cavern.reach..=cavern.reach {
    rows = session.floor.height(session.layout, column)
    progress = session.floor.progress(column)
    if rows > 0 or progress > 0.0 {
      <g transform="translate({F64(column) * cell_size} {water_line(cavern) + root_depth})">
        <Stalagmite rows={rows} progress={progress} seed={column}/>
      </g>
    }
  }
}

// A stalagmite starts as a mound this far under the water, where it catches nothing yet.
const root_depth = 14.0

// Its tip is always just where it catches the drops, so between one row and the next it only
// thickens. One shape is stretched to every size, which lets CSS ease it from each to the next.
view Stalagmite(rows: Int, progress: F64, seed: Int) {
  height = if rows == 0 { root_depth * progress } else { root_depth + F64(rows) * cell_size }
  girth = 0.5 + 0.14 * (F64(rows) + progress)

  <ellipse
    class="wash"
    rx={64.0 * girth}
    ry={9.0 * girth}
    opacity={min(F64(rows) + progress, 1.0)}
  />
  <g class="stalagmite" style.--girth={girth} style.--height={height / cell_size}>
    <path class="lime" d={rock.spike(Point { x: 0.0, y: 0.0 }, -cell_size, 50.0, seed)}/>
    <path class="sheen" d={rock.spike(Point { x: -1.5, y: 0.0 }, -cell_size, 19.0, seed + 30)}/>
  </g>
}
