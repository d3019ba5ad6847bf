// Where things are in the picture, in which a cell is 100 units across.
import ../rules/cavern { Cavern, Cell }
import ../rules/spires { whole_row_at }
import ../rules/water { Drop, ticks_per_row }

pub const cell_size = 100.0

// A drop lands this far below the top of its cell, where a piece's surface is drawn.
const landing_depth = 20.0

pub data Point { x: F64, y: F64 }

pub fn Point.pair(self) -> Text { "{@x.round_to(1)} {@y.round_to(1)}" }

pub fn polygon(points: [Point]) -> Text { "M{points.map(point => point.pair()).join("L")}Z" }

pub fn center_of(cell: Cell) -> Point {
  Point { x: F64(cell.column) * cell_size, y: (F64(cell.row) + 0.5) * cell_size }
}

// `lift` is how far a spire raises that place.
pub fn landing_of(cell: Cell, lift: F64 = 0.0) -> Point {
  Point { x: F64(cell.column) * cell_size, y: F64(cell.row) * cell_size + landing_depth - lift }
}

// A spire is drawn a little taller for each drop, until it's a whole row.
pub fn spire_height(count: Int) -> F64 {
  cell_size * F64(min(count, whole_row_at)) / F64(whole_row_at)
}

pub fn water_line(cavern: Cavern) -> F64 { landing_of(Cell { column: 0, row: cavern.rows }).y }

// The part of the picture that has to be in sight. It's centered on the leak.
pub data Frame { half_width: F64, top: F64, height: F64 }

pub fn frame_of(cavern: Cavern) -> Frame {
  Frame {
    half_width: (F64(cavern.reach) + 1.5) * cell_size,
    top: -190.0,
    height: F64(cavern.rows) * cell_size + 370.0,
  }
}

pub fn Frame.view_box(self) -> Text { "{-@half_width} {@top} {2.0 * @half_width} {@height}" }

// The cell under a point of an element that's `width` by `height` pixels. The browser draws the
// frame as large as will fit in that element, and in its middle.
pub fn cell_under(cavern: Cavern, pixel: Point, width: F64, height: F64) -> Cell? {
  frame = frame_of(cavern)
  scale = min(width / (2.0 * frame.half_width), height / frame.height)
  x = (pixel.x - width / 2.0) / scale
  y = (pixel.y - height / 2.0) / scale + frame.top + frame.height / 2.0
  cell = Cell {
    column: try (x / cell_size).round().to_int(),
    row: try (y / cell_size).floor().to_int(),
  }

  if cavern.has(cell) { cell } else { none }
}

// How far a drop has come between its two cells. It's below 0 for one at the back of a cup's
// stream, which hasn't passed the lip yet.
pub fn progress_of(drop: Drop, phase: F64) -> F64 {
  1.0 - (F64(drop.ticks_left) - phase) / F64(ticks_per_row)
}

pub fn position_of(drop: Drop, progress: F64, from_lift: F64 = 0.0, to_lift: F64 = 0.0) -> Point {
  (from, to) = (landing_of(drop.from, lift: from_lift), landing_of(drop.to, lift: to_lift))
  gathering_speed = progress * progress
  match drop.source {
    :air | :hollow => Point { x: to.x, y: mix(from.y, to.y, progress) }
    :leak => Point { x: to.x, y: mix(from.y + 30.0, to.y, gathering_speed) }
    :cup => Point {
      x: mix(from.x + 40.0, to.x, progress),
      y: mix(from.y + 55.0, to.y, gathering_speed),
    }
    :spill => Point { x: to.x, y: mix(from.y + 55.0, to.y, gathering_speed) }
    :ledge => {
      bounce = 150.0 * progress * (1.0 - progress)
      Point { x: mix(from.x, to.x, progress), y: mix(from.y, to.y, progress) - bounce }
    }
  }
}

pub fn mix(from: F64, to: F64, share: F64) -> F64 { from + (to - from) * share }

// A number from 0 to 1 that looks random but never changes, so the rock keeps its shape.
pub fn scatter(seed: Int, index: Int) -> F64 {
  ((F64(seed) * 78.233 + F64(index) * 12.9898).sin() * 43758.5453).floor_mod(1.0)
}
