// The water that's on the move, and the splashes that it makes.
import ../rules/cavern { Cell }
import ../rules/water { Drop, Strike }
import ../state/playback
import ../state/session
import ./geometry { Point, cell_size, landing_of, position_of, progress_of, spire_height }
import ./growth { Dust }

const drop_shape = "M0 -17C2 -9 7 -5 7 0A7 7 0 0 1 -7 0C-7 -5 -2 -9 0 -17Z"

pub view Drops() {
  for index, drop in session.current().water.falling key index {
    <path class="drop" d={drop_shape} transform="translate({place_of(drop).pair()})"/>
  }
}

fn place_of(drop: Drop) -> Point {
  is_cut_short = session.spires.meet(session.layout, drop).ticks_left < drop.ticks_left
  progress = if is_cut_short { playback.phase } else { max(progress_of(drop, playback.phase), 0.0) }
  from_lift = if drop.source == :air { lift_at(drop.from) } else { 0.0 }
  position_of(drop, progress, from_lift: from_lift, to_lift: lift_at(drop.to))
}

// Between its stages, a spire is drawn taller than the height at which it catches drops. They make
// up the difference evenly over their last two rows, and so they land on the tip that's drawn.
fn lift_at(cell: Cell) -> F64 {
  (layout, spires) = (session.layout, session.spires)
  if layout.pieces.has(cell) { return spire_height(spires.count(layout, cell)) }
  drawn = spire_height(spires.count(layout, cell.below()))
  match spires.height(layout, cell.below()) {
    :low => drawn / 2.0
    :half_row => (drawn - cell_size / 2.0) * 2.0 / 3.0
    :whole_row => 0.0
  }
}

// The next drop, which swells on the tip of the leak until it falls.
pub view Bead() {
  ticks_apart = session.layout.leak.ticks_apart
  waited = F64((session.current().ticks - 1).floor_mod(ticks_apart)) + playback.phase

  <path
    class="bead"
    d={drop_shape}
    transform="translate(0 -66) scale({waited / F64(ticks_apart)}) translate(0 16)"
  />
}

pub view Splashes() {
  for recent in playback.recent {
    if recent.strike.impact == :crumble {
      <Dust cell={recent.strike.cell}/>
    } else {
      <Splash strike={recent.strike} lift={spire_height(recent.count_before)}/>
    }
  }
}

view Splash(strike: Strike, lift: F64) {
  <g transform="translate({landing_of(strike.cell, lift: lift).pair()})">
    <path class="spray" d="M-22 -8h0M-11 -20h0M9 -23h0M23 -10h0"/>
    if strike.impact == :pool {
      <ellipse class="ripple" rx="92" ry="17"/>
      <ellipse class="ripple" rx="54" ry="10"/>
    }
  </g>
}
