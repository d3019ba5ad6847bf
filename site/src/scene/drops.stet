// The water that's on the move, and the splashes that it makes.
import ../rules/water { Strike }
import ../state/playback
import ../state/session
import ./geometry { landing_of, position_of, progress_of }

const drop_shape = "M0 -17C2 -9 7 -5 7 0A7 7 0 0 1 -7 0C-7 -5 -2 -9 0 -17Z"

pub view Drops() {
  for index, drop in session.current.water.falling key index {
    progress = progress_of(drop, playback.phase)
    <path
      class="drop"
      d={drop_shape}
      transform="translate({position_of(drop, max(progress, 0.0)).pair()})"
    />
  }
}

// The next drop, which swells on the tip of the leak until it falls.
pub view Bead() {
  ticks_apart = session.layout.leak.ticks_apart
  waited = F64((session.current.ticks - 1).floor_mod(ticks_apart)) + playback.phase

  <path
    class="bead"
    d={drop_shape}
    transform="translate(0 -66) scale({waited / F64(ticks_apart)}) translate(0 16)"
  />
}

pub view Splashes() {
  for recent in playback.recent { <Splash strike={recent.strike}/> }
}

view Splash(strike: Strike) {
  <g transform="translate({landing_of(strike.cell).pair()})">
    <path class="spray" d="M-22 -8h0M-11 -20h0M9 -23h0M23 -10h0"/>
    if strike.impact == :pool {
      <ellipse class="ripple" rx="92" ry="17"/>
      <ellipse class="ripple" rx="54" ry="10"/>
    }
  </g>
}
