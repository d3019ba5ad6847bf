// The rock, the far reaches of the cave and its pool. Nothing here moves, so it's a picture of its
// own, which the browser needn't paint again on each frame.
import ../rules/cavern { Cavern }
import ./geometry { Point, frame_of, mix, polygon, scatter, water_line }
import ./rock

const strata_depths = [0, 45, 120, 230, 390, 620, 950]

pub view Backdrop(cavern: Cavern) {
  wall = polygon(rock.stratum(cavern, 0))
  shore = water_line(cavern) - 30.0

  <svg class="backdrop" viewBox={frame_of(cavern).view_box()} aria-hidden="true">
    <defs>
      <radialGradient id="mist" cy="0.55" r="0.62">
        <stop class="mist-near" offset="0"/>
        <stop class="mist-far" offset="1"/>
      </radialGradient>
      <linearGradient id="pool" x2="0" y2="1">
        <stop class="pool-far" offset="0"/>
        <stop class="pool-near" offset="1"/>
      </linearGradient>
      <linearGradient id="shaft" x2="0" y2="1">
        <stop class="light" offset="0" stop-opacity="0.06"/>
        <stop class="light" offset="1" stop-opacity="0"/>
      </linearGradient>
      <clipPath id="cavern"><path d={wall}/></clipPath>
    </defs>
    <Strata cavern={cavern}/>
    <path fill="url(#mist)" d={wall}/>
    <g clip-path="url(#cavern)">
      <path class="far" d={rock.spikes(cavern, -190.0, shore * 1.1, 11)}/>
      <path class="far" d={rock.spikes(cavern, shore, shore * -0.7, 23)}/>
      <path class="nearer" d={rock.spikes(cavern, -190.0, shore * 0.65, 37)}/>
      <path class="nearer" d={rock.spikes(cavern, shore, -130.0, 41)}/>
      for spread in [110, 190, 280] {
        <path fill="url(#shaft)" d="M-24 -170H24L{spread} {shore}H{-spread}Z"/>
      }
      <GlowWorms cavern={cavern}/>
      <Pool cavern={cavern} shore={shore}/>
      <path class="roof" d={rock.spikes(cavern, -200.0, 270.0, 53)}/>
      <path class="spout" d={rock.spike(Point { x: 0.0, y: -200.0 }, 138.0, 78.0, 5)}/>
    </g>
    <path class="rim" d={wall}/>
    <Crystals cavern={cavern}/>
  </svg>
}

view Strata(cavern: Cavern) {
  for layer in [6, 5, 4, 3, 2, 1] {
    inner = rock.stratum(cavern, strata_depths[layer - 1])
    outer = rock.stratum(cavern, strata_depths[layer])
    <g class="stratum" style.--layer={layer}>
      <path d={polygon(outer)}/>
      <path class="lit" d={rock.facets(inner, outer, layer)}/>
      <path class="shaded" d={rock.facets(inner, outer, layer + 20)}/>
    </g>
  }
}

view GlowWorms(cavern: Cavern) {
  for index in 0..cavern.columns() * 5 {
    x = frame_of(cavern).half_width * mix(-1.0, 1.0, scatter(61, index))
    y = mix(-110.0, 170.0, scatter(62, index).powi(2))
    <g class="glow-worm" opacity={mix(0.2, 0.8, scatter(63, index))}>
      <path d="M{x} -200V{y}"/>
      <circle cx={x} cy={y} r="1.7"/>
    </g>
  }
}

view Pool(cavern: Cavern, shore: F64) {
  half_width = frame_of(cavern).half_width + 80.0

  <rect fill="url(#pool)" x={-half_width} y={shore} width={2.0 * half_width} height="240"/>
  <path class="reflection" d={rock.spikes(cavern, shore, 130.0, 41)}/>
  for index in 0..cavern.columns() * 3 {
    x = half_width * mix(-0.8, 0.7, scatter(71, index))
    y = shore + 150.0 * scatter(72, index).powi(2)
    <path class="glint" d="M{x} {y}h{mix(20.0, 110.0, scatter(73, index))}"/>
  }
}

// Clusters of the cave's mineral, which point in from some of the wall's corners.
view Crystals(cavern: Cavern) {
  wall = rock.stratum(cavern, 0)

  for corner in [2, 7, 9, 18, 22, 28, 48] {
    root = wall[corner]
    turn = (-root.x).atan2(root.y).to_degrees()
    <g
      class="crystals"
      transform="translate({root.pair()}) rotate({turn}) scale({mix(0.6, 1.1, scatter(81, corner))})"
    >
      for lean in [-48, 40, -20, 8] {
        <g transform="rotate({lean}) scale({1.05 - F64(lean.abs()) / 95.0})">
          <path d="M-7 8L-11 -50L0 -70L11 -50L7 8Z"/>
          <path class="face" d="M0 8V-70L11 -50L7 8Z"/>
        </g>
      }
    </g>
  }
}
