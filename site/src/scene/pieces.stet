// The drawings of ledges, cups and hollows. Each is centered on the origin.
import math { tau }
import ../rules/layout { Piece, Slope }
import ./geode { Geode, Stone }
import ./geometry { Point }

// A piece as it looks before any water has reached it.
pub view DryPiece(piece: Piece) {
  match piece {
    :ledge(slope) => <Ledge slope={slope} leans_right={false}/>
    :cup(mark) => <Cup mark={mark} level={0} is_pouring={false}/>
    :hollow(size) => <Geode stones={[Stone { center: Point { x: 0.0, y: 0.0 }, size }]}/>
  }
}

pub view Ledge(slope: Slope, leans_right: Bool) {
  <g class="ledge slope-{slope.name}" class.leans-right={leans_right}>
    if slope == :both {
      <path class="slab" d="M-47 -6L-24 -17L0 -25L26 -16L47 -6L35 8L14 11L2 28L-13 12L-37 7Z"/>
      <path class="underside" d="M-47 -6L-18 -4L1 -9L22 -3L47 -6L35 8L14 11L2 28L-13 12L-37 7Z"/>
      <path class="wet" d="M-46 -6L-24 -17L0 -25L26 -16L46 -6"/>
    } else {
      <path class="slab" d="M-38 -36L2 -24L47 -4L37 7L8 5L-18 20L-30 0L-43 -14Z"/>
      <path class="underside" d="M-43 -14L-20 -15L12 -6L47 -4L37 7L8 5L-18 20L-30 0Z"/>
      <path class="wet" d="M-37 -36L2 -24L46 -4"/>
    }
  </g>
}

const bowl_radius = 35.0
const rim_y = -20.0

pub view Cup(mark: Int, level: Int, is_pouring: Bool) {
  <g class="cup">
    <g class="vessel" class.pouring={is_pouring}>
      <path class="bowl" d="M-40 -28Q-37 -26 -37 -20A37 37 0 0 0 37 -20Q37 -26 44 -28"/>
      if level > 0 {
        <path class="held" d={water_in_bowl(F64(level) / F64(mark - 1))}/>
      }
      <text y="5">{mark}</text>
    </g>
    for index in 0..mark {
      angle = (F64(index) - F64(mark - 1) / 2.0) * tau / 29.0
      <circle
        class="pip"
        class.filled={index < level}
        cx={50.0 * angle.sin()}
        cy={rim_y + 50.0 * angle.cos()}
        r="3.6"
      />
    }
  </g>
}

fn water_in_bowl(fullness: F64) -> Text {
  below_rim = bowl_radius * (1.0 - fullness)
  half_width = (bowl_radius * bowl_radius - below_rim * below_rim).sqrt()
  surface = rim_y + below_rim
  "M{-half_width} {surface}A{bowl_radius} {bowl_radius} 0 0 0 {half_width} {surface}Z"
}
