// The drawing of a body of hollows, cut open to show the one cavity that runs through it.
import math { tau }
import ../rules/tuning { deepest_size }
import ./geometry { Point, cell_size, mix, polygon, scatter }

pub data Stone { center: Point, size: Int }

// The latest drop to ring a body, and the center of the stone that it struck.
pub data Ring { id: Int, center: Point }

// Each layer is one path for all the stones, so that they melt into one another.
pub view Geode(stones: [Stone], ring: Ring? = none) {
  live lumps = stones + necks_between(stones)
  live cavity = outlines(@lumps, 15.5)
  live crust = outlines(@lumps, 0.0)

  <g class="geode" style.--depth={min(stones.sum(stone => stone.size), deepest_size)}>
    <path class="crust" d={@crust}/>
    <Bands lumps={@lumps}/>
    <path class="cavity" d={@cavity}/>
    if ring is some(latest) {
      // A new key starts the animations again.
      <g key={latest.id}>
        <path class="halo" d={@crust}/>
        <path class="flash" d={@cavity}/>
        <g transform="translate({latest.center.pair()})"><circle class="wave" r="44"/></g>
      </g>
    }
  </g>
}

view Bands(lumps: [Stone]) {
  <path class="band" d={outlines(lumps, 7.0)}/>
  <path class="crystal" d={outlines(lumps, 11.5)}/>
}

fn radius_of(stone: Stone) -> F64 { 31.0 + 2.6 * F64(stone.size) }

fn outlines(stones: [Stone], inset: F64) -> Text {
  stones.map(stone => outline(stone, inset)).join("")
}

fn outline(stone: Stone, inset: F64) -> Text {
  corners = 13
  seed = (stone.center.x + 7.0 * stone.center.y + inset).to_int_clamped()
  polygon(List.filled_by(corners, index => {
    angle = tau * (F64(index) + 0.5 * scatter(seed, index)) / F64(corners)
    radius = (radius_of(stone) - inset) * mix(0.95, 1.06, scatter(seed + 1, index))
    Point {
      x: stone.center.x + 1.06 * radius * angle.cos(),
      y: stone.center.y + 0.94 * radius * angle.sin(),
    }
  }))
}

// Small lumps that fill the gap between each two stones that touch.
fn necks_between(stones: [Stone]) -> List<Stone> {
  var necks = List<Stone>()
  for index, stone in stones {
    for other in stones[..index] {
      (from, to) = (stone.center, other.center)
      if (from.x - to.x).abs() + (from.y - to.y).abs() != cell_size { continue }
      for along in [0.3, 0.5, 0.7] {
        center = Point { x: mix(from.x, to.x, along), y: mix(from.y, to.y, along) }
        necks.push(Stone { center, size: 0 })
      }
    }
  }

  necks
}
