// The outlines of the rock round the cavern, as SVG paths.
import math { tau }
import ../rules/cavern { Cavern }
import ./geometry { Point, frame_of, mix, polygon, scatter, water_line }

const corners = 52

// A rough ring, `depth` units into the rock from the cavern's wall.
pub fn stratum(cavern: Cavern, depth: Int) -> List<Point> {
  half_width = frame_of(cavern).half_width + 20.0 + F64(depth) * 1.2
  middle = water_line(cavern) / 2.0
  half_height = middle + 165.0 + F64(depth) * 0.7
  List.filled_by(corners, index => {
    angle = tau * (F64(index) + 0.7 * scatter(depth + 1, index)) / F64(corners)
    roughness = (scatter(depth + 2, index) - 0.5) * (44.0 + F64(depth) * 0.16)

    // This makes the ring squarer than an ellipse, so that it clears the corner cells.
    bulge = (angle.cos().abs().pow(3.3) + angle.sin().abs().pow(3.3)).pow(-1.0 / 3.3)
    Point {
      x: (half_width + roughness) * bulge * angle.cos(),
      y: middle + (half_height + roughness) * bulge * angle.sin(),
    }
  })
}

// Some of the triangles between two strata, to shade as the rock's faces.
pub fn facets(inner: [Point], outer: [Point], seed: Int) -> Text {
  var path = ""
  for index in 0..corners {
    next = (index + 1) % corners
    chance = scatter(seed, index)
    if chance < 0.35 { path += polygon([inner[index], inner[next], outer[index]]) }
    if chance > 0.7 { path += polygon([outer[index], outer[next], inner[next]]) }
  }

  path
}

// A tapering, knobbly spike. It hangs down if its length is positive, and stands up otherwise.
pub fn spike(root: Point, length: F64, half_width: F64, seed: Int) -> Text {
  joints = 9
  edge = List.filled_by(2 * joints + 2, index => {
    (side, joint) = if index <= joints { (-1.0, index) } else { (1.0, 2 * joints + 1 - index) }
    along = F64(joint) / F64(joints)
    taper = 0.55 * (1.0 - along) + 0.45 * (1.0 - along).powi(5)
    width = 2.0 + half_width * taper * mix(0.85, 1.15, scatter(seed, index))
    Point { x: root.x + side * width, y: root.y + length * along }
  })

  polygon(edge)
}

// A row of spikes from wall to wall. They're longest at the sides, which leaves the middle clear.
pub fn spikes(cavern: Cavern, root_y: F64, longest: F64, seed: Int) -> Text {
  count = cavern.columns() + 6
  half_width = frame_of(cavern).half_width + 40.0
  var path = ""
  for index in 0..count {
    across = mix(-1.0, 1.0, (F64(index) + scatter(seed, index)) / F64(count))
    length = longest * mix(0.3, 1.0, across * across) * mix(0.45, 1.0, scatter(seed + 1, index))
    path += spike(
      Point { x: across * half_width, y: root_y },
      length,
      26.0 + length.abs() * 0.15,
      seed + index,
    )
  }

  path
}
