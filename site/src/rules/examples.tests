import ./hollows
import ./routes

test "water reaches every ledge, cup and body of each example" (example: Example) {
  layout = layout_of(example)
  wet = routes.hops(layout).map(hop => hop.to)
  for cell, piece in layout.pieces { expect piece is :hollow(_) or wet.has(cell) }
  for body in hollows.bodies(layout) { expect body.any(cell => wet.has(cell)) }
}
