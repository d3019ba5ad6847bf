// The picture of the cave.
import ../rules/cavern { Cell }
import ../state/hand
import ../state/session
import ./backdrop { Backdrop }
import ./built { Hollows, LedgesAndCups }
import ./drops { Bead, Drops, Splashes }
import ./geometry { Point, cell_under, frame_of }
import ./stalagmites { Stalagmites }

pub view Scene() {
  live cavern = session.layout.cavern

  <div class="scene">
    <Backdrop cavern={@cavern}/>
    <svg
      id="cave"
      viewBox={frame_of(@cavern).view_box()}
      role="img"
      aria-label="The cave"
      on.click={if cell_at(event) is some(cell) { hand.tap(cell) }}
    >
      <Stalagmites/>
      <Bead/>
      <Drops/>
      <Hollows/>
      <LedgesAndCups/>
      <Splashes/>
    </svg>
  </div>
}

fn cell_at(event: PointerEvent) -> Cell? {
  cell_under(session.layout.cavern, Point { x: event.x, y: event.y }, event.width, event.height)
}
