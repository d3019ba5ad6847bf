// The picture of the cave, which the player builds in.
import ../controls/keys
import ../rules/cavern { Cell }
import ../state/hand
import ../state/session
import ./aids { CellMarks, Cursor, Routes }
import ./backdrop { Backdrop }
import ./built { Hollows, LedgesAndCups }
import ./drops { Bead, Drops, Splashes }
import ./geometry { Point, cell_under, frame_of }
import ./growth { Spires, Stalagmites }

const main_button = 0
const right_button = 2

pub view Scene() {
  live cavern = session.layout.cavern

  <div class="scene">
    <Backdrop cavern={@cavern}/>
    <svg
      id="cave"
      viewBox={frame_of(@cavern).view_box()}
      role="application"
      aria-label="The cave. The arrow keys aim, Enter sets a piece down, and Delete removes it."
      tabindex="0"
      class.aiming={hand.cursor is not none}
      class.carrying={hand.lifted is not none}
      on.keydown={keys.press_in_cave(event)}
      on.pointerdown={press(event)}
      on.pointermove={hand.point_at(cell_at(event), event.id)}
      on.pointerup={hand.release(event.id)}
      on.pointerleave={hand.point_at(none, event.id)}
      on.pointercancel={hand.cancel()}
      on.blur={hand.cancel()}
      on.contextmenu={event.prevent_default()}
    >
      <CellMarks cavern={@cavern}/>
      <Routes/>
      <Stalagmites/>
      <Spires/>
      <Bead/>
      <Drops/>
      <Hollows/>
      <LedgesAndCups/>
      <Splashes/>
      <Cursor/>
    </svg>
  </div>
}

fn press(event: PointerEvent) {
  cell = cell_at(event) else return

  // On a Mac, a click with Control held is a right click.
  if event.button == right_button or event.ctrl {
    hand.remove(cell)
  } else if event.button == main_button {
    hand.press_on(cell, event.id)
  }
}

fn cell_at(event: PointerEvent) -> Cell? {
  cell_under(session.layout.cavern, Point { x: event.x, y: event.y }, event.width, event.height)
}
