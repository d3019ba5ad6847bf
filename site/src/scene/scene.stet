// The picture of the cave.
import ../state/session
import ./backdrop { Backdrop }
import ./drops { Bead, Drops, Splashes }
import ./geometry { frame_of }

pub view Scene() {
  live cavern = session.layout.cavern

  <div class="scene">
    <Backdrop cavern={@cavern}/>
    <svg id="cave" viewBox={frame_of(@cavern).view_box()} role="img" aria-label="The cave">
      <Bead/>
      <Drops/>
      <Splashes/>
    </svg>
  </div>
}
