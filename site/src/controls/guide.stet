// The two lines under the cave.
import ../rules/cave { Cave }
import ../rules/tools { Tool }
import ../state/hand
import ../state/session
import ./words

pub view Guide() {
  <div class="guide">
    <p class="suggestion" role="status">{words.suggestion(session.layout)}</p>
    <p class="readout" role="status">{readout()}</p>
  </div>
}

fn readout() -> Text {
  cell = hand.cursor else return reminder(hand.tool, session.layout.pieces.is_empty())
  (layout, floor, spires) = (session.layout, session.floor, session.spires)
  here = words.describe(Cave { layout, floor, spires }, cell)
  if hand.ghost is none { return here }
  if floor.catches(layout, cell) or spires.count(layout, cell.below()) > 0 {
    return "{here} A piece here would snap it off."
  }

  "If you set it here: {words.describe(Cave { layout: hand.preview }, cell)}"
}

table reminder(tool: Tool, is_cave_empty: Bool) -> Str {
  :chisel | _     => "You’re holding the chisel."
  _       | true  => "Tap in the cave to set a piece down."
  _       | false => "Tap a piece to change it, or drag it to move it."
}
