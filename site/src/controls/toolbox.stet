// The tools, and the choices for the one in hand.
import icons { Icon }
import ../rules/layout { Piece }
import ../rules/tools { Cut, Tool }
import ../scene/pieces { DryPiece }
import ../state/hand

pub view Toolbox() {
  <div class="tools" role="group" aria-label="Tools">
    for tool in Tool.all { <ToolButton tool={tool}/> }
  </div>
  <div class="forms" role="group" aria-labelledby="forms-title">
    <p id="forms-title" class="caption">{forms_title(hand.tool)}</p>
    <div class="choices">
      for piece in hand.tool.pieces() key form_label(piece) {
        <button aria-pressed={hand.piece == piece} on.click={hand.choose(piece)}>
          {form_label(piece)}
        </button>
      }
      if hand.tool == :chisel {
        for cut in Cut.all {
          <button aria-pressed={hand.cut == cut} on.click={hand.choose_cut(cut)}>
            {cut.title}
          </button>
        }
      }
    </div>
  </div>
}

view ToolButton(tool: Tool) {
  <button
    class="tool"
    aria-label={tool.title}
    aria-pressed={hand.tool == tool}
    on.click={hand.pick_up(tool)}
  >
    <span class="picture">
      if hand.choices.get(tool) is some(piece) {
        <svg viewBox="-52 -52 104 104" aria-hidden="true"><DryPiece piece={piece}/></svg>
      } else {
        <Icon name={icons.pickaxe}/>
      }
    </span>
    <span>{tool.title}<small>{tool.purpose}</small></span>
  </button>
}

table forms_title(tool: Tool) -> Str {
  :hollow => "Size: larger is deeper"
  :ledge  => "Which way it sheds"
  :cup    => "Tips on drop number"
  :chisel => "Remove, or pare a stone or cup by one"
}

fn form_label(piece: Piece) -> Text {
  match piece {
    :hollow(size) => "{size}"
    :cup(mark) => "{mark}"
    :ledge(:left) => "Left"
    :ledge(:both) => "Both"
    :ledge(:right) => "Right"
  }
}
