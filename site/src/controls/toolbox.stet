// The tools, and the choices for the one in hand.
import icons { Icon }
import ../rules/tools { Choice, Tool }
import ../scene/pieces { DryPiece }
import ../state/hand

pub view Toolbox() {
  <div class="tools" role="group" aria-label="Tools">
    for tool in Tool.all { <ToolButton tool={tool}/> }
  </div>
  <div class="forms" role="group" aria-labelledby="forms-title">
    <p id="forms-title" class="caption">{forms_title(hand.tool)}</p>
    <div class="choices">
      for choice in hand.tool.choices() key label_of(choice) {
        <button aria-pressed={hand.choice == choice} on.click={hand.choose(choice)}>
          {label_of(choice)}
        </button>
      }
    </div>
  </div>
}

view ToolButton(tool: Tool) {
  <button
    class="tool"
    aria-label={tool.title}
    aria-pressed={hand.tool == tool}
    on.click={hand.pick_up(tool)}
  >
    <span class="picture">
      if hand.choices[tool] is :piece(piece) {
        <svg viewBox="-52 -52 104 104" aria-hidden="true"><DryPiece piece={piece}/></svg>
      } else {
        <Icon name={icons.pickaxe}/>
      }
    </span>
    <span>{tool.title}<small>{tool.purpose}</small></span>
  </button>
}

table forms_title(tool: Tool) -> Str {
  :hollow => "Size: larger is deeper"
  :ledge  => "Which way it sheds"
  :cup    => "Tips on drop number"
  :chisel => "Remove, or pare a stone or cup by one"
}

fn label_of(choice: Choice) -> Text {
  match choice {
    :piece(:hollow(size)) => "{size}"
    :piece(:cup(mark)) => "{mark}"
    :piece(:ledge(:left)) => "Left"
    :piece(:ledge(:both)) => "Both"
    :piece(:ledge(:right)) => "Right"
    :remove => "Remove"
    :pare => "Pare"
  }
}
