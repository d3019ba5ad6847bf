// What the player is holding.
import ../rules/cavern { Cell }
import ../rules/layout { Piece }
import ../rules/tools { Tool, tool_for }
import ./audio
import ./session

pub var tool = Tool.hollow

const first_choices: List<Piece> = [:hollow(4), :ledge(:both), :cup(3)]
pub var choices = Map.of(first_choices, piece => (tool_for(piece), piece))

// The chisel has none.
pub live piece = @choices.get(@tool)

pub fn pick_up(chosen: Tool) { @tool = chosen }

pub fn choose(chosen: Piece) { @choices[tool_for(chosen)] = chosen }

pub fn tap(cell: Cell) {
  session.change((edit cave) => tools.tap(edit cave, cell, @piece))
  audio.audition(cell)
}
