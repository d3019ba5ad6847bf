// The sentences under the cave, which say what's at the cursor and what to try next.
import ../rules/cave { Cave }
import ../rules/cavern { Cell }
import ../rules/hollows
import ../rules/layout { Layout }
import ../rules/routes
import ../rules/spires { Spires, base_at, half_row_at, whole_row_at }
import ../rules/tuning { note_name }

// Suggests the first thing that this cave hasn't got. A piece counts only if water reaches it.
pub fn suggestion(layout: Layout) -> Text {
  wet = routes.hops(layout).filter_map(hop => layout.at(hop.to))
  if not wet.any(piece => piece is :hollow(_)) {
    "Set a hollow stone on the dotted line, and let the drips ring it."
  } else if not wet.any(piece => piece is :ledge(_)) {
    "Now choose the ledge, and set it in the water’s way to split the drips."
  } else if not wet.any(piece => piece is :cup(_)) {
    "Hang a cup above a hollow. It saves up its drops, and pours them in a run."
  } else if hollows.bodies(layout).all(body => body.size == 1) {
    "Set one hollow against another, and they’ll join into a deeper voice."
  } else if layout.cavern == :nook {
    "Make the cavern larger, for more room and a longer echo."
  } else if not layout.is_growing {
    "The tune is holding still. Let it grow, and the rhythm will shift."
  } else {
    "Now let it run. The busiest drips grow stalagmites, and the rhythm shifts."
  }
}

pub fn describe(cave: Cave, cell: Cell) -> Text {
  Cave { layout, floor, spires } = cave
  match layout.at(cell) {
    some(:hollow(_)) => describe_hollow(layout, cell)
    some(:ledge(:both)) => "A ledge that sheds left and right by turns."
    some(:ledge(slope)) => "A ledge that sheds to the {slope.name}."
    some(:cup(mark)) => "A cup that tips on drop {mark}."
    none if floor.catches(layout, cell) =>
      "A stalagmite, {floor.height(layout, cell.column).with_noun("row", "rows")} tall."
    none if spires.count(layout, cell.below()) > 0 => describe_spire(layout, spires, cell.below())
    none => "Open air."
  }
}

fn describe_hollow(layout: Layout, cell: Cell) -> Text {
  (own, combined) = (hollows.size_at(layout, cell), hollows.combined_size(layout, cell))
  joined = if combined > own { ", joined into one of size {combined}," } else { "" }
  "A hollow of size {own}{joined} rings {note_name(hollows.note_at(layout, cell))}."
}

fn describe_spire(layout: Layout, spires: Spires, cell: Cell) -> Text {
  base = base_at(layout, cell) else panic("a spire has a base")
  next = match spires.height(layout, cell) {
    :low => "reaches half a row at {half_row_at}"
    :half_row => "reaches a whole row at {whole_row_at}"
    :whole_row => "crumbles at {base.crumbles_at}"
  }

  condition = if layout.is_growing { "" } else { ", if you let it grow" }
  "A stalagmite of {spires.count(layout, cell).with_noun("drop", "drops")}. It {next}{condition}."
}
