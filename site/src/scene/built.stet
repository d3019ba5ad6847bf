// The pieces that are in the cave, each in its place and in its present state.
import ../rules/cavern { Cell }
import ../rules/hollows
import ../rules/tuning { note_name }
import ../state/playback
import ../state/session
import ./geode { Geode, Ring, Stone }
import ./geometry { center_of }
import ./pieces { Cup, Ledge }

pub view LedgesAndCups() {
  live water = session.current().water

  for cell, piece in session.layout.pieces key center_of(cell).pair() {
    <g transform="translate({center_of(cell).pair()})">
      match piece {
        :ledge(slope) => <Ledge slope={slope} leans_right={@water.leans_right(cell)}/>
        :cup(mark) => <Cup
          mark={mark}
          level={@water.level(cell)}
          is_pouring={@water.is_pouring(cell)}
        />
        :hollow(_) => {}
      }
    </g>
  }
}

pub view Hollows() {
  for body in hollows.bodies(session.layout) key center_of(body[0]).pair() { <Body cells={body}/> }
}

view Body(cells: [Cell]) {
  live stones = cells.map(cell => Stone {
    center: center_of(cell),
    size: hollows.size_at(session.layout, cell),
  })

  live note = note_name(hollows.note_at(session.layout, cells[0]))
  live ring = playback.recent
    .last_where(recent => recent.strike.impact == :ring and cells.has(recent.strike.cell))
    .map(recent => Ring { id: recent.id, center: center_of(recent.strike.cell) })

  <Geode stones={@stones} ring={@ring}/>
  <text class="note" transform="translate({center_of(cells[0]).pair()})" y="7">{@note}</text>
}
