// The keys that work anywhere on the page, and those that work while the cave has the focus.
import widgets/shortcuts { Command }
import ../rules/tools { Tool }
import ../state/hand
import ../state/playback
import ../state/session

pub type Shortcut = pick_up(Tool) | pause | grow | undo | redo | let_go

pub live commands: List<Command<Shortcut>> = [
  Command { id: :pick_up(:hollow), label: "Hollow", keys: "1" },
  Command { id: :pick_up(:ledge), label: "Ledge", keys: "2" },
  Command { id: :pick_up(:cup), label: "Cup", keys: "3" },
  Command { id: :pick_up(:chisel), label: "Chisel", keys: "4" },
  Command { id: :pause, label: "Pause or play", keys: "p" },
  Command { id: :grow, label: "Let it grow, or not", keys: "g" },
  Command { id: :undo, label: "Undo", keys: "mod+z" },
  Command { id: :redo, label: "Redo", keys: "mod+shift+z" },
  Command { id: :let_go, label: "Cancel a drag", keys: "escape" },
]

var listener = shortcuts.Listener()

pub fn press_anywhere(event: KeyEvent) {
  match @listener.press(event, @commands) else return {
    :pick_up(tool) => hand.pick_up(tool)
    :pause => if not event.repeat { playback.toggle_pause() }
    :grow => if not event.repeat { session.toggle_growth() }
    :undo => session.go_back()
    :redo => session.go_forward()
    :let_go => hand.cancel()
  }
}

pub fn press_in_cave(event: KeyEvent) {
  if event.ctrl or event.alt or event.meta { return }
  match event.key {
    "ArrowLeft" => hand.step(-1, 0, carries: event.shift)
    "ArrowRight" => hand.step(1, 0, carries: event.shift)
    "ArrowUp" => hand.step(0, -1, carries: event.shift)
    "ArrowDown" => hand.step(0, 1, carries: event.shift)
    "Enter" | " " => if hand.cursor is some(cell) and not event.repeat { hand.tap(cell) }
    "Delete" | "Backspace" => if hand.cursor is some(cell) { hand.remove(cell) }
    else => return
  }

  hand.show_cursor()
  event.prevent_default()
}
