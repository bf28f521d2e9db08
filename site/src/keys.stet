// The keyboard: keys that work on the focused tile, and shortcuts that work anywhere.
import widgets/dialog
import widgets/shortcuts { Command }
import ./dock
import ./pointer
import ./rules/catalog { Metric }
import ./rules/grip { Pull }
import ./session

type TileAction =
  | move(across: Pull, down: Pull)
  | resize(across: Pull, down: Pull)
  | confirm
  | lock
  | remove

const tile_keys: List<Command<TileAction>> = [
  Command { id: :move(-1, 0), label: "Move left", keys: "left" },
  Command { id: :move(1, 0), label: "Move right", keys: "right" },
  Command { id: :move(0, -1), label: "Move up", keys: "up" },
  Command { id: :move(0, 1), label: "Move down", keys: "down" },
  Command { id: :resize(-1, 0), label: "Narrower", keys: "shift+left" },
  Command { id: :resize(1, 0), label: "Wider", keys: "shift+right" },
  Command { id: :resize(0, -1), label: "Shorter", keys: "shift+up" },
  Command { id: :resize(0, 1), label: "Taller", keys: "shift+down" },
  Command { id: :confirm, label: "Drop, or go to its controls", keys: "enter" },
  Command { id: :lock, label: "Lock or unlock", keys: "l" },
  Command { id: :remove, label: "Remove", keys: "delete" },
]

// These work too, but aren't worth a line in the help.
const other_tile_keys: List<Command<TileAction>> = [
  Command { id: :confirm, label: "Drop", keys: "space" },
  Command { id: :remove, label: "Remove", keys: "backspace" },
]

type PageAction = cancel | undo | redo | help

const page_keys: List<Command<PageAction>> = [
  Command { id: :cancel, label: "Cancel a drag", keys: "escape" },
  Command { id: :undo, label: "Undo", keys: "mod+z" },
  Command { id: :redo, label: "Redo", keys: "mod+shift+z" },
  Command { id: :help, label: "Show this help", keys: "?" },
]

var listener = shortcuts.Listener()
var shows_help = false

pub fn press_on_tile(metric: Metric, event: KeyEvent) {
  wanted = @listener.press(event, tile_keys + other_tile_keys) else return
  if pointer.is_pressed { return }
  match wanted {
    :move(across, down) => session.nudge(metric, :body, across, down)
    :resize(across, down) => session.nudge(metric, :bottom_right, across, down)
    :confirm => if session.editor.hold is none { dock.enter(metric) } else { session.drop() }
    :lock => {
      session.drop()
      session.toggle_lock(metric)
    }
    :remove => session.remove(metric)
  }
}

pub fn press_on_page(event: KeyEvent) {
  match @listener.press(event, page_keys) else return {
    :cancel => if session.editor.hold is none { dock.close() } else { session.cancel() }
    :undo => session.undo()
    :redo => session.redo()
    :help => show_help()
  }
}

pub fn show_help() {
  session.cancel()
  @shows_help = true
}

pub view Help() {
  if not @shows_help { return }

  <dialog.Dialog class="help" aria-label="How it works" on.close={@shows_help = false}>
    <h2>"How it works"</h2>
    <div class="halves">
      <div>
        <ul>
          <li>
            "Drag a tile to move it, or its sides or bottom to resize it. With a finger, rest on it first."
          </li>
          <li>"The others swap, step aside or slide down, and then rise into any gap."</li>
          <li>"Click a tile and press Even out row to share the row's columns among its tiles."</li>
          <li>"A locked tile stays put in the wide layout."</li>
          <li>"The numbers give the reading order, which the narrow layout keeps."</li>
          <li>
            "Click a tile in either layout to make it wide only or full width, or to set its narrow height."
          </li>
        </ul>
        <h3>"Anywhere"</h3>
        <shortcuts.Sheet commands={page_keys}/>
      </div>
      <div>
        <h3>"On a tile"</h3>
        <shortcuts.Sheet commands={tile_keys}/>
      </div>
    </div>
    <footer><button on.click={@shows_help = false}>"Close"</button></footer>
  </dialog.Dialog>
}
