// The keys, which can do all that the pointer can except draw a line by hand.
import widgets/dialog
import widgets/shortcuts { Command }
import ./editor
import ./gestures
import ./playback
import ./rules/point { Point }
import ./studio

// In millimeters.
const nudge = 50

table Shortcut  | label: Str                   | keys: shortcuts.Keys {
  play          | "Play or pause"              | "space"
  next_move     | "Next move"                  | "."
  previous_move | "Previous move"              | ","
  daydream      | "Daydream a line"            | "d"
  next_hold     | "Pick the next hold"         | "n"
  previous_hold | "Pick the previous hold"     | "p"
  up            | "Move the picked hold up"    | "up"
  down          | "Move it down"               | "down"
  left          | "Move it left"               | "left"
  right         | "Move it right"              | "right"
  remove        | "Remove it"                  | "delete"
  let_go        | "Let go, or cancel a stroke" | "escape"
  undo          | "Undo"                       | "mod+z"
  redo          | "Redo"                       | "mod+shift+z"
  help          | "Show these keys"            | "?"
}

const listed = Shortcut.all.map(id => Command { id, label: id.label, keys: id.keys })

// A Mac's Delete key is Backspace. With no hold picked, the arrows are left to scroll the page.
live commands = (
  listed + [Command { id: Shortcut.remove, label: "Remove it", keys: "backspace" }]
).filter(
  command => studio.selected is not none
    or command.id is not (:up | :down | :left | :right | :remove)
)

var listener = shortcuts.Listener()
var shows_help = false

pub fn press(event: KeyEvent) {
  // Space belongs to whichever control has the focus.
  if event.key == " " and not event.target_is_self { return }
  id = @listener.press(event, @commands) else return

  // Each daydream is a step to undo, and a held key would soon push out all the others.
  if id == :daydream and event.repeat { return }
  run(id)
}

// A slider calls this to keep the arrow keys for itself.
pub fn keep_arrows(event: KeyEvent) {
  if event.key.starts_with("Arrow") { event.stop_propagation() }
}

pub fn show_help() { @shows_help = true }

fn run(id: Shortcut) {
  match id {
    :play => playback.toggle()
    :next_move => playback.step_forward()
    :previous_move => playback.step_back()
    :daydream => editor.dream_another()
    :next_hold => editor.select_next(1)
    :previous_hold => editor.select_next(-1)
    :up => editor.nudge_selected(Point { y: nudge })
    :down => editor.nudge_selected(Point { y: -nudge })
    :left => editor.nudge_selected(Point { x: -nudge })
    :right => editor.nudge_selected(Point { x: nudge })
    :remove => editor.remove_selected()
    :let_go => {
      gestures.cancel()
      studio.select(none)
    }
    :undo => editor.undo()
    :redo => editor.redo()
    :help => show_help()
  }
}

pub view Help() {
  if @shows_help {
    <dialog.Dialog aria-label="Keys" on.close={@shows_help = false}>
      <h2>"Keys"</h2>
      <shortcuts.Sheet commands={listed}/>
      <footer><button on.click={@shows_help = false}>"Close"</button></footer>
    </dialog.Dialog>
  }
}
