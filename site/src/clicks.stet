// Double clicks. A browser reports one for any two quick presses that start near each other, so
// this keeps track of whether both were on the same hold.
import ./editor
import ./studio

// A press on a hold that hasn't dragged it. It `is_second` if the press before was one too, on that
// same hold, and left it picked.
data Click { id: Size, is_second: Bool }

var last_click: Click? = none

// Hears of a press before it picks anything. `id` is the hold that it's on, or none for any other
// press, and for one that has become a drag.
pub fn hear(id: Size?) {
  @last_click =
    id.map(it => Click { id: it, is_second: @last_click?.id == it and studio.selected == it })
}

pub fn double_click() {
  if @last_click is some(click) and click.is_second and studio.selected == click.id {
    editor.remove_selected()
  }
}
