// The buttons that act on the whole wall.
import icons { Icon }
import ../address
import ../editor
import ../keyboard
import ../studio

pub view Toolbar() {
  <div class="toolbar" role="group" aria-label="Route">
    <button
      class="primary"
      data-tip="Let the climber dream up a line"
      on.click={editor.dream_another()}
    >
      <Icon name={icons.sparkles}/>"Daydream"
    </button>
    <button
      class="icon ghost"
      aria-label="Undo"
      data-tip="Undo"
      disabled={not studio.can_undo}
      on.click={editor.undo()}
    >
      <Icon name={icons.undo_2}/>
    </button>
    <button
      class="icon ghost"
      aria-label="Redo"
      data-tip="Redo"
      disabled={not studio.can_redo}
      on.click={editor.redo()}
    >
      <Icon name={icons.redo_2}/>
    </button>
    <button
      class="icon ghost"
      aria-label="Clear the wall"
      data-tip="Clear the wall"
      disabled={studio.outcome == :blank}
      on.click={editor.clear()}
    >
      <Icon name={icons.eraser}/>
    </button>
    <button
      class="icon ghost"
      aria-label="Copy link"
      data-tip="Copy link"
      disabled={studio.outcome == :blank}
      on.click={address.copy_link()}
    >
      <Icon name={icons.link}/>
    </button>
    <button
      class="icon ghost wide-only"
      aria-label="Keys"
      data-tip="Keys"
      on.click={keyboard.show_help()}
    >
      <Icon name={icons.keyboard}/>
    </button>
  </div>
}
