// The strip above the wall. It has the buttons for the hold that's picked, or else a hint.
import icons { Icon }
import ../editor
import ../gestures
import ../studio

const handles_hint = "Draw on from the ⊕ handle, or pause for one on the climber."
const longest_hint = "Draw your own line, or pick a hold to drag or remove. {handles_hint}"

live hint = if gestures.is_drawing {
  "Go slowly for delicate moves. Flick for a swing."
} else {
  match studio.outcome {
    :blank => "Draw a line up the cliff."
    :grounded => "There's no way off the ground. Drag some holds down."
    :stuck => "No way on was found. Drag a hold into the gap, or draw on from a ⊕ handle."
    :unmatched => "The other hand can't reach the finish hold. Drag it or a foothold nearer, or draw on from a ⊕ handle."
    :topped if gestures.has_drawn =>
      "Drag a hold to move it, or pick one to remove it. {handles_hint}"
    :topped => longest_hint
  }
}

pub view Banner() {
  <div class="banner" data-longest={longest_hint}>
    if studio.selected is some(id) and not gestures.is_dragging {
      <HoldTools id={id}/>
    } else {
      <p class="hint">{@hint}</p>
    }
  </div>
}

view HoldTools(id: Size) {
  live tweak = studio.shown.tweaks.get(id)
  live is_removed = @tweak is some(:removed)
  live job = if @is_removed { "removed" } else { (studio.uses.get(id) else :unused).label }

  <div class="tools" role="group" aria-label="The picked hold">
    <p role="status"><strong>"Hold {id + 1}"</strong> ", {@job}"</p>
    if @tweak is not none {
      <button class="small" on.click={editor.restore_selected()}>
        <Icon name={icons.undo_2}/>"Put back"
      </button>
    }
    if not @is_removed {
      <button class="small" on.click={editor.remove_selected()}>
        <Icon name={icons.trash_2}/>"Remove"
      </button>
    }
  </div>
}
