// Everything on the cliff that changes, and the surface that takes the pointer.
import ../clicks
import ../gestures
import ../playback
import ../studio
import ./arrows { Arrows }
import ./chalk { Chalk }
import ./climber { Climber }
import ./cues { MoveCue }
import ./frame
import ./handles { Handles }
import ./holds { Holds, Selection }
import ./words { FinishLabel, SwingLabels, Thought }

pub view Wall() {
  <svg
    class="wall"
    class.dragging={gestures.is_dragging}
    viewBox={frame.view_box}
    role="group"
    aria-label="The wall"
    on.pointerdown={gestures.press_on_wall(event)}
    on.pointermove={gestures.move(event)}
    on.pointerup={gestures.release(event)}
    on.pointercancel={gestures.interrupt(event)}
    on.dblclick={clicks.double_click()}
  >
    <Chalk marks={studio.marks} joining={studio.joining}/>
    <Arrows/>
    <FinishLabel/>
    <Holds/>
    <MoveCue/>
    <Thought/>
    <Climber pose={playback.pose} shows_both_hands={playback.is_topping_out}/>
    <SwingLabels/>
    <Handles/>
    <Selection/>
  </svg>
}
