// The rings that a stroke can draw on from. The one that wins a press is drawn on top.
import ../gestures
import ../playback
import ./frame

pub view Handles() {
  if gestures.is_drawing or gestures.is_dragging { return }

  for i, handle in playback.handles.reversed() key i {
    <g
      class="handle"
      class.end={i == 0}
      role="img"
      aria-label="Handle, to draw on after {handle.done.with_noun("move", "moves")}"
      transform={frame.moved_to(handle.at)}
    >
      <g class="ring"><circle r="150"/><path d="M-70,0H70M0,-70V70"/></g>
    </g>
  }
}
