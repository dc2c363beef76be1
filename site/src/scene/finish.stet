// The word "finish", on a tape from the finish hold. It's drawn first, so it can't hide a hold.
import ../rules/labels { Area }
import ../rules/point { Point }
import ../studio
import ./arrows
import ./cues
import ./frame

// It goes just above the hold, or as near to there as there's room.
live area: Area? = match (studio.ascent, studio.finish_hold) {
  (some(ascent), some(hold)) => labels.place(
    [hold.at.plus(Point { y: 310 })],
    arrows.taken + cues.room_used_at_finish(ascent.climb),
  )[0]
  else => none
}

pub view FinishLabel() {
  (some(hold), some(label)) = (studio.finish_hold, @area) else return

  <g class="finish" role="img" aria-label="Hold {hold.id + 1} is the finish">
    <path class="tape" d={frame.path_through([hold.at, label.center])}/>
    <g class="word" transform={frame.moved_to(label.center)}>
      <rect x={-label.across} y={-label.up} width={2 * label.across} height={2 * label.up} rx="40"/>
      <text y="52">"finish"</text>
    </g>
  </g>
}
