// The words on the wall: the labels of the swings and the finish, and the climber's thoughts.
import ../gestures
import ../playback
import ../rules/bubble { Bubble }
import ../rules/climb { Climb }
import ../rules/figure { Figure, Torso }
import ../rules/labels { Area }
import ../rules/point { Point }
import ../studio
import ./arrows
import ./frame

live last_words: Text = match studio.outcome {
  :blank => "I wonder where it goes…"
  :grounded => "Nothing to start on!"
  :stuck => "I'm stuck here!"
  :unmatched => "I can't match it!"
  :topped => "It goes!"
}

live is_thinking = playback.is_at_end
  and not gestures.is_drawing
  and not (studio.outcome == :topped and gestures.is_dragging)

// The climber cheers only with both hands on the finish hold, as they're drawn.
tested claim if @is_thinking and @last_words == "It goes!" {
  studio.finish_hold is some(hold)
    and playback.pose.tips.left_hand.is_within(50, hold.at)
    and playback.pose.tips.right_hand.is_within(50, hold.at)
}

// The bubble keeps off the finish hold, or the part of the route that a stuck climber can't reach.
fn bubble_at(head: Point) -> Bubble {
  unreached = studio.rows.get(studio.rows_reached)?.move.target()
  Bubble.of(@last_words, head, (studio.finish_hold else unreached)?.at else head)
}

fn head_of(torso: Torso, figure: Figure) -> Point { torso.point_at(0, figure.share(260)) }

// The labels keep clear of the climber where they come to rest, and of the bubble there.
fn last_head(route: Climb) -> Point { head_of(route.last_stance().torso, route.figure) }

fn last_body(route: Climb) -> Area {
  figure = route.figure
  Area {
    center: route.last_stance().torso.center,
    across: figure.share(200),
    up: figure.share(350),
  }
}

live swings = studio.rows.filter(row => row.change != :dropped and row.move.style == :swing)
live hold_areas = (studio.holds + studio.removed_holds).map(hold => labels.hold_at(hold.at))

// Each "swing" is as near to its arrow's middle as there's room. It leaves room for the bubble on
// both sides of the climber.
live swing_areas: List<Area> = match studio.ascent?.climb {
  none => []
  some(route) => labels.place(
    @swings.map(row => arrows.middle_of(row.move)),
    @hold_areas + [last_body(route), bubble.room_on_both_sides(last_head(route))],
  )
}

// "finish" is placed after them, just above its hold or as near to there as there's room. It has to
// be near the climber, so it leaves only the room that the bubble will use.
live finish_area: Area? = match (studio.ascent, studio.finish_hold) {
  (some(ascent), some(hold)) => labels.place(
    [hold.at.plus(Point { y: 310 })],
    @hold_areas
      + @swing_areas
      + [last_body(ascent.climb), bubble_at(last_head(ascent.climb)).room()],
  )[0]
  else => none
}

pub view SwingLabels() {
  <g class="labels">
    for i, row in @swings key i {
      area = @swing_areas[i]
      <g class="label" class.changed={row.change != :same} transform={frame.moved_to(area.center)}>
        <rect
          x={-area.across}
          y={-area.up}
          width={2 * area.across}
          height={2 * area.up}
          rx={area.up}
        />
        <text y="46">"swing"</text>
      </g>
    }
  </g>
}

// It's on a tape from the finish hold, and is drawn before the holds so that it can't hide one.
pub view FinishLabel() {
  (some(hold), some(label)) = (studio.finish_hold, @finish_area) else return

  <g class="finish" role="img" aria-label="Hold {hold.id + 1} is the finish">
    <path class="tape" d={frame.path_through([hold.at, label.center])}/>
    <g class="word" transform={frame.moved_to(label.center)}>
      <rect x={-label.across} y={-label.up} width={2 * label.across} height={2 * label.up} rx="40"/>
      <text y="52">"finish"</text>
    </g>
  </g>
}

pub view Thought() {
  if not @is_thinking { return }

  shape = bubble_at(head_of(playback.pose.torso, playback.pose.figure))
  (small, large) = shape.puffs()
  (step, cloud) = (large.center.minus(small.center), shape.cloud())

  // It grows out of the small puff, so the rest is placed from there.
  <g transform={frame.moved_to(small.center)}>
    <g class="thought">
      <circle r={small.radius}/>
      <circle cx={step.x} cy={-step.y} r={large.radius}/>
      <g transform={frame.moved_to(cloud.center.minus(small.center))}>
        <rect
          x={-cloud.across}
          y={-cloud.up}
          width={2 * cloud.across}
          height={2 * cloud.up}
          rx={cloud.up}
        />
        <text y="72">{@last_words}</text>
      </g>
    </g>
  </g>
}
