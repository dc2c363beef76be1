// What's said on the wall about the climber: the move that they're on, and what they're thinking.
import ../gestures
import ../playback
import ../rules/bubble { Bubble }
import ../rules/climb { Climb }
import ../rules/figure { Figure, Torso }
import ../rules/labels { Area }
import ../rules/point { Point }
import ../studio
import ./frame

// The limb's whole reach, and the hold that it's going for, with the number that the list uses.
pub view MoveCue() {
  move = playback.current.map(index => playback.moves[index]) else return

  if not playback.is_at_end {
    <g class="cue" class.foot={not move.limb.is_hand}>
      <circle
        class="reach"
        r={playback.pose.figure.length(move.limb)}
        transform={frame.moved_to(playback.pose.figure.joint(playback.pose.torso, move.limb))}
      />
      <g class="goal" transform={frame.moved_to(move.target().at)}>
        <circle r="150"/>
        <text x={move.limb.side * 300} y="-90">{move.target().id + 1}</text>
      </g>
    </g>
  }
}

live last_words: Text = match studio.outcome {
  :blank => "I wonder where it goes…"
  :grounded => "Nothing to start on!"
  :stuck => "I'm stuck here!"
  :unmatched => "I can't match it!"
  :topped => "It goes!"
}

live is_thinking = playback.is_at_end
  and not gestures.is_drawing
  and not (studio.outcome == :topped and gestures.is_dragging)

// The climber cheers only with both hands on the finish hold, as they're drawn.
tested claim if @is_thinking and @last_words == "It goes!" {
  studio.finish_hold is some(hold)
    and playback.pose.tips.left_hand.is_within(50, hold.at)
    and playback.pose.tips.right_hand.is_within(50, hold.at)
}

fn head_of(torso: Torso, figure: Figure) -> Point { torso.point_at(0, figure.share(260)) }

fn body_at_finish(route: Climb) -> Area {
  figure = route.figure
  Area {
    center: route.last_stance().torso.center,
    across: figure.share(200),
    up: figure.share(350),
  }
}

// The bubble keeps off the finish hold, or the part of the route that a stuck climber can't reach.
fn bubble_at(head: Point) -> Bubble {
  unreached = studio.rows.get(studio.rows_reached)?.move.target()
  Bubble.of(@last_words, head, (studio.finish_hold else unreached)?.at else head)
}

// Where the climber comes to rest, and where their bubble may then be, on either side.
pub fn room_at_finish(route: Climb) -> List<Area> {
  [
    body_at_finish(route),
    bubble.room_on_both_sides(head_of(route.last_stance().torso, route.figure)),
  ]
}

// The same, with just the side that the bubble will be on.
pub fn room_used_at_finish(route: Climb) -> List<Area> {
  [body_at_finish(route), bubble_at(head_of(route.last_stance().torso, route.figure)).room()]
}

pub view Thought() {
  if not @is_thinking { return }

  shape = bubble_at(head_of(playback.pose.torso, playback.pose.figure))
  (small, large) = shape.puffs()
  (step, cloud) = (large.center.minus(small.center), shape.cloud())

  // It grows out of the small puff, so the rest is placed from there.
  <g transform={frame.moved_to(small.center)}>
    <g class="thought">
      <circle r={small.radius}/>
      <circle cx={step.x} cy={-step.y} r={large.radius}/>
      <g transform={frame.moved_to(cloud.center.minus(small.center))}>
        <rect
          x={-cloud.across}
          y={-cloud.up}
          width={2 * cloud.across}
          height={2 * cloud.up}
          rx={cloud.up}
        />
        <text y="72">{@last_words}</text>
      </g>
    </g>
  </g>
}
