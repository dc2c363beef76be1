// What's said on the wall about the climber: the move that they're on, and what they're thinking.
import ../gestures
import ../playback
import ../rules/climb { Climb }
import ../rules/figure { Figure, Torso }
import ../rules/labels { Area }
import ../rules/point { Point }
import ../rules/wall
import ../studio
import ./frame

// The limb's whole reach, and the hold that it's going for, with the number that the list uses.
pub view MoveCue() {
  move = playback.current.map(index => playback.moves[index]) else return

  if not playback.is_at_end {
    <g class="cue" class.foot={not move.limb.is_hand}>
      <circle
        class="reach"
        r={playback.pose.figure.length(move.limb)}
        transform={frame.moved_to(playback.pose.figure.joint(playback.pose.torso, move.limb))}
      />
      <g class="goal" transform={frame.moved_to(move.target().at)}>
        <circle r="150"/>
        <text x={move.limb.side * 300} y="-90">{move.target().id + 1}</text>
      </g>
    </g>
  }
}

live last_words: Text = match studio.outcome {
  :blank => "I wonder where it goes…"
  :grounded => "Nothing to start on!"
  :stuck => "I'm stuck here!"
  :unmatched => "I can't match it!"
  :topped => "It goes!"
}

live is_thinking = playback.is_at_end
  and not gestures.is_drawing
  and not (studio.outcome == :topped and gestures.is_dragging)

// The climber cheers only with both hands on the finish hold, as they're drawn.
tested claim if @is_thinking and @last_words == "It goes!" {
  studio.finish_hold is some(hold)
    and playback.pose.tips.left_hand.is_within(50, hold.at)
    and playback.pose.tips.right_hand.is_within(50, hold.at)
}

live half_width = 150 + 54 * @last_words.char_count()

// The bubble keeps off the finish hold, or the part of the route that a stuck climber can't reach,
// if there's room.
fn bubble_side(head: Point) -> Int {
  width = 2 * @half_width + 540
  unreached = studio.rows.find_last_where(row => row.index is not none).map(last => last + 1) else 0
  goal = studio.finish_hold?.at else studio.rows.get(unreached)?.move.target().at else head
  side = if goal.x > head.x { -1 } else { 1 }
  if 0 <= head.x + side * width <= wall.width { side } else { -side }
}

fn head_of(torso: Torso, figure: Figure) -> Point { torso.point_at(0, figure.share(260)) }

fn body_at_finish(route: Climb) -> Area {
  figure = route.figure
  Area {
    center: route.last_stance().torso.center,
    across: figure.share(200),
    up: figure.share(350),
  }
}

// Where the climber comes to rest, and where their bubble may then be, on either side.
pub fn room_at_finish(route: Climb) -> List<Area> {
  head = head_of(route.last_stance().torso, route.figure)
  [body_at_finish(route), Area { center: head.plus(Point { y: 290 }), across: 2500, up: 210 }]
}

// The same, with just the side that the bubble will be on.
pub fn room_used_at_finish(route: Climb) -> List<Area> {
  head = head_of(route.last_stance().torso, route.figure)
  center = head.plus(Point { x: bubble_side(head) * (@half_width + 420), y: 265 })
  [body_at_finish(route), Area { center, across: @half_width + 125, up: 240 }]
}

pub view Thought() {
  if not @is_thinking { return }

  head = head_of(playback.pose.torso, playback.pose.figure)
  side = bubble_side(head)

  <g transform={frame.moved_to(head.plus(Point { x: side * 330, y: 60 }))}>
    <g class="thought">
      <circle r="35"/>
      <circle cx={side * 130} cy="-60" r="55"/>
      <g transform="translate({side * (@half_width + 210)} -230)">
        <rect x={-@half_width} y="-210" width={2 * @half_width} height="420" rx="210"/>
        <text y="72">{@last_words}</text>
      </g>
    </g>
  </g>
}
