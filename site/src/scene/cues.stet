// What's said on the wall about the climber: the move that they're on, and what they're thinking.
import ../gestures
import ../playback
import ../rules/climb { Climb }
import ../rules/labels { Area }
import ../rules/line { wall_width }
import ../rules/point { Point }
import ../studio
import ./frame

// The limb's whole reach, and the hold that it's going for, with the number that the list uses.
pub view MoveCue() {
  move = playback.current.map(index => playback.moves[index]) else return

  if not playback.is_at_end {
    <g class="cue" class.foot={not move.limb.is_hand}>
      <circle
        class="reach"
        r={playback.pose.figure.length(move.limb)}
        transform={frame.moved_to(playback.pose.figure.joint(playback.pose.torso, move.limb))}
      />
      <g class="goal" transform={frame.moved_to(move.target().at)}>
        <circle r="150"/>
        <text x={move.limb.side * 300} y="-90">{move.target().id + 1}</text>
      </g>
    </g>
  }
}

live thought: Text? = match studio.outcome {
  _ if gestures.is_drawing => none
  :blank => "I wonder where it goes…"
  :grounded => "Nothing to start on!"
  :stuck if playback.is_at_end => "I'm stuck here!"
  :unmatched if playback.is_at_end => "I can't match it!"
  :topped if playback.is_at_end and not gestures.is_dragging => "It goes!"
  else => none
}

// The bubble keeps off the part of the route that a stuck climber can't reach, if there's room.
fn bubble_side(head: Point, width: Int) -> Int {
  unreached = studio.rows.find_last_where(row => row.index is not none).map(last => last + 1) else 0
  goal = studio.rows.get(unreached)?.move.target().at else head
  side = if goal.x > head.x { -1 } else { 1 }
  if 0 <= head.x + side * width <= wall_width { side } else { -side }
}

// Where the climber comes to rest, and where their bubble may then be, on either side.
pub fn room_at_finish(route: Climb) -> List<Area> {
  (torso, figure) = (route.finish().torso, route.figure)
  [
    Area { center: torso.center, across: figure.share(200), up: figure.share(350) },
    Area {
      center: torso.point_at(0, figure.share(260)).plus(Point { y: 290 }),
      across: 2500,
      up: 210,
    },
  ]
}

pub view Thought() {
  words = @thought else return
  head = playback.pose.torso.point_at(0, playback.pose.figure.share(260))
  half_width = 150 + 54 * words.char_count()
  side = bubble_side(head, 2 * half_width + 540)

  <g transform={frame.moved_to(head.plus(Point { x: side * 330, y: 60 }))}>
    <g class="thought">
      <circle r="35"/>
      <circle cx={side * 130} cy="-60" r="55"/>
      <g transform="translate({side * (half_width + 210)} -230)">
        <rect x={-half_width} y="-210" width={2 * half_width} height="420" rx="210"/>
        <text y="72">{words}</text>
      </g>
    </g>
  </g>
}
