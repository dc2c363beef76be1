// Arrows on the wall, which mark each swing, and each move that a change to the holds has affected.
import ../rules/climb { Move }
import ../rules/point { Point }
import ../studio
import ./frame

// An arrow stops this far short of the holds at its ends.
const clearance = 110

pub view Arrows() {
  <g class="arrows">
    for i, row in studio.rows key i {
      if row.change == :dropped {
        // A stuck climber drops every later move, and arrows for all of those would hide the holds.
        if i < studio.rows_reached or studio.finish_hold is not none {
          <g class="dropped"><Arrow move={row.move}/></g>
        }
      } else if row.move.style == :swing {
        <g class="swing" class.changed={row.change != :same}><Arrow move={row.move}/></g>
      } else if row.change != :same {
        <g class="changed"><Arrow move={row.move}/></g>
      }
    }
  </g>
}

// The control point of a move's curve, which bows out to that limb's side of the body.
fn bow_of(move: Move) -> Point {
  (from, to) = (move.source().at, move.target().at)
  span = to.minus(from)
  side = if move.style == :swing { -move.limb.side } else { move.limb.side }
  from.toward(to, 1, 2).plus(Point { x: span.y * side, y: -span.x * side }.scaled(1, 5))
}

view Arrow(move: Move) {
  bow = bow_of(move)
  gap = min(clearance, move.distance() / 4)
  tail = move.source().at.plus(bow.minus(move.source().at).with_length(gap))
  back = bow.minus(move.target().at)
  head = move.target().at.plus(back.with_length(if move.style == :swing { 2 * gap } else { gap }))
  (along, across) = (back.with_length(95), Point { x: back.y, y: -back.x }.with_length(60))

  <path class="shaft" d="M{frame.xy(tail)} Q{frame.xy(bow)} {frame.xy(head)}"/>
  <path
    d={frame.path_through([head.plus(along).plus(across), head, head.plus(along).minus(across)])}
  />
}

pub fn middle_of(move: Move) -> Point {
  move.source().at.toward(move.target().at, 1, 2).toward(bow_of(move), 1, 2)
}
