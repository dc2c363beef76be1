import ../testing/routes { set_on }
import ../testing/strokes { at, steady }

// The pen goes 65 cm up from there, and the last 7 cm are too short to make a mark.
fn pen_from(start: Point) -> Pen {
  var pen = Pen(start, 0)
  pen.move_to(start.plus(at(0, 580)), 90)
  pen.move_to(start.plus(at(0, 650)), 100)
  pen
}

test "a new line is measured to its last mark, and a stroke from a handle to the pen's tip" {
  before = set_on(strokes.stroke([(4000, 200, steady), (4000, 4000, steady)]))
  onward = Onward { handle: at(4000, 4000), stump: before.stump(before.route.moves.size) }
  pen = pen_from(onward.handle)
  (fresh, joined) = (Stroke { pen }, Stroke { pen, onward })
  expect fresh.refusal() == :too_short and joined.refusal() is none
  expect fresh.drawn_over(before.drawing).marks.last()?.at == at(4000, 4580)
  expect joined.drawn_over(before.drawing).marks.last()?.at == at(4000, 4650)
  expect fresh.moves_kept() == 0 and joined.moves_kept() == before.route.moves.size
}
