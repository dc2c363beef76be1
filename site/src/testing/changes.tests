// Routes that have been changed and drawn on at random. A seed always gives the same ones.
import random
import ../rules/daydream
import ../rules/figure { Height, Limb }
import ../rules/line { Mark }
import ../rules/point { Point }
import ../rules/sketch { Sketch }
import ../rules/wall
import ./routes { Worked, worked_out }
import ./strokes { doodle, stroke, tangle }

fn any_height(edit rng: random.Rng) -> Height { 120 + rng.below(91) }

// Drags and removes some holds, and may put another climber on them.
pub fn meddled(before: Worked, edit rng: random.Rng) -> Worked {
  var drawing = copy before.drawing
  for _ in 0..rng.below(12) {
    hold = before.as_set.holds[rng.below(before.as_set.holds.size)]
    shift = Point { x: rng.between(-500, 500), y: rng.between(-500, 500) }
    drawing.tweaks[hold.id] = if rng.chance(0.4) {
      :removed
    } else {
      :moved(wall.nearest(hold.at.plus(shift)))
    }
  }

  if rng.chance(0.4) {
    drawing = drawing.with_height(any_height(edit rng), drawing.set_for())
  }

  worked_out(drawing) else before
}

// A few straight parts, each in any direction and at any speed.
fn any_stroke(from: Point, edit rng: random.Rng) -> List<Mark> {
  var marks = List<Mark>(), at = from
  for _ in 0..=rng.below(3) {
    at = wall.nearest(at.plus(Point { x: rng.between(-2000, 2000), y: rng.between(-2000, 2000) }))
    marks.push(Mark { at, speed: [rng.below(28), rng.below(120), rng.below(251)][rng.below(3)] })
  }

  marks
}

// A route, as it's climbed before and after it's drawn on from move `done`.
pub data Join { before: Worked, done: Size, after: Worked }

// Up to three joins in a row, with meddling before each.
pub fn joins(seed: Int) -> List<Join> {
  var rng = random.new(seed), found = List<Join>()
  marks = match seed % 8 {
    0 => tangle(seed)[..12]
    1 | 2 => daydream.line_for(seed)
    else => doodle(seed)
  }

  var latest = worked_out(Sketch { marks, height: any_height(edit rng) }) else return []
  for _ in 0..3 {
    before = meddled(latest, edit rng)
    done = if rng.chance(0.3) {
      before.route.moves.size
    } else {
      rng.below(before.route.moves.size + 1)
    }

    latest = before.drawn_on(done, any_stroke(before.route.stances()[done].torso.center, edit rng))
    found.push(Join { before, done, after: latest })
  }

  found
}

// The very holds that the climber is on are dragged, on a line that may hug any edge.
pub fn awkward_join(seed: Int) -> Join? {
  var rng = random.new(seed)
  (x, speed) = ([0, 4000, 8000][rng.below(3)], rng.below(120))
  marks = stroke([(x, 0, speed), (x, 8400, speed), (4000, 8400, speed)])
  var drawing = Sketch { marks, height: any_height(edit rng) }
  as_set = (try worked_out(drawing)).as_set
  stance = as_set.stances()[rng.below(as_set.moves.size + 1)]
  for limb in Limb.all {
    hold = stance.grips.get(limb)
    shift = Point { x: rng.between(-450, 450), y: rng.between(-450, 450) }
    drawing.tweaks[hold.id] = :moved(wall.nearest(hold.at.plus(shift)))
  }

  if rng.chance(0.5) {
    drawing = drawing.with_height(any_height(edit rng), drawing.height)
  }

  before = try worked_out(drawing)
  done = before.route.moves.count(move => move.to.station <= stance.station)
  onward = any_stroke(before.route.stances()[done].torso.center, edit rng)
  Join { before, done, after: before.drawn_on(done, onward) }
}
