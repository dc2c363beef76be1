// Lines and names that the page dreams up by itself.
import random
import ./line { Mark, Speed }
import ./point { Point }
import ./wall

const step = 120.0
const top = wall.height - 700

// One part of a line. `slant` is the most that it leans away from straight up, in radians.
table Passage | speed: Speed | steps: Int | slant: F64 {
  cruise      | 60           | 14         | 1.0
  tiptoe      | 12           | 11         | 0.8
  leap        | 190          | 17         | 1.35
}

const rhythms: List<List<Passage>> = [
  [:cruise, :leap, :tiptoe, :cruise, :leap, :cruise],
  [:tiptoe, :cruise, :leap, :cruise, :tiptoe, :cruise],
  [:cruise, :tiptoe, :leap, :cruise, :cruise, :leap, :tiptoe],
]

// A line from the ground to the top, which has both delicate moves and a swing in it.
pub fn line_for(seed: Int) -> List<Mark> {
  var rng = random.new(seed)
  rhythm = rhythms[rng.below(rhythms.size)]
  var at = Point { x: rng.between(1500, 6500), y: 300 }, heading = 0.0, turn = 0
  var marks: List<Mark> = [Mark { at, speed: 0 }]

  while at.y < top {
    passage = rhythm[turn % rhythm.size]
    aim = heading_for(passage, at, edit rng)
    for _ in 0..passage.steps {
      heading += (aim - heading) * if passage == :leap { 0.5 } else { 0.2 }
      at = at.plus(Point {
        x: (step * heading.sin()).to_int_clamped(),
        y: (step * heading.cos()).to_int_clamped(),
      })

      marks.push(Mark { at: wall.nearest(at), speed: passage.speed })
      if at.y >= top { break }
    }

    turn += 1
  }

  marks
}

// The further the line is to one side, the likelier it is to head for the other.
fn heading_for(passage: Passage, at: Point, edit rng: random.Rng) -> F64 {
  side = if at.x < rng.between(3000, wall.width - 3000) { 1.0 } else { -1.0 }
  side * passage.slant * (0.7 + 0.3 * rng.float())
}

const moods: List<Text> = [
  "Idle", "Sunday", "Borrowed", "Quiet", "Crooked", "Second", "Patient", "Paper", "Reckless",
  "Velvet", "Last", "Barefoot", "Unlikely",
]

const things: List<Text> = [
  "Staircase", "Swallow", "Detour", "Lizard", "Errand", "Lullaby", "Signature", "Kite", "Postcard",
  "Promise", "Moonrise", "Waltz", "Rumor", "Ivy", "Semicolon", "Siesta", "Heron",
]

// Every route needs a name. The same line always gets the same one.
pub fn name_for(marks: [Mark]) -> Text {
  number = marks.sum(mark => mark.at.x + 3 * mark.at.y)
  "{moods[number.floor_mod(moods.size)]} {things[number.floor_mod(things.size)]}"
}
