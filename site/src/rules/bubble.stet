// The shape of the climber's thought bubble. Two puffs lead from their head to a cloud of words.
import ./labels { Area }
import ./point { Point }
import ./wall

pub data Puff { center: Point, radius: Int }

// These are measured from the head, for a bubble on its right. The cloud grows away from its
// `cloud_start`, which is the middle of its near end.
const small_puff = Puff { center: Point { x: 330, y: 60 }, radius: 35 }
const large_puff = Puff { center: Point { x: 460, y: 120 }, radius: 55 }
const cloud_start = Point { x: 540, y: 290 }
const cloud_height = 420
const letter_width = 108
const padding = 150

// A label keeps this clear of the cloud.
const clearance = 5

// How far from the head a cloud is allowed for, whatever its words. It's enough for 15 letters.
const usual_reach = 2500

// `side` is 1 for the right of the head, and -1 for the left.
pub data Bubble { head: Point, side: Int, letters: Size }

// It's on the side that's away from `keep_clear`, if the wall has room there.
pub fn Bubble.of(words: Str, head: Point, keep_clear: Point) -> Bubble {
  away = Bubble {
    head,
    side: if keep_clear.x > head.x { -1 } else { 1 },
    letters: words.char_count(),
  }

  if 0 <= away.placed(away.far_corner()).x <= wall.width {
    away
  } else {
    Bubble { ..away, side: -away.side }
  }
}

pub fn Bubble.puffs(self) -> (Puff, Puff) {
  (
    Puff { ..small_puff, center: @placed(small_puff.center) },
    Puff { ..large_puff, center: @placed(large_puff.center) },
  )
}

pub fn Bubble.cloud(self) -> Area {
  @area_between(cloud_start.minus(Point { y: cloud_height / 2 }), @far_corner())
}

// The cloud and both puffs.
pub fn Bubble.room(self) -> Area {
  @area_between(
    small_puff.center.minus(Point { x: small_puff.radius, y: small_puff.radius }),
    @far_corner().plus(Point { x: clearance, y: clearance }),
  )
}

// Where the cloud may be, on either side of that head.
pub fn room_on_both_sides(head: Point) -> Area {
  Area { center: head.plus(Point { y: cloud_start.y }), across: usual_reach, up: cloud_height / 2 }
}

// The top of the cloud's far end.
fn Bubble.far_corner(self) -> Point {
  cloud_start.plus(Point { x: letter_width * @letters + 2 * padding, y: cloud_height / 2 })
}

fn Bubble.placed(self, offset: Point) -> Point {
  @head.plus(Point { ..offset, x: @side * offset.x })
}

fn Bubble.area_between(self, near: Point, far: Point) -> Area {
  half = far.minus(near).scaled(1, 2)
  Area { center: @placed(near.plus(half)), across: half.x, up: half.y }
}
