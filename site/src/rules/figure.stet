// The climber's body: its proportions, where its limbs are joined on, and how far they reach.
import ./point { Point }

pub const shortest = 120
pub const tallest = 210

// In centimeters.
pub type Height = Int where shortest <= it <= tallest

// The climber is seen from behind, so their right is ours. `side` is the sign of x on that side.
pub table Limb | label: Str   | is_hand: Bool | side: Int {
  left_hand    | "Left hand"  | true          | -1
  right_hand   | "Right hand" | true          | 1
  left_foot    | "Left foot"  | false         | -1
  right_foot   | "Right foot" | false         | 1
}

// One value for each limb.
pub data Limbs<T> { left_hand: T, right_hand: T, left_foot: T, right_foot: T }

pub fn each_limb<T>(value_for: fn(Limb) -> T) -> Limbs<T> {
  Limbs {
    left_hand: value_for(:left_hand),
    right_hand: value_for(:right_hand),
    left_foot: value_for(:left_foot),
    right_foot: value_for(:right_foot),
  }
}

pub fn Limbs.get<T: Copy>(self, limb: Limb) -> T {
  match limb {
    :left_hand => @left_hand
    :right_hand => @right_hand
    :left_foot => @left_foot
    :right_foot => @right_foot
  }
}

pub fn Limbs.replacing<T: Copy>(self, limb: Limb, value: T) -> Limbs<T> {
  each_limb(other => if other == limb { value } else { @get(other) })
}

// `lean` is the sine of the spine's tilt to the right, in thousandths.
pub data Torso { center: Point, lean: Int = 0 }

// The point that's `right` across the body from its center, and `up` along the spine.
pub fn Torso.point_at(self, right: Int, up: Int) -> Point {
  claim if @lean == 0 { result == Point { x: @center.x + right, y: @center.y + up } }

  // Leaning never takes a point further from the center.
  spec x = result.x - @center.x
  spec y = result.y - @center.y
  claim x * x + y * y <= right * right + up * up

  cosine = (1_000_000 - @lean * @lean).isqrt()
  turned = Point { x: right * cosine + up * @lean, y: up * cosine - right * @lean }
  offset = turned.scaled(1, 1000)
  proof rounds_inward(turned.x, offset.x)
  proof rounds_inward(turned.y, offset.y)
  @center.plus(offset)
}

proof fn rounds_inward(exact: Int, thousands: Int) {
  require thousands == exact / 1000
  claim 1_000_000 * thousands * thousands <= exact * exact
}

pub fn Torso.toward(self, other: Torso, part: Int, whole: Int) -> Torso {
  claim if part == 0 { result == self }
  claim if part == whole { result == other }

  Torso {
    center: @center.toward(other.center, part, whole),
    lean: @lean + (other.lean - @lean) * part / whole,
  }
}

pub data Figure { height: Height }

// That many thousandths of the figure's height, in millimeters.
pub fn Figure.share(self, thousandths: Int) -> Int { @height * thousandths / 100 }

// From the shoulder to the grip, or from the hip to the toes.
pub fn Figure.length(self, limb: Limb) -> Int {
  claim result == 10 * @height * (if limb is :left_hand | :right_hand { 38 } else { 49 }) / 100

  @share(if limb.is_hand { 380 } else { 490 })
}

// The shoulder or the hip.
pub fn Figure.joint(self, torso: Torso, limb: Limb) -> Point {
  // Reach is measured from here, so a joint that left the body would hide a stretched limb.
  claim result.is_within(18 * @height / 10, torso.center)

  if limb.is_hand {
    torso.point_at(limb.side * @share(95), @share(140))
  } else {
    torso.point_at(limb.side * @share(50), -@share(150))
  }
}

pub fn Figure.reaches(self, torso: Torso, limb: Limb, place: Point) -> Bool {
  place.is_within(@length(limb), @joint(torso, limb))
}

// The body at one instant. No pose can have a limb that's stretched beyond its length.
pub type Pose {
  pub readonly figure: Figure,
  pub readonly torso: Torso,
  pub readonly tips: Limbs<Point>,
}
  claim every limb: Limb { @figure.reaches(@torso, limb, @tips.get(limb)) }

// Each hand and foot goes where it's wanted, or else stretches toward there and stops short.
pub fn Figure.pose(self, torso: Torso, wanted: Limbs<Point>) -> Pose {
  claim result.figure == self and result.torso == torso
  claim every limb: Limb {
    if @reaches(torso, limb, wanted.get(limb)) { result.tips.get(limb) == wanted.get(limb) }
  }

  tips = each_limb(limb => wanted.get(limb).pulled_within(@length(limb), @joint(torso, limb)))
  Pose { figure: self, torso, tips }
}
