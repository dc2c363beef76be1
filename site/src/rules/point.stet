// A place on the wall, or the way from one place to another, in whole millimeters. x runs to the
// right, and y runs up from the ground. Whole numbers keep the rules exact, so they can be proved.
pub data Point { x: Int = 0, y: Int = 0 }

pub fn Point.plus(self, other: Point) -> Point { Point { x: @x + other.x, y: @y + other.y } }
pub fn Point.minus(self, other: Point) -> Point { Point { x: @x - other.x, y: @y - other.y } }
pub fn Point.dot(self, other: Point) -> Int { @x * other.x + @y * other.y }

pub fn Point.scaled(self, numerator: Int, denominator: Int) -> Point {
  Point { x: @x * numerator / denominator, y: @y * numerator / denominator }
}

// This is rounded down, so use `is_within` to test a limit.
pub fn Point.length(self) -> Int { @dot(self).isqrt() }
pub fn Point.distance_to(self, other: Point) -> Int { other.minus(self).length() }

pub fn Point.is_within(self, distance: Int, of: Point) -> Bool {
  claim result == ((@x - of.x) * (@x - of.x) + (@y - of.y) * (@y - of.y) <= distance * distance)

  gap = @minus(of)
  gap.dot(gap) <= distance * distance
}

// The same direction, at about that length. The origin has no direction, and stays as it is.
pub fn Point.with_length(self, length: Int) -> Point { @scaled(length, max(@length(), 1)) }

// The point that's `part` out of `whole` of the way to `other`.
pub fn Point.toward(self, other: Point, part: Int, whole: Int) -> Point {
  claim if part == 0 { result == self }
  claim if part == whole { result == other }

  @plus(other.minus(self).scaled(part, whole))
}

// This point if it's near enough to `center`, and otherwise the nearest one that is.
pub fn Point.pulled_within(self, radius: Int, center: Point) -> Point {
  claim result.is_within(radius, center)
  claim if @is_within(radius, center) { result == self }

  if @is_within(radius, center) { return self }
  pulled = center.toward(self, radius, center.distance_to(self) + 1)

  // Every rounding above is inward. This test only spares the prover a hard sum.
  if pulled.is_within(radius, center) { pulled } else { center }
}
