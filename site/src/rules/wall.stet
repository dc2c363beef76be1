// The size of the wall, in millimeters.
import ./point { Point }

pub const width = 8000
pub const height = 8400

// The nearest place that's on the wall.
pub fn nearest(place: Point) -> Point {
  Point { x: place.x.clamp(0, width), y: place.y.clamp(0, height) }
}

pub fn has(place: Point) -> Bool { nearest(place) == place }
