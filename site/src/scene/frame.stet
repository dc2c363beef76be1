// How the wall's millimeters map onto the SVG, where y runs down, and onto the screen.
import ../rules/point { Point }
import ../rules/wall

const sky = 900
const ground = 450
const side = 100
const width = wall.width + 2 * side
const height = sky + wall.height + ground

pub const view_box = "{-side} {-(wall.height + sky)} {width} {height}"

pub fn xy(place: Point) -> Text { "{place.x},{-place.y}" }
pub fn path_through(places: [Point]) -> Text { "M{places.map(xy).join(" ")}" }
pub fn moved_to(place: Point) -> Text { "translate({xy(place)})" }

// The view box is centered in the element, and is as large as fits.
pub fn millimeters_per_pixel(event: PointerEvent) -> F64 {
  max(F64(width) / max(event.width, 1.0), F64(height) / max(event.height, 1.0))
}

pub fn place_of(event: PointerEvent) -> Point {
  scale = millimeters_per_pixel(event)
  Point {
    x: wall.width / 2 + whole((event.x - event.width / 2.0) * scale),
    y: height / 2 - ground - whole((event.y - event.height / 2.0) * scale),
  }
}

pub fn whole(millimeters: F64) -> Int { millimeters.round().to_int_clamped(-1_000_000, 1_000_000) }
