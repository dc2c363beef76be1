// Choosing where a new hold would go.
import ./climb { Hold }
import ./comfort { Ease }
import ./figure { Figure, Limb, Torso }
import ./point { Point }

// Holds that are closer together than this look like one.
const elbow_room = 190

// Small steps aside, to try when the best place is crowded.
const sidesteps: List<Point> = [
  (0, 0), (110, 0), (-110, 0), (0, 110), (0, -110), (160, 160), (-160, 160), (160, -160),
  (-160, -160), (220, 0), (-220, 0),
].map(((x, y)) => Point { x, y })

// A comfortable place near `wish`, clear of the other holds if there's room.
pub fn spot_near(wish: Point, figure: Figure, torso: Torso, limb: Limb, holds: [Hold]) -> Point {
  rest = comfort.rest_place(figure, torso, limb)
  aim = wish.plus(scatter(holds.size).scaled(figure.share(38), 100))
  neighbors = holds.filter(hold => hold.at.is_within(figure.height * 5, rest))

  var places = [rest] + sidesteps.map(step => rest.plus(step))
  for part in 0..4 {
    places.extend(sidesteps.map(step => aim.toward(rest, part, 4).plus(step)))
  }

  places.retain(place => Ease.comfortable.allows(figure, torso, limb, place))
  places.min_by(place => place.distance_to(aim) + 8 * crowding(place, neighbors))
    else panic("a limb's rest place is always comfortable")
}

fn crowding(place: Point, holds: [Hold]) -> Int {
  too_near = holds.filter(hold => hold.at.is_within(elbow_room, place))
  too_near.sum(hold => elbow_room - hold.at.distance_to(place))
}

// Up to 100 either way, so that a straight line doesn't get a ladder. It depends only on the
// hold's number, so the holds stay still while the rest of the line is drawn.
fn scatter(number: Size) -> Point {
  Point { x: (number * number * 37 + number * 91) % 201 - 100, y: (number * 67) % 101 - 50 }
}
