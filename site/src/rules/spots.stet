// Choosing where a new hold would go.
import ./climb { Hold }
import ./comfort { Ease }
import ./figure { Figure, Limb, Torso }
import ./point { Point }
import ./wall

// Holds that are closer together than this look like one.
const elbow_room = 190

// Small steps aside, to try when the best place is crowded.
const sidesteps: List<Point> = [
  (0, 0), (110, 0), (-110, 0), (0, 110), (0, -110), (160, 160), (-160, 160), (160, -160),
  (-160, -160), (220, 0), (-220, 0),
].map(((x, y)) => Point { x, y })

// A comfortable place near `wish`, clear of the other holds if there's room. If there's a `range`,
// it's that near to where the limb comes `from`. It's none if no such place is found.
pub fn spot_near(
  wish: Point,
  figure: Figure,
  torso: Torso,
  limb: Limb,
  holds: [Hold],
  from: Point,
  range: Int? = none,
  minds_edges: Bool = false,
) -> Point? {
  claim if result is some(spot) and range is some(limit) { spot.is_within(limit, from) }

  (joint, length) = (figure.joint(torso, limb), figure.length(limb))
  rest = pulled_in(comfort.rest_place(figure, torso, limb), range, from)
  aim = pulled_in(wish.plus(scatter(holds.size).scaled(figure.share(38), 100)), range, from)
  neighbors = holds.filter(hold => hold.at.is_within(figure.height * 5, rest))

  // A hand that's low across the body may have to stop short, before its own shoulder is in the
  // way.
  for start in [aim, from] {
    places = places_between(start, rest).filter(
      place => is_in_range(place, range, from)
        and Ease.comfortable.allows_from(joint, length, limb, place)
        and (not minds_edges or wall.has(place))
    )
    if best_of(places, aim, neighbors) is some(spot) { return spot }
  }

  none
}

fn is_in_range(place: Point, range: Int?, from: Point) -> Bool {
  limit = range else return true
  place.is_within(limit, from)
}

fn pulled_in(place: Point, range: Int?, from: Point) -> Point {
  if range is some(limit) { place.pulled_within(limit, from) } else { place }
}

fn places_between(start: Point, rest: Point) -> List<Point> {
  var places = sidesteps.map(step => rest.plus(step))
  for part in 0..4 {
    places.extend(sidesteps.map(step => start.toward(rest, part, 4).plus(step)))
  }

  places
}

fn best_of(places: [Point], aim: Point, neighbors: [Hold]) -> Point? {
  claim if result is some(best) { places.has(best) }

  var best: Point? = none, least = Int.max_value()
  for place in places {
    // Crowding is slow to work out, so it's skipped for a place that's already too far to win.
    miss = place.distance_to(aim)
    if miss >= least { continue }
    cost = miss + 8 * crowding(place, neighbors)
    if cost < least { (best, least) = (place, cost) }
  }

  best
}

fn crowding(place: Point, holds: [Hold]) -> Int {
  holds.sum(hold => if hold.at.is_within(elbow_room, place) {
    elbow_room - hold.at.distance_to(place)
  } else {
    0
  })
}

// Up to 100 either way, so that a straight line doesn't get a ladder. It depends only on the
// hold's number, so the holds stay still while the rest of the line is drawn.
fn scatter(number: Size) -> Point {
  Point { x: (number * number * 37 + number * 91) % 201 - 100, y: (number * 67) % 101 - 50 }
}
