// Finding room on the wall for the words that mark a swing and the finish.
import ./point { Point }
import ./wall

// A rectangle, which reaches `across` to either side of its center, and `up` above and below it.
pub data Area { center: Point, across: Int, up: Int }

fn Area.overlaps(self, other: Area) -> Bool {
  gap = @center.minus(other.center)
  gap.x.abs() < @across + other.across and gap.y.abs() < @up + other.up
}

fn Area.is_on_wall(self) -> Bool {
  @across <= @center.x <= wall.width - @across and @up <= @center.y <= wall.height - @up
}

fn label_at(center: Point) -> Area { Area { center, across: 290, up: 115 } }

// This takes in the largest hold, with its shadow and the ring that shows it's picked.
pub fn hold_at(center: Point) -> Area { Area { center, across: 190, up: 190 } }

const ways: List<Point> = [
  (0, 5), (0, -5), (5, 0), (-5, 0), (3, 4), (-3, 4), (3, -4), (-3, -4), (4, 3), (-4, 3), (4, -3),
  (-4, -3),
].map(((x, y)) => Point { x, y })

// A label for each wish, clear of what's `taken` and of the others. If the wall is so full that no
// room is found, the label stays where it was wished.
pub fn place(wishes: [Point], take taken: List<Area>) -> List<Area> {
  var labels = List<Area>()
  for wish in wishes {
    label = clear_near(wish, taken) else label_at(wish)
    labels.push(label)
    taken.push(label)
  }

  labels
}

fn clear_near(wish: Point, taken: [Area]) -> Area? {
  claim if result is some(label) {
    label.is_on_wall() and every area in taken { not area.overlaps(label) }
  }

  for distance in 0..wall.height by 50 {
    for way in ways {
      label = label_at(wish.plus(way.with_length(distance)))
      if label.is_on_wall() and not taken.any(area => area.overlaps(label)) { return label }
    }
  }

  none
}
