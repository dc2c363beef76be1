// The shapes of the landscape, as SVG paths. They're worked out once, when the page is built.
import random
import ../rules/point { Point }
import ./frame { path_through }

const columns = 11
const rows = 11
const shades = 6

// The corners of the cliff's facets, row by row from the ground. They cover the whole wall.
const corners = rough_grid()

fn rough_grid() -> List<Point> {
  var rng = random.new(11)
  var points = List<Point>()
  for row in 0..=rows {
    flare = 330 + (rows - row) * (rows - row) * 5
    for column in 0..=columns {
      is_edge = column == 0 or column == columns
      x = -flare
        + (8000 + 2 * flare) * column / columns
        + rng.between(-1, 1) * rng.below(if is_edge { 190 } else { 330 })
      y = if row == 0 {
        -100
      } else if row == rows {
        8480 + rng.below(200)
      } else {
        row * 780 + rng.between(-280, 280)
      }

      points.push(Point { x, y })
    }
  }

  points
}

fn corner(column: Int, row: Int) -> Point { corners[row * (columns + 1) + column] }

pub const rim = path_through(List.filled_by(columns + 1, column => corner(column, rows)))

pub const outline = path_through(
  List.filled_by(rows, row => corner(0, row))
    + List.filled_by(columns, column => corner(column, rows))
    + List.filled_by(rows + 1, row => corner(columns, rows - row))
) + "Z"

// One path for each shade. The light comes from the left, and columns of rock catch it alike.
pub const facets = shaded_facets()

fn shaded_facets() -> List<Text> {
  var rng = random.new(5)
  var paths: List<Text> = List.filled(shades, "")
  for column in 0..columns {
    base = if column == 0 { 0 } else if column == columns - 1 { 4 } else { rng.between(1, 3) }
    for row in 0..rows {
      quad = [
        corner(column, row),
        corner(column + 1, row),
        corner(column + 1, row + 1),
        corner(column, row + 1),
      ]
      first = rng.below(2)
      for half in [first, first + 2] {
        paths[base + rng.below(2)].add(
          path_through([quad[half], quad[(half + 1) % 4], quad[(half + 2) % 4]]) + "Z"
        )
      }
    }
  }

  paths
}

// Cracks follow the facets' edges. Each is a column, and the rows that it runs between.
pub const cracks = [(2, 0, 3), (1, 6, 11), (4, 8, 11), (7, 0, 2), (9, 3, 8), (8, 9, 11)]
  .map(
    ((column, low, high)) => path_through(
      List.filled_by(high - low + 1, i => corner(column, low + i))
    )
  )
  .join("")

// A range of hills across the whole horizon, however wide the window is.
pub fn ridge(seed: Int, height: Int, roughness: Int) -> Text {
  var rng = random.new(seed)
  var points: List<Point> = [Point { x: -30_000, y: -100 }]
  for i in 0..80 {
    peak = if i % 2 == 0 { rng.below(roughness) } else { -rng.below(roughness / 2) }
    points.push(Point { x: -30_000 + i * 850 + rng.below(400), y: height + peak })
  }

  path_through(points + [Point { x: 38_000, y: -100 }]) + "Z"
}

pub fn stars() -> Text {
  var rng = random.new(3)
  var path = ""
  for _ in 0..220 {
    path.add("M{rng.between(-12_000, 20_000)},{-rng.between(4500, 11_000)}h1")
  }

  path
}
