// A sketch as text for an address. It has five parts with dashes between them: the version, the
// height, the height that the holds are kept for, the marks and the tweaks. Every number is three
// digits in base 36. A link with no version was made on the setter's first edition.
//
// A joined line has its own version, and three more parts before the tweaks: the index of the join,
// and the kept holds and moves. They're empty if the line has been set afresh.
import ./climb { Hold }
import ./figure { Figure, Height }
import ./joining { Joining }
import ./kept_numbers
import ./line { Mark, Speed }
import ./pen
import ./point { Point }
import ./setter { Edition }
import ./sketch { Sketch }
import ./wall

// This comes first, so that a link which is cut short can't pass for one that has no version.
const version = "v2-"
const joined_version = "v3-"

const digits = 3

// In place of a tweak's x, this says that the hold was removed.
const removed_x = 9999

// The pen makes no more marks than this before its chalk runs out.
const most_marks = line.longest_line / pen.least_gap + 1

pub fn write(drawing: Sketch) -> Text {
  marks = drawing.marks.flat_map(mark => [mark.at.x, mark.at.y, mark.speed])
  var tweaks = List<Int>()
  for id, tweak in drawing.tweaks {
    tweaks.extend(match tweak {
      :moved(to) => [id, to.x, to.y]
      :removed => [id, removed_x, 0]
    })
  }

  kept_for: List<Int> = if drawing.kept_for is some(height) { [height] } else { [] }
  joining: List<List<Int>> = match drawing.joining {
    :single => []
    :joined => [[], [], []]
    :drawn_on(kept, join) => [[join], kept_numbers.holds_of(kept), kept_numbers.moves_of(kept)]
  }

  parts: List<List<Int>> = [[drawing.height], kept_for, marks] + joining + [tweaks]
  "{if joining.is_empty() { version } else { joined_version }}{parts.map(it => text_of(it)).join("-")}"
}

pub data Opened { sketch: Sketch, has_lost_tweaks: Bool = false }

// What the link puts on the wall. It's none if the link is broken, or its version isn't known.
pub fn open(text: Str) -> Opened? {
  if text.strip_prefix(version) is some(parts) { return Opened { sketch: try read_sketch(parts) } }
  if text.strip_prefix(joined_version) is some(parts) {
    return Opened { sketch: try read_joined(parts) }
  }

  brought_up_to_date(try read_sketch(text))
}

fn brought_up_to_date(older: Sketch) -> Opened {
  // A tweak never lands on any hold but the one that it was made on.
  claim every id, _ in result.sketch.tweaks {
    holds_set(result.sketch, :second).get(id) == holds_set(older, :first).get(id)
  }

  // The tweaks are all that can be lost, only where the holds differ, and never without a word.
  claim result.sketch == if result.has_lost_tweaks { older.untweaked() } else { older }
  claim result.has_lost_tweaks
    == (older.tweaks.size > 0 and holds_set(older, :first) != holds_set(older, :second))

  if older.tweaks.is_empty() or holds_set(older, :first) == holds_set(older, :second) {
    Opened { sketch: older }
  } else {
    Opened { sketch: older.untweaked(), has_lost_tweaks: true }
  }
}

fn holds_set(drawing: Sketch, edition: Edition) -> List<Hold> {
  model = Figure { height: drawing.set_for() }
  way = Joining.single.track(drawing.marks, model) else return []
  setter.set_route(way, model, edition: edition).holds
}

// Anyone can write an address, so this refuses numbers that are out of range, and a line that's
// longer or has more marks than the pen could make.
fn read_sketch(parts: Str) -> Sketch? {
  [heights, kept_for, marks, tweaks] = parts.split('-').list() else return none
  drawing = try sketch_in(heights, kept_for, marks, tweaks)
  if drawing.marks.size <= most_marks { drawing } else { none }
}

// Each join adds marks that take no chalk, so only the line's length is limited.
fn read_joined(parts: Str) -> Sketch? {
  [heights, kept_for, marks, joins, holds, moves, tweaks] = parts.split('-').list() else return none
  drawing = try sketch_in(heights, kept_for, marks, tweaks)
  joining: Joining = match try numbers_in(joins) {
    [] if holds.is_empty() and moves.is_empty() => :joined
    [join] if join < drawing.marks.size => {
      model = Figure { height: drawing.set_for() }
      kept = try kept_numbers.read(model, try numbers_in(holds), try numbers_in(moves))
      :drawn_on(kept, try Size.of(join))
    }
    else => return none
  }

  Sketch { ..drawing, joining }
}

fn sketch_in(heights: Str, kept_for: Str, marks: Str, tweaks: Str) -> Sketch? {
  [height] = try numbers_in(heights) else return none
  var drawing = Sketch { marks: try marks_in(try numbers_in(marks)), height: try Height.of(height) }
  match try numbers_in(kept_for) {
    [] => {}
    [kept] => drawing.kept_for = try Height.of(kept)
    else => return none
  }

  for triple in (try numbers_in(tweaks)).chunks(3) {
    [id, x, y] = triple else return none
    drawing.tweaks[try Size.of(id)] = if x == removed_x {
      :removed
    } else {
      :moved(try place_in(x, y))
    }
  }

  drawing
}

fn marks_in(numbers: [Int]) -> List<Mark>? {
  var marks = List<Mark>()
  for triple in numbers.chunks(3) {
    [x, y, speed] = triple else return none
    marks.push(Mark { at: try place_in(x, y), speed: try Speed.of(speed) })
  }

  if line.length_of(marks) <= line.longest_line { marks } else { none }
}

fn place_in(x: Int, y: Int) -> Point? {
  place = Point { x, y }
  if wall.has(place) { place } else { none }
}

fn text_of(numbers: [Int]) -> Text {
  numbers.map(number => number.to_radix(36, width: digits)).join("")
}

fn numbers_in(text: Str) -> List<Int>? {
  if text.size % digits != 0 { return none }
  var numbers = List<Int>()
  for chunk in text.bytes.chunks(digits) { numbers.push(try (try chunk.utf8()).parse_digits(36)) }
  numbers
}
