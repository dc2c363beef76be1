import ../testing/changes { awkward_join, joins }
import ../testing/links { altered_a, marks_of_a, removals, route_a, route_with_gap, sketch_at }
import ../testing/routes { set_on, track_of, worked_out }
import ../testing/strokes { doodle, stroke }
import ./daydream
import ./solver

test "a sketch reads back from its link" (
  seed: u16,
  height: Height,
  kept_for: Height?,
  tweaks: List<(u8, u16, Bool)>,
) {
  var drawing = Sketch { marks: doodle(seed), height, kept_for }
  for (id, at, is_removed) in tweaks {
    drawing.tweaks[id] = if is_removed {
      :removed
    } else {
      :moved(wall.nearest(Point { x: at, y: at / 7 }))
    }
  }

  expect open(write(drawing)) == Opened { sketch: drawing }
}

// Links that have been shared have to go on working.
expect open("04q--00100200a0010rs01o-0057pr000")?.sketch
  == Sketch { marks: stroke([(1, 2, 10), (1, 1000, 60)]) }.with_tweak(5, :removed)

// A link names the holds that it moves or removes by their numbers, so a change to the setter gives
// it another meaning. These places are only what the setter gave when this test was written.
test "a link's line keeps sprouting the same holds" {
  marks =
    stroke([(3000, 0, 10), (3600, 2600, 10), (3000, 4000, 60), (4500, 5200, 200), (4500, 6500, 10)])
  holds = set_on(marks).route.holds
  expect holds.size == 43
  expect [5, 15, 25, 42].map(id => (holds[id].at.x, holds[id].at.y))
    == [(2963, 1588), (3106, 1334), (2712, 3263), (4182, 7032)]
}

// One number for all the holds and moves of 182 lines, two at each height.
fn fingerprint(edition: Edition) -> Int {
  var numbers = List<Int>()
  for seed in 0..=90 {
    climber = Figure { height: 120 + seed }
    for marks in [doodle(seed), daydream.line_for(seed)] {
      route =
        setter.set_route(track_of(marks, climber.height) else continue, climber, edition: edition)
      numbers.extend(route.holds.flat_map(hold => [hold.at.x, hold.at.y]))
      numbers.extend(route.moves.flat_map(move => [Int(move.limb), move.target().id]))
    }
  }

  mixed(numbers)
}

fn mixed(numbers: [Int]) -> Int {
  var total = 0
  for number in numbers { total = (31 * total + number) % 1_000_000_007 }
  total
}

// If one of these changes, the setter needs a new edition, and links need a new version.
test "the lines of 182 links keep sprouting the same holds, in either edition" {
  expect fingerprint(:first) == 886_824_302
  expect fingerprint(:second) == 151_622_235
}

test "a link is refused if it's cut short, out of range or too long" {
  for text in [
    "", "04q", "04q--001002-", "04q--00100-", "001---", "04q-001--", "04q--zzz00200a-",
    "04q--001002zzz-", "04q---005zzz000", "04q--+0100200a-",
  ] {
    expect open(text) is none and open("v2-{text}") is none
  }

  expect open("04q--{"00000000a66800000a".repeat(2)}-") is not none
  expect open("04q--{"00000000a66800000a".repeat(3)}-") is none
  expect open("04q--{"00000000a".repeat(400)}-") is none
}

test "a link is written with its version, and is refused with any other" {
  expect write(Sketch { marks: stroke([(1, 2, 10)]) }) == "v2-04q--00100200a-"
  for other in ["v1", "v3", "v4", "v20", "V2", "2", "002", "04q", "", "v2-v2"] {
    expect open("{other}-04q--00100200a-") is none
  }
}

// The marks of a line that goes steadily up to 6.7 m, and is flicked to the top.
const flick_to_the_top = "33405k0193345640193346ek04q"

test "an older link whose holds have changed keeps just its line and heights" {
  opened = open("04q--{flick_to_the_top}-00s7pr000") else panic("it's a good link")
  marks = stroke([(4000, 200, 45), (4000, 6700, 45), (4000, 8300, 170)])
  expect opened == Opened { sketch: Sketch { marks }, has_lost_tweaks: true }
  expect open("04q--{flick_to_the_top}-") == Opened { sketch: Sketch { marks } }
}

// The old setter had room to swing there for someone of 120 cm, but not of 170.
test "whether an older link keeps its tweaks goes by the height that its holds were set for" {
  expect open("04q-03c-{flick_to_the_top}-0057pr000")?.has_lost_tweaks == false
  expect open("03c-04q-{flick_to_the_top}-0057pr000")?.has_lost_tweaks == true
}

test "an older link keeps its tweaks just where its holds are as they were" (
  seed: u16,
  height: Height,
  kept_for: Height?,
  id: u8,
) {
  drawing = Sketch { marks: doodle(seed), height, kept_for }.with_tweak(id % 8, :removed)
  model = Figure { height: kept_for else height }
  way = track_of(drawing.marks, model.height) else return
  opened = open(write(drawing).replace("v2-", "")) else panic("it's a good link")
  if setter.set_route(way, model).holds == setter.set_route(way, model, edition: :first).holds {
    expect opened == Opened { sketch: drawing }
  } else {
    expect opened == Opened { sketch: drawing.untweaked(), has_lost_tweaks: true }
  }
}

test "a link that has lost its last part isn't taken for one with no version" {
  expect open("v2-04q--00100200a") is none
}

test "no text can make the reader panic" (text: Text) { _ = open("04q--{text}-{text}") }

// One number for how 60 routes are climbed after a drag and a removal, half of them by someone
// else.
fn fingerprint_of_changes() -> Int {
  var numbers = List<Int>()
  for seed in 0..60 {
    model = Figure { height: 120 + seed }
    marks = if seed % 3 == 0 { daydream.line_for(seed) } else { doodle(seed) }
    way = track_of(marks, model.height) else continue
    original = setter.set_route(way, model)
    var holds = copy original.holds
    holds[seed % holds.size].at.x += 250
    _ = holds.remove(7 * seed % holds.size)
    climber = Figure { height: model.height + 15 * (seed % 2) }
    for move in solver.solve(original, way, climber, holds)?.moves else [] {
      center = move.to.torso.center
      numbers.extend([Int(move.limb), Int(move.style), move.target().id, center.x, center.y])
    }
  }

  mixed(numbers)
}

test "a link's drags and removals go on giving the same moves" {
  expect fingerprint_of_changes() == 353_019_009
}

test "a route that was drawn on reads back from its link, as it does once it's set afresh" (
  seed: u32,
  height: Height,
) {
  set_time_limit(120s)
  for join in joins(seed) + [awkward_join(seed)].filter_map(it => it) {
    drawing = join.after.drawing
    for each in [join.before.drawing, drawing, drawing.with_height(height, none)] {
      expect open(write(each)) == Opened { sketch: each }
    }
  }
}

// Two moves up a line from (4, 0.2), and then a stroke to (5, 2).
fn short_join() -> Text {
  before = set_on(stroke([(4000, 200, 45), (4000, 7000, 45)]))
  write(before.stump(2).drawn_on(stroke([(5000, 2000, 45)])))
}

test "a joined link is written as it always was" {
  expect short_join().split('-').list().map(it => Text(it)) == [
    "v3", "04q", "", "33405k01933410e01933411m0193uw1jk019", "002",
    "6mk56m78551n6pg41j75c48u6pv4d178z5g6",
    "6y04o606y0000000010020030020010006y04sc06y0050000010040030010010006y04wi06y00a000005004003",
    "",
  ]
}

// The link, with the number at `index` of one of its parts replaced.
fn tampered(text: Str, part: Size, index: Size, number: Size) -> Text {
  var parts = text.split('-').list().map(it => Text(it))
  var numbers = numbers_in(parts[part]) else panic("it has numbers")
  numbers[index % numbers.size] = number
  parts[part] = text_of(numbers)
  parts.join("-")
}

test "a joined link is refused if it's cut short, or if its kept climb breaks a rule" {
  good = short_join()
  for size in 0..good.size { expect open(good[..size]) is none }
  for (part, index, number) in [
    (1, 0, 120),    // The climber is too short to reach the holds.
    (4, 0, 4),      // The join is past the last mark.
    (5, 0, 0),      // A hold is far off the wall.
    (6, 2, 501),    // The body leans too far.
    (6, 4, 6),      // A hand is on a hold that isn't there.
    (6, 8, 4),      // There's no fifth limb.
    (6, 9, 2),      // A step is marked as a swing.
    (6, 23, 9000),  // The body is out of reach of its holds.
  ] {
    expect open(tampered(good, part, index, number)) is none
  }
}

test "whatever number is changed in a joined link, one that opens can be climbed and drawn on" (
  part: u8,
  index: u8,
  number: u16,
) {
  opened = open(tampered(short_join(), 3 + Int(part) % 4, index, Int(number) % 46_656)) else return
  before = worked_out(opened.sketch) else panic("a kept climb has a start")
  drawing =
    before.stump(Int(index) % (before.route.moves.size + 1)).drawn_on(stroke([(2000, 3000, 45)]))
  expect open(write(drawing)) == Opened { sketch: drawing }
}

// A link has the kept moves, and those of its last stroke are set again when it's opened.
test "the strokes of joined links keep sprouting the same holds" {
  var numbers = List<Int>()
  for seed in 0..40 {
    for join in joins(seed) {
      afresh = worked_out(join.after.drawing.with_height(165, none)) else panic("it has marks")
      for route in [join.after.route, afresh.route] {
        numbers.extend(route.holds.flat_map(hold => [hold.at.x, hold.at.y]))
        numbers.extend(route.moves.flat_map(move => [Int(move.limb), move.target().id]))
      }
    }
  }

  expect mixed(numbers) == 959_484_776
}

test "the links that were shared before lines could be drawn on open as they did" {
  var counts = List<(Int, Int)>(), numbers = List<Int>()
  for address in [
    route_a,
    altered_a,
    route_with_gap,
    "/#v2-046-04q-{marks_of_a}-",
    "/#v2-04q--3343uw0193345eg019-",
    "/#v2-04q--33405k0193346ek019-",
  ] {
    drawing = sketch_at(address)
    expect "/#{write(drawing)}" == address
    route = worked_out(drawing)?.route else panic("there's a start")
    counts.push((route.holds.size, route.moves.size))
    numbers.extend(route.holds.flat_map(hold => [hold.id, hold.at.x, hold.at.y]))
    for move in route.moves {
      numbers.extend([Int(move.limb), Int(move.style), move.target().id, move.to.torso.center.y])
    }
  }

  expect counts == [(28, 32), (27, 31), (22, 17), (28, 34), (30, 39), (32, 46)]
  expect mixed(numbers) == 154_940_891
}
