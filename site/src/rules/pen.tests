import ../testing/strokes { at, stroke }

test "the pen measures how fast each part was drawn" {
  var pen = Pen(at(1000, 0), 5000)
  pen.move_to(at(1000, 50), 5050)  // This is too near to be marked.
  pen.move_to(at(1000, 100), 5100)
  pen.move_to(at(1000, 120), 5110)  // So is this.
  pen.move_to(at(1300, 500), 5200)
  pen.move_to(at(1300, 900), 5200)
  expect pen.marks.map(mark => Int(mark.speed)) == [0, 10, 50, 250]
  expect line.length_of(pen.marks) == 1000
}

test "the pen stays on the wall" {
  var pen = Pen(at(-50, -900), 0)
  pen.move_to(at(99_000, 99_000), 1000)
  expect pen.marks.map(mark => mark.at) == [at(0, 0), at(8000, 8400)]
}

test "once the chalk has run out, even a short stroke leaves no mark" {
  var pen = Pen(at(0, 0), 0)
  for i in 1..=4 { pen.move_to(at(8000 * (i % 2), 0), i * 1000) }
  pen.move_to(at(8000, 100), 9000)
  expect pen.is_out_of_chalk and line.length_of(pen.marks) == 24_000
}

test "a stroke from a handle goes right to where the pen is" {
  var pen = Pen(at(1000, 1000), 0)
  pen.move_to(at(1000, 1450), 99)
  pen.move_to(at(1000, 1525), 116)
  expect pen.marks_after(at(1000, 1000)) == stroke([(1000, 1450, 45), (1000, 1525, 45)])
}

test "a stroke that's begun behind a handle doesn't make the line go back first" {
  var pen = Pen(at(1000, 750), 0)
  for i in 1..=14 { pen.move_to(at(1000, 750 + 50 * i), 50 * i) }
  expect pen.marks_after(at(1000, 1000)) == stroke([(1000, 1350, 10), (1000, 1450, 10)])
}

test "a rest on the handle doesn't slow a flick, but a slow start stays slow" {
  for (moves, speed) in [(1, 175), (20, 5)] {
    var pen = Pen(at(0, 0), 0)
    for i in 1..=moves { pen.move_to(at(280 * i / moves, 0), 500 * i / moves) }
    pen.move_to(at(560, 0), 516)
    expect pen.marks_after(at(0, 0))[0].speed == speed
  }
}

test "a rest is a tenth of a second or more, within a centimeter" {
  for (wander, time, speed) in [(0, 99, 32), (0, 100, 200), (10, 100, 200), (11, 100, 32)] {
    var pen = Pen(at(0, 0), 0)
    pen.move_to(at(wander, 0), 50)
    pen.move_to(at(320, 0), time)
    expect pen.marks[1].speed == speed
  }
}

test "a line that creeps along is slow, though it's all rests" {
  var pen = Pen(at(0, 0), 0)
  for i in 1..=700 { pen.move_to(at(i, 0), 16 * i) }
  expect pen.marks.size == 8 and pen.marks.all(mark => mark.speed < 10)
}

// One report of a moving pointer. It may rest first, for that much over a tenth of a second, and
// tremble as it does.
data Twitch { x: i8, y: i8, scale: u8, rest: u16?, trembles: Bool }

fn drawn(twitches: [Twitch], interval: Int, has_rests: Bool) -> List<Mark> {
  var place = at(4000, 4000), time = 0
  var pen = Pen(place, time)
  for twitch in twitches {
    next = wall.nearest(place.plus(at(twitch.x, twitch.y).scaled(1 + Int(twitch.scale) % 12, 1)))
    if next.is_within(10, place) { continue }
    if has_rests and twitch.rest is some(extra) {
      for i in 0..if twitch.trembles { 7 } else { 0 } {
        pen.move_to(place.plus(at(7, 7 - 2 * i)), time + 16 * i)
      }

      time += 100 + Int(extra)
    }

    (place, time) = (next, time + interval)
    pen.move_to(place, time)
  }

  pen.marks
}

test "wherever a stroke rests, and for however long, its line is the same" (
  twitches: List<Twitch>,
) {
  expect drawn(twitches, 16, true) == drawn(twitches, 16, false)
}

test "a rest doesn't change a line on a screen that reports more often than every 16 ms" (
  twitches: List<Twitch>,
  often: u8,
) {
  // The pen can tell how often that is once the pointer is on its way.
  onward = Twitch { x: 30, y: 0, scale: 0, rest: none, trembles: false }
  runs =
    twitches.flat_map(it => [Twitch { ..it, y: 30 }, onward, Twitch { ..onward, x: -30 }].list())
  interval = 1 + Int(often) % 16
  expect drawn(runs, interval, true) == drawn(runs, interval, false)
}
