import ../testing/routes { track_of }
import ../testing/strokes { brisk, flick, slow, stroke }
import ./joining { Joining }

fn tall_track(corners: [(Int, Int, Int)]) -> Track {
  track_of(stroke(corners), 200) else panic("the line is too short")
}

test "a line that starts in mid-air is approached from the ground" {
  track = tall_track([(3000, 5000, slow), (4000, 6000, slow)])
  expect track.place(0) == Point { x: 3000, y: 1240 } and track.style(0) == :steady
  expect track.place(track.top()) == Point { x: 4000, y: 6000 }
  expect track.style(track.top()) == :delicate
}

test "the torso keeps clear of the edges" {
  track = tall_track([(0, 0, flick), (8000, 8400, flick)])
  expect track.place(0) == Point { x: 960, y: 1240 }
  expect track.place(track.top()) == Point { x: 7040, y: 7440 }
}

test "where a line crosses itself, the nearest station is on the same pass" {
  track = tall_track([(4000, 1240, brisk), (4000, 4240, brisk), (4000, 1240, brisk)])
  crossing = Point { x: 4000, y: 2740 }
  expect track.station_near(crossing, 45) == 50 and track.station_near(crossing, 145) > 140
}

expect track_of(stroke([(10, 10, slow), (10, 609, slow)])) is none

const tall = Figure { height: 200 }

test "a joined line isn't turned round, though it ends well below its start" {
  marks = stroke([(4000, 5000, brisk), (4000, 7000, brisk), (6000, 2000, brisk)])
  track = Joining.joined.track(marks, tall) else panic("it has marks")
  expect track.place(0) == Point { x: 4000, y: 1240 }
  expect track.place(track.top()) == Point { x: 6000, y: 2000 }
}

test "a stroke leaves the body at its own speed, and is then kept from the edges" {
  body = Point { x: 700, y: 4000 }
  kept =
    Track.up_to(stroke([(700, 0, slow), (700, 4000, slow)]), body, tall) else panic("it has marks")
  track = kept.followed_by(stroke([(700, 4000, slow), (0, 2000, flick)]), tall)
  expect kept.place(kept.top()) == body and track.place(kept.top()) == body
  expect track.style(kept.top() - 1) == :delicate and track.style(kept.top() + 1) == :swing
  expect track.place(track.top()) == Point { x: 960, y: 2000 }
  expect (track.along(track.top()) - 6119).abs() <= 60
}

test "a place along the line is at a different station for each climber" {
  marks = stroke([(4000, 3000, brisk), (4000, 8400, brisk)])
  (some(long), some(short)) =
    (track_of(marks, 200), track_of(marks, 120)) else panic("the line is too short")
  for station in 0..=long.top() {
    expect short.place(short.station_at(long.along(station))).is_within(60, long.place(station))
  }

  // The body gets to its top long before the line does.
  expect long.along(0) == -1770 and long.along(long.top()) == 4440
}
