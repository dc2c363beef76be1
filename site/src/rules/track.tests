import ./strokes { brisk, flick, slow, stroke }

fn track_of(corners: [(Int, Int, Int)]) -> Track {
  Track.of(stroke(corners), Figure { height: 200 }) else panic("the line is too short")
}

test "a line that starts in mid-air is approached from the ground" {
  track = track_of([(3000, 5000, slow), (4000, 6000, slow)])
  expect track.place(0) == Point { x: 3000, y: 1240 } and track.style(0) == :steady
  expect track.place(track.top()) == Point { x: 4000, y: 6000 }
  expect track.style(track.top()) == :delicate
}

test "the torso keeps clear of the edges" {
  track = track_of([(0, 0, flick), (8000, 8400, flick)])
  expect track.place(0) == Point { x: 960, y: 1240 }
  expect track.place(track.top()) == Point { x: 7040, y: 7440 }
}

test "where a line crosses itself, the nearest station is on the same pass" {
  track = track_of([(4000, 1240, brisk), (4000, 4240, brisk), (4000, 1240, brisk)])
  crossing = Point { x: 4000, y: 2740 }
  expect track.station_near(crossing, 45) == 50 and track.station_near(crossing, 145) > 140
}

expect Track.of(stroke([(10, 10, slow), (10, 609, slow)]), Figure { height: 170 }) is none
