import ./samples { heard, limits, track_of }

test "what other stations heard in between doesn't matter" {
  expect find(track_of([(1, 0), (2, 10), (3, 20), (1, 30), (2, 40)]), limits)
    == [false, false, true, false, false]
}

test "exactly the gap is within it" {
  expect find(track_of([(1, 0), (2, 50), (1, 100), (1, 201)]), limits) == [false, true, false, true]
}

test "a station's other receiver confirms a detection, but another station at its km doesn't" {
  first = heard(1, 0)
  expect find([first, Detection { ..first, receiver: 2 }], limits) == [false, false]
  expect find([first, Detection { ..first, station: 2, receiver: 2 }], limits) == [true, true]
}

// Searching the whole gap around each detection would exceed a test's limit on steps.
test "a crowded gap is searched promptly" {
  track = List.filled_by(300_000, km => heard(km, 0))
  expect find(track, limits) == List.filled(track.size, true)
}
