import ./samples { heard, limits, track_of }

test "a discard doesn't break the visit that it interrupted" {
  history = build(track_of([(0, 0), (50, 10), (0, 20)]), limits)
  expect history.visits == [Visit { detections: track_of([(0, 0), (0, 20)]) }]
  expect history.discards == [Discard { detection: heard(50, 10), conflict: heard(0, 0) }]
}

test "a false detection that's in two downloads doesn't confirm itself" {
  history = build(track_of([(50, 10), (0, 0), (0, 20), (50, 10)]), limits)
  expect history.discards.map(discard => discard.detection) == [heard(50, 10)]
}

test "detections at the same instant are judged the same in either order" {
  forward = track_of([(0, 0), (50, 0), (70, 0)])
  expect build(forward, limits) == build(forward.reversed(), limits)
}
