import ./samples { heard, limits, track_of }

test "a discard doesn't break the visit that it interrupted" {
  history = build(track_of([(0, 0), (50, 10), (0, 20)]), limits)
  expect history.visits.map(visit => visit.detections) == [track_of([(0, 0), (0, 20)])]
  expect history.discards == [Discard { detection: heard(50, 10), conflict: heard(0, 0) }]
}

test "a false detection that's in two downloads doesn't confirm itself" {
  history = build(track_of([(50, 10), (0, 0), (0, 20), (50, 10)]), limits)
  expect history.discards.map(discard => discard.detection) == [heard(50, 10)]
}

test "detections at the same instant are judged the same in either order" {
  forward = track_of([(0, 0), (50, 0), (70, 0)])
  (a, b) = (build(forward, limits), build(forward.reversed(), limits))
  expect a.visits.map(it => (it.detections, it.origin, it.notes))
    == b.visits.map(it => (it.detections, it.origin, it.notes))
  expect a.discards == b.discards
}

// A detection at one of these places, some seconds after the last.
table Place | km: Int {
  bay       | 0
  weir      | 1
  lake      | 300
  source    | 900
}

type Pause = Int where 1 <= it <= 4
data Beat { place: Place, pause: Pause }
type Opening = List<Beat> where it.size <= 3
type Rhythm = List<Beat> where 2 <= it.size <= 6

// Work that grows with the square of the track would exceed a test's limit on steps.
test "a long track is judged promptly, whatever its rhythm" (
  opening: Opening,
  rhythm: Rhythm,
  are_all_isolated: Bool,
  has_ranges: Bool,
) {
  var track = List<Detection>(), second = 0
  for beat in opening + List.filled_by(100_000, at => rhythm[at % rhythm.size]) {
    second += beat.pause
    track.push(heard(beat.place.km, second, range: if has_ranges { 600 } else { 0 }))
  }

  history = build(track, if are_all_isolated { Limits { ..limits, visit_gap: 0 } } else { limits })
  kept = history.visits.sum(visit => visit.detections.size)
  expect kept + history.discards.size == track.size

  // The fish could have stayed at any one place.
  if are_all_isolated {
    for place in Place.all {
      expect kept >= track.count(it => it.place == place.km * 1000)
    }
  }
}
