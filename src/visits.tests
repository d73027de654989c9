import ./samples { heard, limits, track_of }

fn sizes(pairs: [(Int, Int)]) -> List<Int> {
  split(track_of(pairs), limits).map(visit => visit.detections.size)
}

test "a fish that was never heard has no visits" { expect sizes([]).is_empty() }

test "only a silence longer than the gap ends a visit" {
  expect sizes([(1, 0), (1, 100), (1, 200), (1, 301)]) == [3, 1]
}

test "another station ends a visit, however soon the fish is back" {
  expect sizes([(1, 0), (1, 1), (2, 2), (1, 3)]) == [2, 1, 1]
}

test "a station that overlaps doesn't end a visit, but one that only touches does" {
  (range, expected) = each((501, "[2, 1]"), (500, "[1, 1, 1]"))
  track = [heard(1, 0, range: 500), heard(2, 1, range), heard(1, 2, range: 500)]
  expect "{split(track, limits).map(visit => visit.detections.size)}" == expected
}
