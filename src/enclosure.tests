import ./samples { heard }

// Each pair is the seconds at which a visit arrived and departed.
fn enclosed(stays: [(Int, Int)]) -> List<Bool> {
  find(stays.map(((arrived, departed)) => Visit {
    detections: [heard(0, arrived), heard(0, departed)],
  }))
}

test "a visit that arrives or departs at the same instant as another isn't enclosed by it" {
  expect enclosed([(0, 9), (0, 5), (1, 9), (1, 8)]) == [false, false, false, true]
}

test "it takes one visit to enclose another, and not two between them" {
  expect enclosed([(0, 5), (3, 7), (4, 9)]) == [false, false, false]
}

// Going through all the visits for each one would exceed a test's limit on steps.
test "many visits are marked promptly" {
  count = 300_000
  expect enclosed(List.filled_by(count, i => (i, i + 5))) == List.filled(count, false)
}
