import ./samples { heard }

// The visits have these sizes, and each discard names a detection by its number in the whole track.
fn disputed(sizes: [Int], named: [Int]) -> List<Bool> {
  var stays = List<Visit>(), first = 0
  for size in sizes {
    stays.push(Visit { detections: List.filled_by(size, i => heard(0, first + i)) })
    first += size
  }

  find(stays, named.map(at => Discard { detection: heard(50, at), conflict: heard(0, at) }))
}

test "it takes two discards, even against a visit of one detection" {
  expect disputed([1, 1, 1], [1, 2, 2]) == [false, false, true]
}

test "it takes as many discards as the visit has detections, whichever of them they name" {
  expect disputed([3, 3, 3], [0, 2, 3, 4, 5, 7, 7, 7]) == [false, true, true]
}

// Going through all the discards for each visit would exceed a test's limit on steps.
test "many visits with many discards are marked promptly" {
  count = 300_000
  expect disputed(List.filled(count, 1), List.filled_by(2 * count, i => i / 2))
    == List.filled(count, true)
}
