import ./samples { heard, limits, track_of }

test "merging sorts by time, then by place, and drops repeats" {
  expect merge(track_of([(2, 9), (1, 9), (3, 4), (2, 9)])) == track_of([(3, 4), (1, 9), (2, 9)])
}

test "the true time decides the order, and not the receiver's" {
  first = Detection { ..heard(2, 10), shown: 99_000 }
  expect merge([heard(1, 20), first]) == [first, heard(1, 20)]
}

test "exactly the top speed is possible, in either direction" {
  (from, to) = each((0, 2), (2, 0))
  expect limits.can_swim(heard(from, 0), heard(to, 2000))
  expect not limits.can_swim(heard(from, 0), Detection { ..heard(to, 0), time: 1_999_999 })
}

test "a fish can't be in two places at once" {
  expect limits.can_swim(heard(1, 5), heard(1, 5))
  expect not limits.can_swim(heard(1, 5), heard(2, 5))
}

test "the distance leaves out both ranges, and is never below 0" {
  expect distance(heard(0, 0, range: 100), heard(10, 0, range: 300)) == 9600
  expect distance(heard(10, 0, range: 300), heard(0, 0, range: 100)) == 9600
  expect distance(heard(0, 0, range: 600), heard(1, 0, range: 600)) == 0
}
