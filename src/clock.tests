import time

fn clock_of(pairs: [(Time, Time)]) -> Clock {
  Clock(pairs.map(((shown, actual)) => Check { shown, actual }))
}

test "drift is steady between each pair of checks" {
  clock = clock_of([(1000, 1000), (2100, 2000), (3000, 3000)])
  expect clock.correct(1000) == 1000
  expect clock.correct(1550) == 1500
  expect clock.correct(2100) == 2000
  expect clock.correct(2550) == 2500
  expect clock.correct(3000) == 3000
}

test "a time is rounded to the nearest millisecond" {
  clock = clock_of([(0, 0), (30, 10)])
  expect [-2, -1, 1, 2].map(shown => clock.correct(shown) else 99) == [-1, 0, 0, 1]
}

test "outside the checks, a clock keeps its average rate" {
  clock = clock_of([(1000, 1000), (1001, 1500), (2100, 2000)])
  expect clock.correct(3200) == 3000
  expect clock.correct(450) == 500
  expect [999, 1000, 2100, 2101].map(shown => clock.covers(shown)) == [false, true, true, false]
}

test "one check gives a fixed offset" {
  clock = clock_of([(1000, 1300)])
  expect clock.correct(0) == 300
  expect clock.correct(9000) == 9300
  expect not clock.covers(9000)
}

test "checks may be unsorted or repeated" {
  expect clock_of([(20, 10), (0, 0), (20, 10)]).checks == clock_of([(0, 0), (20, 10)]).checks
}

test "a clock can't stand still, jump or run backward" {
  second = each((100, 200), (200, 100), (200, 50))
  expect clock_of([(100, 100), second]) fails Contradiction { .. }
}

test "the widest checks don't overflow, and a wild estimate is refused" {
  (low, high) = (time.min_millis, time.max_millis)
  expect clock_of([(low, low), (high, high)]).correct(high - 1) == high - 1
  expect clock_of([(0, low), (1, high)]).correct(each(low, 2, high)) is none
}
