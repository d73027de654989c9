import random
import ./samples { heard, limits, track_of }

// Returns the positions that are kept. Each pair is a kilometer and a second, and 1 km takes 1,000
// s.
fn kept(pairs: [(Int, Int)], visit_gap: Int = limits.visit_gap) -> List<Int> {
  longest(track_of(pairs), Limits { ..limits, visit_gap }).filter(stop => 0 <= stop < pairs.size)
}

test "a possible journey is kept whole, even if the fish turns around" {
  expect kept([]).is_empty()
  expect kept([(5, 0)]) == [0]
  expect kept([(0, 0), (1, 1000), (2, 2000), (1, 3000)]) == [0, 1, 2, 3]
}

test "the isolated detections on either side of a false one survive" {
  expect kept([(0, 0), (50, 500), (1, 1000)]) == [0, 2]
}

test "a false detection may come first or last" {
  expect kept([(50, 0), (0, 10), (1, 1010)]) == [1, 2]
  expect kept([(0, 10), (1, 1010), (50, 1020)]) == [0, 1]
}

test "between two journeys of the same length, the one with less swimming wins" {
  expect kept([(50, 0), (0, 10), (1, 1010), (50, 1020)]) == [0, 3]
}

test "false detections may come together, or repeat between good ones" {
  expect kept([(0, 0), (50, 10), (70, 20), (1, 1000)]) == [0, 3]
  expect kept([(0, 0), (50, 100), (0, 200), (50, 300), (0, 400)]) == [0, 2, 4]
}

test "false detections within the gap confirm each other, even with a good one between them" {
  expect kept([(0, 0), (50, 10), (0, 20), (50, 30), (0, 40)]) == [0, 1, 2, 3, 4]
}

test "two false detections that agree with each other lose to three good ones" {
  expect kept([(50, 0), (50, 200), (0, 400), (1, 1400), (2, 2400)]) == [2, 3, 4]
  expect kept([(0, 0), (50, 200), (50, 400), (1, 1000), (2, 2000)]) == [0, 3, 4]
  expect kept([(0, 0), (1, 1000), (2, 2000), (50, 2200), (50, 2400)]) == [0, 1, 2]
}

test "two false detections that agree with each other can't be told from two good ones" {
  expect kept([(0, 0), (50, 200), (50, 400), (1, 1000)]) == [1, 2]
}

test "a false detection that only clashes on one side loses to the steadier journey" {
  expect kept([(0, 0), (50, 10), (1, 100_000)]) == [0, 2]
  expect kept([(1, 0), (50, 99_990), (0, 100_000)]) == [0, 2]
  expect kept([(0, 0), (10, 30_000), (20, 30_010), (20, 60_000)]) == [0, 1, 3]
}

test "with nothing to choose between two detections, the earlier is kept" {
  expect kept([(0, 0), (50, 10)]) == [0]
}

test "a tie is settled from the last stop backward" {
  expect kept([(0, 0), (50, 200), (50, 400), (0, 600)]) == [1, 2]

  // Both of these end at a station whose range reaches them, so the stop before that decides.
  track = track_of([(0, 0), (50, 200), (50, 400), (0, 600)]) + [heard(25, 800, range: 25_000)]
  expect longest(track, limits) == [start, 1, 2, 4, 5]
}

test "a visit of two detections outweighs any number of isolated ones" {
  expect kept([(0, 0), (0, 200), (0, 400), (50, 500), (50, 510)]) == [3, 4]
}

test "an impossible move between two longer visits stands" {
  expect kept([(0, 0), (0, 10), (20, 15), (50, 20), (50, 30)]) == [0, 1, 3, 4]
}

// Comparing each detection with all those before it would exceed a test's limit on steps.
test "a code that's heard at two distant stations for days is judged promptly" {
  var pairs: List<(Int, Int)> = [(0, 0)]
  for ping in 1..=100_000 { pairs.extend([(0, 3 * ping), (300, 3 * ping + 1)]) }
  expect kept(pairs).size == pairs.size

  // With a gap that's shorter than its pauses, every detection is isolated.
  expect kept(pairs, visit_gap: 2000).map(at => pairs[at].0) == List.filled(100_001, 0)
}

// Weighing every station for each detection would exceed a test's limit on steps.
test "a journey past very many stations is judged promptly" {
  pairs = List.filled_by(100_000, km => (km, 1000 * km))
  expect kept(pairs).size == pairs.size
}

test "a detection can link two that are out of each other's reach" {
  track = [heard(0, 0), heard(0, 200), heard(0, 400), heard(5, 410, range: 5000), heard(10, 420)]
  expect longest(track, limits) == [start, 0, 1, 2, 3, 4, 5]
}

// Compares every pair of detections, which are all isolated, and returns the positions to keep.
fn plain_route(track: [Detection]) -> List<Int> {
  // The best route to each detection, with minus its size and then its effort.
  var routes = List<((Int, Int), List<Int>)>()
  for to, b in track {
    var score = (-1, 0), stops = List<Int>()
    for from, a in track[..to] {
      (meters, ms) = (max((a.place - b.place).abs() - a.range - b.range, 0), b.time - a.time)
      if meters * 1000 > ms { continue }
      (size, effort) = routes[from].0
      other = (size - 1, effort + meters * meters * 1_000_000 / ms)
      if other < score { (score, stops) = (other, routes[from].1) }
    }

    routes.push((score, stops + [to]))
  }

  (_, best) = routes.min_by(it => it.0) else return []
  best
}

// The model's tracks are too short for the search to skip much.
test "the search's shortcuts don't change the route, even among ties" (seed: u64) {
  var rng = random.new(seed), track = List<Detection>(), second = 0
  ranges = List.filled_by(1 + rng.below(12), _ => 250 * rng.below(4).pow(2))
  pace = 1 + rng.below(8)
  for _ in 0..rng.below(200) {
    km = rng.below(ranges.size)
    second += 125 * (1 + rng.below(pace))
    track.push(heard(km, second, ranges[km]))
  }

  expect longest(track, limits) == [start] + plain_route(track) + [track.size]
}
