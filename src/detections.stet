// One fish's detections, with their clocks already corrected, and the rules about pairs of them.
import ./times { Time }

// A place along the river. The range is far longer than any river, and keeps the arithmetic exact.
pub type Meters = Int where -1_000_000_000 <= it <= 1_000_000_000

// How far a station hears, in meters.
pub type Range = Int where 0 <= it <= 100_000

pub type MillimetersPerSecond = Int where it > 0
pub type Milliseconds = Int where it >= 0

pub data Limits { top_speed: MillimetersPerSecond, visit_gap: Milliseconds }

// Detections sort by these fields in turn, so `time` has to come first. None of them may depend on
// which log a detection came from, or on the order in which the logs were read.
pub data Detection {
  time: Time,
  place: Meters,
  station: Size,
  receiver: Size,
  shown: Time,        // The time on the receiver's clock.
  is_estimate: Bool,  // Whether `shown` is outside the clock checks.
  range: Range,
}

pub Detection is Ordered

pub spec fn are_in_order(track: [Detection]) -> Bool {
  every i in 0..track.size, j in i..track.size { track[i].time <= track[j].time }
}

pub spec fn are_distinct(track: [Detection]) -> Bool {
  every i in 0..track.size, j in i + 1..track.size { track[i] != track[j] }
}

// Returns the detections in order of true time. Downloads often overlap, so repeats are merged, or
// else a false detection would seem to confirm itself.
pub fn merge(take heard: List<Detection>) -> List<Detection> {
  claim every detection in old heard { result.has(detection) }
  claim every detection in result { (old heard).has(detection) }
  claim every i in 0..result.size, j in i + 1..result.size { result[i] < result[j] }
  claim are_in_order(result) and are_distinct(result)

  heard.sort()
  heard.dedup()
  heard
}

// The least that a fish has to swim to be heard at both stations.
pub fn distance(a: Detection, b: Detection) -> Int {
  max((a.place - b.place).abs() - a.range - b.range, 0)
}

pub fn interval(a: Detection, b: Detection) -> Int { (a.time - b.time).abs() }

// Whether they're at different stations that are less than their two ranges apart.
pub fn overlap(a: Detection, b: Detection) -> Bool {
  claim result
    == (a.station != b.station
      and a.place - a.range < b.place + b.range
      and b.place - b.range < a.place + a.range)

  a.station != b.station and (a.place - b.place).abs() < a.range + b.range
}

// Whether one fish could have been at both. Exactly the top speed is possible.
pub fn Limits.can_swim(self, a: Detection, b: Detection) -> Bool {
  // Both sides are in micrometers.
  claim result
    == (((a.place - b.place).abs() - a.range - b.range) * 1_000_000
      <= (a.time - b.time).abs() * @top_speed)

  i128(distance(a, b)) * 1_000_000 <= i128(interval(a, b)) * @top_speed
}

// A fish that can swim from `a` to `b` and on to `c` can swim straight there, unless `b` has a
// range. It may then have been heard from either end of that.
pub proof fn reach_carries_on(a: Detection, b: Detection, c: Detection, limits: Limits) {
  require a.time <= b.time <= c.time, limits.can_swim(a, b), limits.can_swim(b, c)
  require b.range == 0
  claim limits.can_swim(a, c)
}

// Whether two detections that follow one another belong to one visit.
pub fn Limits.is_same_visit(self, a: Detection, b: Detection) -> Bool {
  claim result == (a.station == b.station and (a.time - b.time).abs() <= @visit_gap)

  a.station == b.station and interval(a, b) <= @visit_gap
}

// Whether a fish that was at these points along the river, in micrometers, was within range for
// each detection, and never went above the top speed.
pub spec fn is_swum(track: [Detection], points: [Int], limits: Limits) -> Bool {
  points.size == track.size
    and (every at, heard in track {
      (points[at] - heard.place * 1_000_000).abs() <= heard.range * 1_000_000
    })
    and every at in 1..track.size {
      (points[at] - points[at - 1]).abs()
        <= (track[at - 1].time - track[at].time).abs() * limits.top_speed
    }
}
