// Finds the route through a fish's detections that keeps as many of them as possible.
//
// Judging each detection against the one before it isn't enough: a false detection that came first
// would then rule out the good ones after it. So the whole track is weighed at once.
//
// A track is one fish's detections in order of time. A route lists the positions that it keeps,
// between the two stops `start` and `track.size`, which stand for before and after the track.
import ./detections { Detection, Limits, Meters, Range, distance, interval }
import ./isolation { is_isolated }

part proofs/route

pub const start = -1

// All that's ruled out is an impossible move between two detections, of which one is isolated.
spec fn is_allowed(track: [Detection], from: Int, to: Int, limits: Limits) -> Bool {
  not (0 <= from < to < track.size
    and not limits.can_swim(track[from], track[to])
    and (is_isolated(track, from, limits) or is_isolated(track, to, limits)))
}

// Only isolated detections can be discarded, so a move between two others has to stand.
inline fn can_move(
  track: [Detection],
  isolated: [Bool],
  from: Int,
  to: Int,
  limits: Limits,
) -> Bool {
  require start <= from < to <= track.size
  proved require isolation.are_marked(track, isolated, limits)
  claim result == is_allowed(track, from, to, limits)

  from == start
    or to == track.size
    or limits.can_swim(track[from], track[to])
    or not (isolated[from] or isolated[to])
}

// Whether a route may go straight from one stop to the other, and skip what's between them.
pub spec fn is_leg(track: [Detection], from: Int, to: Int, limits: Limits) -> Bool {
  start <= from < to <= track.size
    and is_allowed(track, from, to, limits)
    and every at in from + 1..to { is_isolated(track, at, limits) }
}

pub spec fn is_route_to(track: [Detection], stops: [Int], end: Int, limits: Limits) -> Bool {
  stops.size > 0
    and stops[0] == start
    and stops[stops.size - 1] == end
    and every i in 1..stops.size { is_leg(track, stops[i - 1], stops[i], limits) }
}

pub spec fn is_longest_route(track: [Detection], stops: [Int], limits: Limits) -> Bool {
  fits_in_a_list = track.size + 2 <= 1 << 48  // Every route does, so `other` leaves none out.
  fits_in_a_list and is_route_to(track, stops, track.size, limits) and every other: [Int] {
    if is_route_to(track, other, track.size, limits) { other.size <= stops.size }
  }
}

// The best route from the start to some stop.
data Approach {
  size: Int = 0,  // Its number of stops, counting both ends, or 0 if there's no such route.
  effort: i128 = 0,
  previous: Int = start,
}

// The stops that a route can reach, in order, for each place and range. A fish can stay where it
// is, so each stop in a lane has a longer approach than the one before.
type Lanes = Map<(Meters, Range), List<Int>>

// Of the longest routes, returns the one with the least effort. Any tie is settled from the end
// backward: by the earliest last detection, then the earliest one before that, and so on. So the
// route that ends earlier wins, even if the other began earlier.
pub fn longest(track: [Detection], limits: Limits) -> List<Int> {
  proved require detections.are_in_order(track)
  claim is_longest_route(track, result, limits)

  isolated = isolation.find(track, limits)

  // The approach to a stop is at `stop + 1`, which leaves room for the start.
  var approaches: List<Approach> = [Approach { size: 1 }]

  // `records[i]` is the size of the longest of `approaches[..i]`, so it never falls. Since a stop's
  // approach is at `stop + 1`, `records[stop + 1]` covers just the stops before that stop.
  var records: List<Int> = [0]

  // The anchor is the latest stop that can't be skipped, and the lanes have the stops since then.
  var anchor = start, lanes = Lanes()
  for to in 0..track.size {
    invariant approaches.size == to + 1 and are_best(track, approaches, limits)
    invariant are_lanes(track, approaches, anchor, lanes)

    next = best_approach(track, isolated, approaches, records, anchor, lanes, limits)
    records.push(max(records[to], approaches[to].size))
    approaches.push(next)
    if not isolated[to] {
      anchor = to
      if not lanes.is_empty() { lanes = Lanes() }
    } else if next.size > 0 {
      lanes.get_or_insert((track[to].place, track[to].range), []).push(to)
    }
  }

  approaches.push(best_approach(track, isolated, approaches, records, anchor, lanes, limits))
  prove are_best(track, approaches, limits)

  var stops = List.filled(approaches[track.size + 1].size, start), stop = track.size
  for i in reverse 1..stops.size {
    invariant start <= stop <= track.size and approaches[stop + 1].size == i
    invariant if i == stops.size {
      stop == track.size
    } else {
      stops[stops.size - 1] == track.size and is_leg(track, stop, stops[i], limits)
    }

    invariant every j in i + 1..stops.size { is_leg(track, stops[j - 1], stops[j], limits) }

    stops[i] = stop
    stop = approaches[stop + 1].previous
  }

  prove every other: [Int] {
    if is_route_to(track, other, track.size, limits) { other.size <= stops.size }
  } by {
    no_route_is_longer(track, approaches, other, other.size - 1, limits)
  }

  stops
}

// Returns the best approach to the first stop that doesn't have one yet. It mustn't assume that a
// fish which can go by way of a stop can skip it, since that's false of a stop with a range.
fn best_approach(
  track: [Detection],
  isolated: [Bool],
  approaches: [Approach],
  records: [Int],
  anchor: Int,
  lanes: Lanes,
  limits: Limits,
) -> Approach {
  proved require detections.are_in_order(track), isolation.are_marked(track, isolated, limits)
  proved require are_best(track, approaches, limits), are_records(approaches, records)
  proved require is_anchor(track, approaches, anchor, limits),
    are_lanes(track, approaches, anchor, lanes)
  claim is_best(track, approaches, approaches.size - 1, result, limits)

  to = approaches.size - 1
  var best = improved(track, isolated, approaches, Approach {}, anchor, limits)

  // On an ordinary journey the last few stops settle it, however many stations there are. Once that
  // has taken a step for each lane, it's quicker to go by the lanes.
  for from in reverse max(anchor + 1, to - lanes.size)..to {
    best = improved(track, isolated, approaches, best, from, limits)

    // A route by way of any stop before `from` is that stop's approach and one stop more. If `best`
    // is longer than all of those, it's the answer. It has to be strictly longer, since a route of
    // the same size could still win on effort, or on the tie-break.
    longest_untried = records[from + 1] + 1
    if best.size > longest_untried { return best }
  }

  if lanes.is_empty() { return best }

  // Staying in one place is a good first guess, and a longer `best` rules out more lanes below.
  if to < track.size and lanes.get((track[to].place, track[to].range)) is some(own) {
    best = improved_by_lane(track, isolated, approaches, best, own, limits)
  }

  // `earliest` is the first stop whose approach, with one stop more, could match `best`. A record
  // is set by the approach just before it, and an approach is at `stop + 1`, so that stop is two
  // before the first record that's long enough. The start has no detection, so 0 stands in for it.
  first_long_record = records.partition_point(size => size + 1 < best.size)
  earliest = max(first_long_record - 2, 0)
  for (place, range), lane in lanes {
    invariant every stop in 0..earliest { approaches[stop + 1].size < best.size }
    invariant is_no_worse(track, approaches, anchor, to, best, limits)
    invariant every key, stops in lanes {
      _rest.has(key)
        or every stop in stops { is_no_worse(track, approaches, stop, to, best, limits) }
    }

    // Most lanes are too far off, even for a fish that left at the earliest.
    if to < track.size
        and not limits.can_swim(Detection { ..track[earliest], place, range }, track[to]) {
      // Each of its stops either has too short an approach, or left too late.
      prove every stop in lane { stop < earliest or not is_allowed(track, stop, to, limits) }
      continue
    }

    best = improved_by_lane(track, isolated, approaches, best, lane, limits)
  }

  best
}

// Only the lane's last stop that's in reach can give a longest approach.
fn improved_by_lane(
  track: [Detection],
  isolated: [Bool],
  approaches: [Approach],
  best: Approach,
  lane: [Int],
  limits: Limits,
) -> Approach {
  proved require detections.are_in_order(track), isolation.are_marked(track, isolated, limits)
  proved require are_best(track, approaches, limits), is_lane(track, approaches, lane)
  proved require every at in lane[0]..approaches.size - 1 { is_isolated(track, at, limits) }
  proved require is_real(track, approaches, approaches.size - 1, best, limits)
  claim is_real(track, approaches, approaches.size - 1, result, limits) and result.size >= best.size
  claim every stop in lane {
    is_no_worse(track, approaches, stop, approaches.size - 1, result, limits)
  }

  proof lane_is_ordered(track, approaches, lane, limits)

  // A lane may be very long, but that stop is usually near its end, so step back by doubling.
  to = approaches.size - 1
  var low = lane.size - 1, high = lane.size
  while not can_move(track, isolated, lane[low], to, limits) {
    invariant 0 <= low < high <= lane.size
    invariant every i in high..lane.size { not is_allowed(track, lane[i], to, limits) }

    if low == 0 or approaches[lane[low] + 1].size < best.size { return best }
    (low, high) = (max(2 * low - lane.size, 0), low)
  }

  last =
    low + lane[low + 1..high].partition_point(from => can_move(track, isolated, from, to, limits))
  improved(track, isolated, approaches, best, lane[last], limits)
}

// Returns the approach to the next stop by way of `from`, if there's one that's better than `best`.
inline fn improved(
  track: [Detection],
  isolated: [Bool],
  approaches: [Approach],
  best: Approach,
  from: Int,
  limits: Limits,
) -> Approach {
  proved require isolation.are_marked(track, isolated, limits),
    start <= from < approaches.size - 1 <= track.size
  proved require every at in from + 1..approaches.size - 1 { is_isolated(track, at, limits) }
  proved require is_real(track, approaches, approaches.size - 1, best, limits)
  claim is_real(track, approaches, approaches.size - 1, result, limits) and result.size >= best.size
  claim is_no_worse(track, approaches, from, approaches.size - 1, result, limits)

  (before, to) = (approaches[from + 1], approaches.size - 1)
  if before.size <= 0 or before.size + 1 < best.size { return best }
  if not can_move(track, isolated, from, to, limits) { return best }
  (size, effort) = (before.size + 1, before.effort + effort_of(track, from, to))
  is_better = size > best.size or (effort, from) < (best.effort, best.previous)
  if is_better { Approach { size, effort, previous: from } } else { best }
}

// Distance times speed. Its total is least for a fish that swims steadily and makes no detours.
fn effort_of(track: [Detection], from: Int, to: Int) -> i128 {
  require start <= from < to <= track.size

  if from == start or to == track.size { return 0 }
  meters = i128(distance(track[from], track[to]))
  meters * meters * 1_000_000 / max(interval(track[from], track[to]), 1)
}
