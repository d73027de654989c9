// What follows from a route's being the longest.
part of screening

proof fn stops_rise(track: [Detection], stops: [Int], end: Int, limits: Limits) {
  require route.is_route_to(track, stops, end, limits)
  claim every i in 0..stops.size, j in i + 1..stops.size { stops[i] < stops[j] }
  claim stops.size <= end + 2 and every stop in stops { start <= stop <= end }

  if stops.size > 1 {
    stops_rise(track, stops[..stops.size - 1], stops[stops.size - 2], limits)
  }
}

// A detection that the fish could reach from both sides would have made a longer route.
proof fn skipped_is_impossible(
  track: [Detection],
  stops: [Int],
  next: Int,
  at: Int,
  limits: Limits,
) {
  require route.is_longest_route(track, stops, limits)
  require 0 < next < stops.size, stops[next - 1] < at < stops[next]
  claim (stops[next - 1] != start and not limits.can_swim(track[at], track[stops[next - 1]]))
    or (stops[next] != track.size and not limits.can_swim(track[at], track[stops[next]]))

  if route.is_leg(track, stops[next - 1], at, limits)
      and route.is_leg(track, at, stops[next], limits) {
    longer = stops[..next] + [at] + stops[next..]
    stops_rise(track, longer, track.size, limits)
  }
}

proof fn consecutive_is_leg(
  track: [Detection],
  stops: [Int],
  verdicts: [Verdict],
  from: Int,
  to: Int,
  limits: Limits,
) {
  require route.is_route_to(track, stops, track.size, limits), verdicts.size == track.size
  require every at in 0..track.size { (verdicts[at] is :kept) == stops.has(at) }
  require are_consecutive(verdicts, from, to)
  claim route.is_leg(track, from, to, limits)

  stops_rise(track, stops, track.size, limits)
  if stops.find(from) is some(i) and stops.find(to) is some(j) {
    prove from < stops[i + 1] <= to and stops.has(stops[i + 1])
  }
}

// The number of stops up to and including `end` that aren't false detections, not counting `start`.
spec fn good_count(is_false: [Bool], end: Int) -> Int {
  if end < 0 {
    0
  } else {
    good_count(is_false, end - 1) + if is_stray(is_false, end) { 0 } else { 1 }
  }
}

spec fn is_stray(is_false: [Bool], at: Int) -> Bool { 0 <= at < is_false.size and is_false[at] }

proof fn good_count_rises(is_false: [Bool], from: Int, to: Int) {
  require from <= to
  claim good_count(is_false, from) <= good_count(is_false, to)
  decreases to - from

  if from < to { good_count_rises(is_false, from, to - 1) }
}

spec fn good_stops(is_false: [Bool], end: Int) -> [Int] {
  claim result.size == good_count(is_false, end) + 1

  if end < 0 { return [start] }
  if is_stray(is_false, end) {
    good_stops(is_false, end - 1)
  } else {
    good_stops(is_false, end - 1) + [end]
  }
}

proof fn good_stops_are_a_route(track: [Detection], is_false: [Bool], end: Int, limits: Limits) {
  require is_journey_with_strays(track, is_false, limits), start <= end <= track.size
  claim route.is_route_to(
    track,
    good_stops(is_false, end),
    if is_stray(is_false, end) { end - 1 } else { end },
    limits,
  )
  decreases end + 1

  if end > start { good_stops_are_a_route(track, is_false, end - 1, limits) }
}

// A route can only take in a false detection by skipping the good ones on both its sides. So once
// it has left the good detections, it's behind, and it never catches up.
proof fn detour_falls_behind(
  track: [Detection],
  is_false: [Bool],
  stops: [Int],
  i: Int,
  limits: Limits,
) {
  require is_journey_with_strays(track, is_false, limits)
  require route.is_route_to(track, stops, track.size, limits), 0 <= i < stops.size
  claim i <= good_count(is_false, stops[i])
  claim if i == good_count(is_false, stops[i]) and not is_stray(is_false, stops[i]) {
    (every j in 0..=i { not is_stray(is_false, stops[j]) })
      and every at in 0..stops[i] + 1 { is_stray(is_false, at) or stops.has(at) }
  }

  if i > 0 {
    detour_falls_behind(track, is_false, stops, i - 1, limits)
    (from, to) = (stops[i - 1], stops[i])
    leg_gains_at_most_one(track, is_false, from, to, limits)
  }
}

proof fn leg_gains_at_most_one(
  track: [Detection],
  is_false: [Bool],
  from: Int,
  to: Int,
  limits: Limits,
) {
  require is_journey_with_strays(track, is_false, limits), route.is_leg(track, from, to, limits)
  claim good_count(is_false, from) + 1 <= good_count(is_false, to)
  claim if good_count(is_false, from) + 1 == good_count(is_false, to)
      and not is_stray(is_false, to) {
    not is_stray(is_false, from) and every at in from + 1..to { is_stray(is_false, at) }
  }

  if from < to - 2 { good_count_rises(is_false, from + 2, to - 1) }
}

proof fn only_strays_are_skipped(
  track: [Detection],
  is_false: [Bool],
  stops: [Int],
  limits: Limits,
) {
  require is_journey_with_strays(track, is_false, limits),
    route.is_longest_route(track, stops, limits)
  claim every at in 0..track.size { stops.has(at) != is_false[at] }

  good_stops_are_a_route(track, is_false, track.size, limits)
  detour_falls_behind(track, is_false, stops, stops.size - 1, limits)
}

// The last position up to `end` that isn't dropped.
spec fn last_good(is_dropped: [Bool], end: Int) -> Int {
  claim if end >= start { start <= result <= end }
  claim not is_stray(is_dropped, result)
  claim every at in result + 1..end + 1 { is_stray(is_dropped, at) }

  if end < 0 {
    start
  } else if is_stray(is_dropped, end) {
    last_good(is_dropped, end - 1)
  } else {
    end
  }
}

proof fn remedy_is_route(track: [Detection], is_dropped: [Bool], end: Int, limits: Limits) {
  require is_remedy(track, is_dropped, limits), start <= end <= track.size
  claim route.is_route_to(track, good_stops(is_dropped, end), last_good(is_dropped, end), limits)
  decreases end + 1

  if end > start { remedy_is_route(track, is_dropped, end - 1, limits) }
}

proof fn good_count_is_count(is_dropped: [Bool], size: Int) {
  require 0 <= size <= is_dropped.size
  claim good_count(is_dropped, size - 1) == size - is_dropped[..size].count_of(true)

  if size > 0 { good_count_is_count(is_dropped, size - 1) }
}

// Before a route's stop number `i`, all but `i - 1` of the detections were skipped.
proof fn stops_are_counted(
  track: [Detection],
  stops: [Int],
  verdicts: [Verdict],
  i: Int,
  limits: Limits,
) {
  require route.is_route_to(track, stops, track.size, limits), verdicts.size == track.size
  require every at in 0..track.size { (verdicts[at] is :kept) == stops.has(at) }
  require 0 < i < stops.size
  claim 0 <= stops[i] <= track.size
    and verdicts[..stops[i]].count(verdict => verdict is not :kept) == stops[i] - (i - 1)

  stops_rise(track, stops, track.size, limits)
  if i > 1 { stops_are_counted(track, stops, verdicts, i - 1, limits) }
  prove every at in stops[i - 1] + 1..stops[i] { verdicts[at] is not :kept }
}
