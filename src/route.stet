// Finds the route through a fish's detections that keeps as many of them as possible.
//
// Judging each detection against the one before it isn't enough: a false detection that came first
// would then rule out the good ones after it. So the whole track is weighed at once.
//
// A track is one fish's detections in order of time. A route lists the positions that it keeps,
// between the two stops `start` and `track.size`, which stand for before and after the track.
import ./detections { Detection, Limits, distance, interval }
import ./isolation { is_isolated }

part proofs/route

pub const start = -1

// All that's ruled out is an impossible move between two detections, of which one is isolated.
spec fn is_allowed(track: [Detection], from: Int, to: Int, limits: Limits) -> Bool {
  not (0 <= from < to < track.size
    and not limits.can_swim(track[from], track[to])
    and (is_isolated(track, from, limits) or is_isolated(track, to, limits)))
}

// Only isolated detections can be discarded, so a move between two others has to stand.
fn can_move(track: [Detection], isolated: [Bool], from: Int, to: Int, limits: Limits) -> Bool {
  require start <= from < to <= track.size
  proved require isolation.are_marked(track, isolated, limits)
  claim result == is_allowed(track, from, to, limits)

  from == start
    or to == track.size
    or limits.can_swim(track[from], track[to])
    or not (isolated[from] or isolated[to])
}

// Whether a route may go straight from one stop to the other, and skip what's between them.
pub spec fn is_leg(track: [Detection], from: Int, to: Int, limits: Limits) -> Bool {
  start <= from < to <= track.size
    and is_allowed(track, from, to, limits)
    and every at in from + 1..to { is_isolated(track, at, limits) }
}

pub spec fn is_route_to(track: [Detection], stops: [Int], end: Int, limits: Limits) -> Bool {
  stops.size > 0
    and stops[0] == start
    and stops[stops.size - 1] == end
    and every i in 1..stops.size { is_leg(track, stops[i - 1], stops[i], limits) }
}

pub spec fn is_longest_route(track: [Detection], stops: [Int], limits: Limits) -> Bool {
  fits_in_a_list = track.size + 2 <= 1 << 48  // Every route does, so `other` leaves none out.
  fits_in_a_list and is_route_to(track, stops, track.size, limits) and every other: [Int] {
    if is_route_to(track, other, track.size, limits) { other.size <= stops.size }
  }
}

// The best route from the start to some stop.
data Approach {
  size: Int = 0,  // Its number of stops, counting both ends, or 0 if there's no such route.
  effort: i128 = 0,
  previous: Int = start,
}

// Of the longest routes, returns the one with the least effort, and then the earliest stops.
pub fn longest(track: [Detection], limits: Limits) -> List<Int> {
  proved require detections.are_in_order(track)
  claim is_longest_route(track, result, limits)

  isolated = isolation.find(track, limits)

  // The approach to a stop is at `stop + 1`, which leaves room for the start.
  var approaches: List<Approach> = [Approach { size: 1 }]

  // The first rank has the latest stop that can't be skipped. Each later one has the stops since
  // then whose approaches are one longer, and that's at most one stop for each place.
  var ranks: List<List<Int>> = [[start]]
  for to in 0..track.size + 1 {
    invariant approaches.size == to + 1 and are_best(track, approaches, limits)
    invariant are_ranked(track, approaches, ranks, limits)

    // A fish that could get here from one rank could also get here from each lower one.
    reached =
      ranks.partition_point(rank => rank.any(from => can_move(track, isolated, from, to, limits)))
    proof none_is_better(track, approaches, ranks, reached, limits)
    if reached == 0 {
      approaches.push(Approach {})
      continue
    }

    next = easiest_approach(track, isolated, approaches, ranks[reached - 1], limits)
    approaches.push(next)
    if to == track.size or not isolated[to] {
      ranks = [[to]]
    } else if reached == ranks.size {
      ranks.push([to])
    } else {
      ranks[reached].push(to)
    }
  }

  var stops = List.filled(approaches[track.size + 1].size, start), stop = track.size
  for i in reverse 1..stops.size {
    invariant start <= stop <= track.size and approaches[stop + 1].size == i
    invariant if i == stops.size {
      stop == track.size
    } else {
      stops[stops.size - 1] == track.size and is_leg(track, stop, stops[i], limits)
    }

    invariant every j in i + 1..stops.size { is_leg(track, stops[j - 1], stops[j], limits) }

    stops[i] = stop
    stop = approaches[stop + 1].previous
  }

  prove every other: [Int] {
    if is_route_to(track, other, track.size, limits) { other.size <= stops.size }
  } by {
    no_route_is_longer(track, approaches, other, other.size - 1, limits)
  }

  stops
}

// Returns the approach to the first stop that doesn't have one yet, by way of a stop in this rank.
fn easiest_approach(
  track: [Detection],
  isolated: [Bool],
  approaches: [Approach],
  rank: [Int],
  limits: Limits,
) -> Approach {
  proved require isolation.are_marked(track, isolated, limits), approaches.size <= track.size + 1
  proved require every from in rank {
    start <= from < approaches.size - 1 and approaches[from + 1].size > 0
  }

  claim if any from in rank { is_allowed(track, from, approaches.size - 1, limits) } {
    rank.has(result.previous)
      and is_allowed(track, result.previous, approaches.size - 1, limits)
      and result.size == approaches[result.previous + 1].size + 1
  }

  to = approaches.size - 1
  var best = Approach {}
  for at, from in rank {
    invariant if best.size == 0 {
      every i in 0..at { not is_allowed(track, rank[i], to, limits) }
    } else {
      rank.has(best.previous)
        and is_allowed(track, best.previous, to, limits)
        and best.size == approaches[best.previous + 1].size + 1
    }

    if not can_move(track, isolated, from, to, limits) { continue }
    before = approaches[from + 1]
    effort = before.effort + effort_of(track, from, to)
    if best.size == 0 or effort < best.effort {
      best = Approach { size: before.size + 1, effort, previous: from }
    }
  }

  best
}

// Distance times speed. Its total is least for a fish that swims steadily and makes no detours.
fn effort_of(track: [Detection], from: Int, to: Int) -> i128 {
  require start <= from < to <= track.size

  if from == start or to == track.size { return 0 }
  meters = i128(distance(track[from], track[to]))
  meters * meters * 1_000_000 / max(interval(track[from], track[to]), 1)
}
