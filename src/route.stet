// Finds the route through a fish's detections that keeps as many of them as possible.
//
// Judging each detection against the one before it isn't enough: a false detection that came first
// would then rule out the good ones after it. So the whole track is weighed at once.
//
// A track is one fish's detections in order of time. A route lists the positions that it keeps,
// between the two stops `start` and `track.size`, which stand for before and after the track.
import ./detections { Detection, Limits, distance, interval }
import ./visits

part proofs/route

pub const start = -1

// A detection is isolated if it would make a visit all by itself.
pub fn is_isolated(track: [Detection], at: Int, limits: Limits) -> Bool {
  require 0 <= at < track.size
  claim result == visits.stands_alone(track, at, limits)

  joins_previous = at > 0 and limits.is_same_visit(track[at - 1], track[at])
  joins_next = at + 1 < track.size and limits.is_same_visit(track[at], track[at + 1])
  not joins_previous and not joins_next
}

// Only isolated detections can be discarded, so a move between two others has to stand.
pub fn is_allowed(track: [Detection], from: Int, to: Int, limits: Limits) -> Bool {
  require start <= from < to <= track.size

  // All that's ruled out is an impossible move between two detections, of which one stands alone.
  claim (not result)
    == (0 <= from
      and to < track.size
      and not limits.can_swim(track[from], track[to])
      and any end in [from, to] { visits.stands_alone(track, end, limits) })

  from == start
    or to == track.size
    or limits.can_swim(track[from], track[to])
    or not (is_isolated(track, from, limits) or is_isolated(track, to, limits))
}

// Whether a route may go straight from one stop to the other, and skip what's between them.
pub spec fn is_leg(track: [Detection], from: Int, to: Int, limits: Limits) -> Bool {
  start <= from < to <= track.size
    and is_allowed(track, from, to, limits)
    and every at in from + 1..to { is_isolated(track, at, limits) }
}

pub spec fn is_route_to(track: [Detection], stops: [Int], end: Int, limits: Limits) -> Bool {
  stops.size > 0
    and stops[0] == start
    and stops[stops.size - 1] == end
    and every i in 1..stops.size { is_leg(track, stops[i - 1], stops[i], limits) }
}

pub spec fn is_longest_route(track: [Detection], stops: [Int], limits: Limits) -> Bool {
  fits_in_a_list = track.size + 2 <= 1 << 48  // Every route does, so `other` leaves none out.
  fits_in_a_list and is_route_to(track, stops, track.size, limits) and every other: [Int] {
    if is_route_to(track, other, track.size, limits) { other.size <= stops.size }
  }
}

// The best route from the start to some stop.
data Approach {
  size: Int = 0,  // Its number of stops, counting both ends, or 0 if there's no such route.
  effort: i128 = 0,
  previous: Int = start,
  largest_size: Int = 0,  // The largest size for this stop or an earlier one.
}

// Of the longest routes, returns the one with the least effort, and then the earliest stops.
pub fn longest(track: [Detection], limits: Limits) -> List<Int> {
  claim is_longest_route(track, result, limits)

  // The approach to a stop is at `stop + 1`, which leaves room for the start.
  var approaches: List<Approach> = [Approach { size: 1, largest_size: 1 }]
  for to in 0..track.size + 1 {
    invariant approaches.size == to + 1 and are_best(track, approaches, limits)

    next = best_approach(track, approaches, limits)
    approaches.push(next)
  }

  var stops = List.filled(approaches[track.size + 1].size, start), stop = track.size
  for i in reverse 1..stops.size {
    invariant start <= stop <= track.size and approaches[stop + 1].size == i
    invariant if i == stops.size {
      stop == track.size
    } else {
      stops[stops.size - 1] == track.size and is_leg(track, stop, stops[i], limits)
    }

    invariant every j in i + 1..stops.size { is_leg(track, stops[j - 1], stops[j], limits) }

    stops[i] = stop
    stop = approaches[stop + 1].previous
  }

  prove every other: [Int] {
    if is_route_to(track, other, track.size, limits) { other.size <= stops.size }
  } by {
    no_route_is_longer(track, approaches, other, other.size - 1, limits)
  }

  stops
}

// Returns the approach to the first stop that doesn't have one yet.
fn best_approach(track: [Detection], approaches: [Approach], limits: Limits) -> Approach {
  proved require approaches.size <= track.size + 1 and are_best(track, approaches, limits)
  claim is_best(track, approaches, approaches.size - 1, result, limits)

  to = approaches.size - 1
  var best = Approach {}
  for from in reverse start..to {
    invariant every at in from..to { at >= 0 and is_isolated(track, at, limits) or at == start }
    invariant is_real(track, approaches, to, best, limits)
    invariant every at in from..to { is_no_worse(track, approaches, at, to, best, limits) }

    before = approaches[from + 1]
    if before.largest_size + 1 < best.size { break }  // Nothing earlier can catch up.

    if before.size > 0 and is_allowed(track, from, to, limits) {
      size = before.size + 1
      effort = before.effort + effort_of(track, from, to)
      if size > best.size or (size == best.size and effort <= best.effort) {
        best = Approach { size, effort, previous: from }
      }
    }

    if from != start and not is_isolated(track, from, limits) { break }
  }

  Approach { ..best, largest_size: max(best.size, approaches[to].largest_size) }
}

// Distance times speed. Its total is least for a fish that swims steadily and makes no detours.
fn effort_of(track: [Detection], from: Int, to: Int) -> i128 {
  require start <= from < to <= track.size

  if from == start or to == track.size { return 0 }
  meters = i128(distance(track[from], track[to]))
  meters * meters * 1_000_000 / max(interval(track[from], track[to]), 1)
}
