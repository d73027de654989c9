// Decides which of a fish's detections to discard, and why.
import ./detections { Detection, Limits }
import ./isolation { is_isolated }
import ./route { start }

part proofs/screening

// `conflict` is the position of a kept detection that the fish couldn't have swum to or from.
pub type Verdict = kept | discarded(conflict: Size)

// Returns a verdict for each detection of a track, which is in order of time.
pub fn judge(track: [Detection], limits: Limits) -> List<Verdict> {
  proved require detections.are_in_order(track)
  claim result.size == track.size

  // As few as possible are discarded.
  claim every at in 0..track.size {
    (result[at] is :kept) == route.longest(track, limits).has(at)
  }

  claim every is_dropped: [Bool] {
    if is_remedy(track, is_dropped, limits) {
      result.count(verdict => verdict is not :kept) <= is_dropped.count_of(true)
    }
  }

  // Only an isolated detection is discarded, and its reason is true.
  claim every at in 0..track.size {
    if result[at] is :discarded(conflict) {
      is_isolated(track, at, limits)
        and conflict < track.size
        and result[conflict] is :kept
        and not limits.can_swim(track[at], track[conflict])
    }
  }

  // No impossible move is left with an isolated detection at either end.
  claim every from in 0..track.size, to in from + 1..track.size {
    if are_consecutive(result, from, to) and not limits.can_swim(track[from], track[to]) {
      not is_isolated(track, from, limits) and not is_isolated(track, to, limits)
    }
  }

  // The false detections are all discarded, and the good ones all survive.
  claim every is_false: [Bool] {
    if is_journey_with_strays(track, is_false, limits) {
      every at in 0..track.size { (result[at] is :kept) != is_false[at] }
    }
  }

  stops = route.longest(track, limits)
  proof stops_rise(track, stops, track.size, limits)
  var verdicts = List<Verdict>(), next = 1
  for at in 0..track.size {
    invariant verdicts.size == at

    // The walk is on the leg that ends at `stops[next]`.
    invariant 0 < next < stops.size and stops[next - 1] < at <= stops[next]
    invariant every i in 0..at {
      if verdicts[i] is :discarded(conflict) {
        is_isolated(track, i, limits)
          and conflict < track.size
          and stops.has(conflict)
          and not limits.can_swim(track[i], track[conflict])
      }
    }

    (before, after) = (stops[next - 1], stops[next])
    if at == after {
      verdicts.push(:kept)
      next += 1
    } else {
      proof skipped_is_impossible(track, stops, next, at, limits)
      is_too_soon = before != start and not limits.can_swim(track[at], track[before])
      verdicts.push(:discarded(if is_too_soon { before } else { after }))
    }
  }

  prove every from in 0..track.size, to in from + 1..track.size {
    if are_consecutive(verdicts, from, to) { route.is_leg(track, from, to, limits) }
  } by {
    consecutive_is_leg(track, stops, verdicts, from, to, limits)
  }

  prove every is_false: [Bool] {
    if is_journey_with_strays(track, is_false, limits) {
      every at in 0..track.size { stops.has(at) != is_false[at] }
    }
  } by {
    only_strays_are_skipped(track, is_false, stops, limits)
  }

  prove every is_dropped: [Bool] {
    if is_remedy(track, is_dropped, limits) {
      verdicts.count(verdict => verdict is not :kept) <= is_dropped.count_of(true)
    }
  } by {
    remedy_is_route(track, is_dropped, track.size, limits)
    stops_rise(track, good_stops(is_dropped, track.size), track.size, limits)
    good_count_is_count(is_dropped, track.size)
    stops_are_counted(track, stops, verdicts, stops.size - 1, limits)
  }

  verdicts
}

// Whether it would keep the rules to drop just these detections: each is isolated, and no
// impossible move is left with an isolated detection at either end.
pub spec fn is_remedy(track: [Detection], is_dropped: [Bool], limits: Limits) -> Bool {
  is_dropped.size == track.size
    and (every at in 0..track.size { not is_dropped[at] or is_isolated(track, at, limits) })
    and every from in 0..track.size, to in from + 1..track.size {
      if not is_dropped[from]
          and not is_dropped[to]
          and every at in from + 1..to { is_dropped[at] } {
        limits.can_swim(track[from], track[to])
          or not (is_isolated(track, from, limits) or is_isolated(track, to, limits))
      }
    }
}

// Whether both detections are kept, and none between them is.
pub spec fn are_consecutive(verdicts: [Verdict], from: Int, to: Int) -> Bool {
  0 <= from < to < verdicts.size
    and verdicts[from] is :kept
    and verdicts[to] is :kept
    and every at in from + 1..to { verdicts[at] is not :kept }
}

// Whether the track is a journey that the fish could have swum, with false detections scattered
// through it. Each of those is isolated, and out of reach of the good detections on both its sides.
pub spec fn is_journey_with_strays(track: [Detection], is_false: [Bool], limits: Limits) -> Bool {
  is_false.size == track.size and every at in 0..track.size {
    if is_false[at] {
      0 < at < track.size - 1
        and not is_false[at - 1]
        and not is_false[at + 1]
        and is_isolated(track, at, limits)
        and not limits.can_swim(track[at - 1], track[at])
        and not limits.can_swim(track[at], track[at + 1])
        and limits.can_swim(track[at - 1], track[at + 1])
    } else {
      at == 0 or is_false[at - 1] or limits.can_swim(track[at - 1], track[at])
    }
  }
}
