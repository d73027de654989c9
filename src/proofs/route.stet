// Why `longest` finds a longest route.
part of route

spec fn are_best(track: [Detection], approaches: [Approach], limits: Limits) -> Bool {
  approaches.size > 0 and approaches[0].size == 1 and every to in 0..approaches.size - 1 {
    is_best(track, approaches, to, approaches[to + 1], limits)
  }
}

spec fn is_best(
  track: [Detection],
  approaches: [Approach],
  to: Int,
  best: Approach,
  limits: Limits,
) -> Bool {
  0 <= to <= track.size
    and to < approaches.size
    and is_real(track, approaches, to, best, limits)
    and (every from in start..to { is_no_worse(track, approaches, from, to, best, limits) })
    and (best.size > 0 or (to < track.size and is_isolated(track, to, limits)))
}

// Whether the approach, if it has a route at all, adds one leg to an earlier approach.
spec fn is_real(
  track: [Detection],
  approaches: [Approach],
  to: Int,
  best: Approach,
  limits: Limits,
) -> Bool {
  best.size == 0
    or (best.size > 1
      and is_leg(track, best.previous, to, limits)
      and to < approaches.size
      and best.size == approaches[best.previous + 1].size + 1)
}

// Whether `best` is at least as long as a route that reaches `to` straight from `from`.
spec fn is_no_worse(
  track: [Detection],
  approaches: [Approach],
  from: Int,
  to: Int,
  best: Approach,
  limits: Limits,
) -> Bool {
  if is_leg(track, from, to, limits) and to < approaches.size and approaches[from + 1].size > 0 {
    best.size > approaches[from + 1].size
  } else {
    true
  }
}

// Whether the ranks list each stop that has a route, from the latest that can't be skipped, by how
// much longer its approach is than that one's.
spec fn are_ranked(
  track: [Detection],
  approaches: [Approach],
  ranks: [List<Int>],
  limits: Limits,
) -> Bool {
  if ranks.size == 0 or ranks[0].size == 0 { return false }
  (anchor, to) = (ranks[0][0], approaches.size - 1)
  if not (start <= anchor < to <= track.size + 1) { return false }
  base = approaches[anchor + 1].size
  base > 0
    and not is_isolated(track, anchor, limits)
    and (every at in anchor + 1..to { is_isolated(track, at, limits) })
    and (every i in 0..ranks.size, stop in ranks[i] {
      anchor <= stop < to and approaches[stop + 1].size == base + i
    })
    and every stop in anchor..to {
      size = approaches[stop + 1].size
      size == 0 or (0 <= size - base < ranks.size and ranks[size - base].has(stop))
    }
}

// A route to the next stop from a higher rank could skip its last stops, and come from this one.
proof fn lower_rank_is_in_reach(
  track: [Detection],
  approaches: [Approach],
  ranks: [List<Int>],
  from: Int,
  rank: Int,
  limits: Limits,
) {
  require detections.are_in_order(track), are_best(track, approaches, limits)
  require are_ranked(track, approaches, ranks, limits)
  require is_leg(track, from, approaches.size - 1, limits)
  require 0 <= rank <= approaches[from + 1].size - approaches[ranks[0][0] + 1].size
  claim rank < ranks.size
    and any stop in ranks[rank] { is_leg(track, stop, approaches.size - 1, limits) }

  decreases from + 1

  (anchor, to) = (ranks[0][0], approaches.size - 1)
  if rank < approaches[from + 1].size - approaches[anchor + 1].size {
    previous = approaches[from + 1].previous

    // The fish could have passed `from` unheard.
    if previous != start and to != track.size {
      detections.reach_carries_on(track[previous], track[from], track[to], limits)
    }

    lower_rank_is_in_reach(track, approaches, ranks, previous, rank, limits)
  }
}

// If one rank is out of reach of the next stop, so is every higher one.
proof fn none_is_better(
  track: [Detection],
  approaches: [Approach],
  ranks: [List<Int>],
  rank: Int,
  limits: Limits,
) {
  require detections.are_in_order(track), are_best(track, approaches, limits)
  require are_ranked(track, approaches, ranks, limits), 0 <= rank <= ranks.size
  require rank == ranks.size
    or every stop in ranks[rank] { not is_leg(track, stop, approaches.size - 1, limits) }

  claim every from in start..approaches.size - 1 {
    if is_leg(track, from, approaches.size - 1, limits) {
      approaches[from + 1].size < approaches[ranks[0][0] + 1].size + rank
    }
  } by {
    if approaches[from + 1].size >= approaches[ranks[0][0] + 1].size + rank {
      lower_rank_is_in_reach(track, approaches, ranks, from, rank, limits)
    }
  }
}

proof fn no_route_is_longer(
  track: [Detection],
  approaches: [Approach],
  stops: [Int],
  i: Int,
  limits: Limits,
) {
  require approaches.size == track.size + 2, are_best(track, approaches, limits)
  require is_route_to(track, stops, track.size, limits), 0 <= i < stops.size
  claim start <= stops[i] <= track.size and approaches[stops[i] + 1].size > i

  if i > 0 { no_route_is_longer(track, approaches, stops, i - 1, limits) }
}
