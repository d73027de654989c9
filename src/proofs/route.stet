// Why `longest` finds a longest route.
part of route

spec fn are_best(track: [Detection], approaches: [Approach], limits: Limits) -> Bool {
  approaches.size > 0
    and approaches[0].size == 1
    and approaches[0].largest_size == 1
    and every to in 0..approaches.size - 1 {
      is_best(track, approaches, to, approaches[to + 1], limits)
    }
}

spec fn is_best(
  track: [Detection],
  approaches: [Approach],
  to: Int,
  best: Approach,
  limits: Limits,
) -> Bool {
  0 <= to <= track.size
    and to < approaches.size
    and is_real(track, approaches, to, best, limits)
    and (every from in start..to { is_no_worse(track, approaches, from, to, best, limits) })
    and (best.size > 0 or (to < track.size and is_isolated(track, to, limits)))
    and best.size <= best.largest_size
    and every i in 0..=to { approaches[i].size <= best.largest_size }
}

// Whether the approach, if it has a route at all, adds one leg to an earlier approach.
spec fn is_real(
  track: [Detection],
  approaches: [Approach],
  to: Int,
  best: Approach,
  limits: Limits,
) -> Bool {
  best.size == 0
    or (best.size > 1
      and is_leg(track, best.previous, to, limits)
      and to < approaches.size
      and best.size == approaches[best.previous + 1].size + 1)
}

// Whether `best` is at least as long as a route that reaches `to` straight from `from`.
spec fn is_no_worse(
  track: [Detection],
  approaches: [Approach],
  from: Int,
  to: Int,
  best: Approach,
  limits: Limits,
) -> Bool {
  if is_leg(track, from, to, limits) and to < approaches.size and approaches[from + 1].size > 0 {
    best.size > approaches[from + 1].size
  } else {
    true
  }
}

proof fn no_route_is_longer(
  track: [Detection],
  approaches: [Approach],
  stops: [Int],
  i: Int,
  limits: Limits,
) {
  require approaches.size == track.size + 2, are_best(track, approaches, limits)
  require is_route_to(track, stops, track.size, limits), 0 <= i < stops.size
  claim start <= stops[i] <= track.size and approaches[stops[i] + 1].size > i

  if i > 0 { no_route_is_longer(track, approaches, stops, i - 1, limits) }
}
