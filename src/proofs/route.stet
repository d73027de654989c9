// Why `longest` finds a longest route.
part of route

spec fn are_best(track: [Detection], approaches: [Approach], limits: Limits) -> Bool {
  approaches.size > 0 and approaches[0].size == 1 and every to in 0..approaches.size - 1 {
    is_best(track, approaches, to, approaches[to + 1], limits)
  }
}

spec fn is_best(
  track: [Detection],
  approaches: [Approach],
  to: Int,
  best: Approach,
  limits: Limits,
) -> Bool {
  0 <= to <= track.size
    and to < approaches.size
    and is_real(track, approaches, to, best, limits)
    and (every from in start..to { is_no_worse(track, approaches, from, to, best, limits) })
    and (best.size > 0 or (to < track.size and is_isolated(track, to, limits)))
}

// Whether the approach, if it has a route at all, adds one leg to an earlier approach.
spec fn is_real(
  track: [Detection],
  approaches: [Approach],
  to: Int,
  best: Approach,
  limits: Limits,
) -> Bool {
  best.size == 0
    or (best.size > 1
      and is_leg(track, best.previous, to, limits)
      and to < approaches.size
      and best.size == approaches[best.previous + 1].size + 1)
}

// Whether `best` is at least as long as a route that reaches `to` straight from `from`.
spec fn is_no_worse(
  track: [Detection],
  approaches: [Approach],
  from: Int,
  to: Int,
  best: Approach,
  limits: Limits,
) -> Bool {
  if is_leg(track, from, to, limits) and to < approaches.size and approaches[from + 1].size > 0 {
    best.size > approaches[from + 1].size
  } else {
    true
  }
}

spec fn are_records(approaches: [Approach], records: [Int]) -> Bool {
  records.size == approaches.size
    and every i in 0..records.size, j in 0..i { approaches[j].size <= records[i] }
}

spec fn is_anchor(track: [Detection], approaches: [Approach], anchor: Int, limits: Limits) -> Bool {
  start <= anchor < approaches.size - 1 <= track.size
    and approaches[anchor + 1].size > 0
    and not is_isolated(track, anchor, limits)
    and every at in anchor + 1..approaches.size - 1 { is_isolated(track, at, limits) }
}

spec fn is_lane(track: [Detection], approaches: [Approach], lane: [Int]) -> Bool {
  lane.size > 0
    and (every stop in lane {
      0 <= stop < approaches.size - 1 <= track.size and approaches[stop + 1].size > 0
    })
    and (every stop in lane {
      track[stop].place == track[lane[0]].place and track[stop].range == track[lane[0]].range
    })
    and every i in 0..lane.size, j in 0..i { lane[j] < lane[i] }
}

// Whether the lanes list just the stops after the anchor that have a route.
spec fn are_lanes(track: [Detection], approaches: [Approach], anchor: Int, lanes: Lanes) -> Bool {
  start <= anchor < approaches.size - 1 <= track.size
    and (every key, lane in lanes {
      is_lane(track, approaches, lane)
        and anchor < lane[0]
        and key == (track[lane[0]].place, track[lane[0]].range)
    })
    and every stop in anchor + 1..approaches.size - 1 {
      approaches[stop + 1].size <= 0
        or (lanes.get((track[stop].place, track[stop].range)) is some(lane) and lane.has(stop))
    }
}

// An earlier stop in a lane has a shorter approach, and more time to get to the next stop.
proof fn lane_is_ordered(track: [Detection], approaches: [Approach], lane: [Int], limits: Limits) {
  require detections.are_in_order(track),
    are_best(track, approaches, limits),
    is_lane(track, approaches, lane)
  require every at in lane[0]..approaches.size - 1 { is_isolated(track, at, limits) }
  claim every i in 0..lane.size, j in 0..i {
    approaches[lane[j] + 1].size < approaches[lane[i] + 1].size
  } by {
    // The fish could have stayed there from the one to the other.
    prove is_leg(track, lane[j], lane[i], limits)
  }

  claim every i in 0..lane.size, j in 0..i {
    if is_allowed(track, lane[i], approaches.size - 1, limits) {
      is_allowed(track, lane[j], approaches.size - 1, limits)
    }
  }
}

proof fn no_route_is_longer(
  track: [Detection],
  approaches: [Approach],
  stops: [Int],
  i: Int,
  limits: Limits,
) {
  require approaches.size == track.size + 2, are_best(track, approaches, limits)
  require is_route_to(track, stops, track.size, limits), 0 <= i < stops.size
  claim start <= stops[i] <= track.size and approaches[stops[i] + 1].size > i

  if i > 0 { no_route_is_longer(track, approaches, stops, i - 1, limits) }
}
