// How the verdicts on a track's positions carry over to the detections of a history.
part of history

// Whether `kept` has the kept detections from before `end`, and `origins` their places in the
// track.
spec fn are_origins(
  origins: [Int],
  kept: [Detection],
  track: [Detection],
  verdicts: [Verdict],
  end: Int,
) -> Bool {
  origins.size == kept.size
    and end <= track.size == verdicts.size
    and (every i in 0..kept.size {
      0 <= origins[i] < end and kept[i] == track[origins[i]] and verdicts[origins[i]] is :kept
    })
    and (every i in 1..kept.size {
      screening.are_consecutive(verdicts, origins[i - 1], origins[i])
    })
    and (every at in 0..(origins.first() else end) { verdicts[at] is not :kept })
    and every at in (origins.last() else -1) + 1..end { verdicts[at] is not :kept }
}

// With no repeats, a detection at another position is another detection.
proof fn isolated_is_unconfirmed(track: [Detection], limits: Limits) {
  require detections.are_distinct(track)
  claim every at in 0..track.size {
    is_isolated(track, at, limits) != is_confirmed(track[at], track, limits)
  }
}

proof fn isolated_is_a_visit(track: [Detection], stays: [Visit], at: Int, limits: Limits) {
  require visits.are_visits_of(track, stays, limits), is_isolated(track, at, limits)
  claim any visit in stays { visit.detections == [track[at]] }
}

proof fn unconfirmed_is_a_visit(track: [Detection], limits: Limits) {
  require detections.are_in_order(track), detections.are_distinct(track)
  claim if visits.split(track, limits) returns stays {
    every detection in track {
      is_confirmed(detection, track, limits)
        or any visit in stays { visit.detections == [detection] }
    }
  }

  if visits.split(track, limits) returns stays {
    prove every at in 0..track.size {
      if is_isolated(track, at, limits) {
        any visit in stays { visit.detections == [track[at]] }
      }
    } by {
      isolated_is_a_visit(track, stays, at, limits)
    }
  }
}

proof fn all_are_kept(track: [Detection], verdicts: [Verdict], size: Int) {
  require 0 <= size <= track.size == verdicts.size, every verdict in verdicts { verdict is :kept }
  claim kept_of(track, verdicts, size) == track[..size]

  if size > 0 { all_are_kept(track, verdicts, size - 1) }
}
