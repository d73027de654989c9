// How the verdicts on a track's positions carry over to the detections of a history.
part of history

// Whether `kept` has the kept detections from before `end`, and `positions` says where
// they are in the track.
spec fn are_positions_of_kept(
  positions: [Int],
  kept: [Detection],
  track: [Detection],
  verdicts: [Verdict],
  end: Int,
) -> Bool {
  positions.size == kept.size
    and end <= track.size == verdicts.size
    and (every i in 0..kept.size {
      0 <= positions[i] < end and kept[i] == track[positions[i]] and verdicts[positions[i]] is :kept
    })
    and (every i in 1..kept.size {
      screening.are_consecutive(verdicts, positions[i - 1], positions[i])
    })
    and (every at in 0..(positions.first() else end) { verdicts[at] is not :kept })
    and every at in (positions.last() else -1) + 1..end { verdicts[at] is not :kept }
}

// With no repeats, a detection at another position is another detection.
proof fn isolated_is_unconfirmed(track: [Detection], limits: Limits) {
  require detections.are_distinct(track)
  claim every at in 0..track.size {
    is_isolated(track, at, limits) != is_confirmed(track[at], track, limits)
  }
}

proof fn notes_move_no_detection(
  kept: [Detection],
  marked: [Visit],
  unmarked: [Visit],
  limits: Limits,
) {
  require visits.are_visits_of(kept, unmarked, limits), notes.are_same_visits(marked, unmarked)
  claim visits.are_visits_of(kept, marked, limits)
  claim every detection in kept {
    any visit in marked { visit.detections.has(detection) }
  }
}

proof fn all_are_kept(track: [Detection], verdicts: [Verdict], size: Int) {
  require 0 <= size <= track.size == verdicts.size, every verdict in verdicts { verdict is :kept }
  claim kept_of(track, verdicts, size) == track[..size]

  if size > 0 { all_are_kept(track, verdicts, size - 1) }
}
