// Why discards never leave a detection standing alone that wasn't isolated before.
part of history

// Whether `kept` has the kept detections from before `end`, and `origins` their places in the
// track.
spec fn are_origins(
  origins: [Int],
  kept: [Detection],
  track: [Detection],
  verdicts: [Verdict],
  end: Int,
) -> Bool {
  origins.size == kept.size
    and end <= track.size == verdicts.size
    and (every i in 0..kept.size {
      0 <= origins[i] < end and kept[i] == track[origins[i]] and verdicts[origins[i]] is :kept
    })
    and (every i in 1..kept.size {
      screening.are_consecutive(verdicts, origins[i - 1], origins[i])
    })
    and (every at in 0..(origins.first() else end) { verdicts[at] is not :kept })
    and every at in (origins.last() else -1) + 1..end { verdicts[at] is not :kept }
}

proof fn company_is_kept(
  origins: [Int],
  kept: [Detection],
  track: [Detection],
  verdicts: [Verdict],
  i: Int,
  limits: Limits,
) {
  require are_origins(origins, kept, track, verdicts, track.size), 0 <= i < kept.size
  require every at in 0..track.size {
    verdicts[at] is :kept or visits.stands_alone(track, at, limits)
  }

  require not visits.stands_alone(track, origins[i], limits)
  claim not visits.stands_alone(kept, i, limits)
}
