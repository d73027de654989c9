// Keeping a false detection would cost more good ones than it saves, so it isn't the fewest
// discards.
part of survival

// Every kept detection leads to the kept one at `to`. None between `at` and `to` is kept.
proof fn kept_are_linked(
  track: [Detection],
  is_false: [Bool],
  verdicts: [Verdict],
  from: Int,
  at: Int,
  to: Int,
  limits: Limits,
) {
  require is_journey(track, is_false, limits), verdicts.size == track.size
  require every a in 0..track.size, b in a + 1..track.size {
    if screening.are_consecutive(verdicts, a, b) { limits.can_swim(track[a], track[b]) }
  }

  require 0 <= from <= to < track.size, from - 1 <= at < to
  require verdicts[from] is :kept, verdicts[to] is :kept
  require every between in at + 1..to { verdicts[between] is not :kept }
  claim leads_to(track, from, to, limits)
  decreases (to, at + 1)

  if from <= at {
    if verdicts[at] is :kept {
      kept_are_linked(track, is_false, verdicts, from, at - 1, at, limits)

      // The last move is possible too, since no kept detection is between its ends.
      prove limits.can_swim(track[at], track[to])
    } else {
      kept_are_linked(track, is_false, verdicts, from, at - 1, to, limits)
    }
  }
}

// The discards are the false detections that weren't kept, and at least the good ones against those
// that were. If there are no more than that, no other good one was discarded.
proof fn discards_add_up(
  track: [Detection],
  is_false: [Bool],
  kept_strays: [Bool],
  verdicts: [Verdict],
  size: Int,
  limits: Limits,
) {
  require is_false.size == track.size, kept_strays.size == track.size, verdicts.size == track.size
  require 0 <= size <= track.size
  require every at in 0..track.size { kept_strays[at] == (is_false[at] and verdicts[at] is :kept) }
  require every at in 0..track.size {
    if is_against(track, is_false, kept_strays, at, limits) { verdicts[at] is not :kept }
  }

  spec good_lost = verdicts[..size].count(verdict => verdict is not :kept)
    - (is_false[..size].count_of(true) - kept_strays[..size].count_of(true))
  claim good_lost
    >= range_list(0, size).count(at => is_against(track, is_false, kept_strays, at, limits))
  claim if good_lost <= 0 {
    every at in 0..size { is_false[at] or verdicts[at] is :kept }
  }

  if size > 0 {
    discards_add_up(track, is_false, kept_strays, verdicts, size - 1, limits)
  }
}

// A group is no larger than all the false detections, and has against it all that one member has.
proof fn group_is_no_better_off(
  track: [Detection],
  is_false: [Bool],
  group: [Bool],
  stray: Int,
  size: Int,
  limits: Limits,
) {
  require is_false_trail(track, is_false, group, limits), 0 <= size <= track.size
  require 0 <= stray < track.size, group[stray]
  claim group[..size].count_of(true) <= is_false[..size].count_of(true)
  claim range_list(0, size).count(at => is_clash(track, is_false, stray, at, limits))
    <= range_list(0, size).count(at => is_against(track, is_false, group, at, limits))

  if size > 0 {
    group_is_no_better_off(track, is_false, group, stray, size - 1, limits)
  }
}
