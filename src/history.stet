// Builds one fish's history from all that was heard of it.
import ./detections { Detection, Limits }
import ./isolation { is_isolated }
import ./notes
import ./screening { Verdict }
import ./survival
import ./visits { Visit }

part proofs/history

// The fish couldn't have swum between `detection` and `conflict`, which was kept.
pub data Discard { detection: Detection, conflict: Detection }

pub data History { visits: List<Visit>, discards: List<Discard> }

pub spec fn History.keeps(self, detection: Detection) -> Bool {
  any visit in @visits { visit.detections.has(detection) }
}

// How many of the history's visits and discards hold this detection.
pub spec fn History.count_of(self, detection: Detection) -> Int {
  visits.count_in(@visits, detection) + @discards.count(discard => discard.detection == detection)
}

// Whether the detection's station has another within the gap. A repeat of it doesn't count.
pub spec fn is_confirmed(detection: Detection, heard: [Detection], limits: Limits) -> Bool {
  any other in heard {
    other != detection
      and other.station == detection.station
      and (other.time - detection.time).abs() <= limits.visit_gap
  }
}

// Whether a move is possible, or else has a confirmed detection at both ends.
spec fn may_stand(from: Detection, to: Detection, heard: [Detection], limits: Limits) -> Bool {
  limits.can_swim(from, to)
    or (is_confirmed(from, heard, limits) and is_confirmed(to, heard, limits))
}

// The detections may be in any order, and may be repeated.
pub fn build(heard: [Detection], limits: Limits) -> History {
  claim result == from_track(detections.merge(heard), limits)

  // No detection vanishes, is counted twice or is made up.
  claim every detection: Detection {
    result.count_of(detection) == if heard.has(detection) { 1 } else { 0 }
  }

  // A detection is never discarded if its station heard the fish again within the gap.
  claim every discard in result.discards { not is_confirmed(discard.detection, heard, limits) }

  claim notes.are_marked(result.visits, result.discards, limits)

  from_track(detections.merge(copy heard), limits)
}

fn from_track(track: [Detection], limits: Limits) -> History {
  proved require detections.are_in_order(track), detections.are_distinct(track)
  claim every detection: Detection { result.count_of(detection) == track.count_of(detection) }
  claim notes.are_marked(result.visits, result.discards, limits)

  // The visits hold just the detections that were judged fit to keep, in their order.
  claim visits.are_visits_of(
    kept_of(track, screening.judge(track, limits), track.size),
    result.visits,
    limits,
  )

  // Visits only run at once if their stations overlap.
  claim every i in 0..result.visits.size, j in 0..i {
    visits.may_follow(result.visits[j], result.visits[i])
  } by {
    visits.only_overlapping_run_at_once(
      kept_of(track, screening.judge(track, limits), track.size),
      result.visits,
      limits,
    )
  }

  claim every discard in result.discards {
    result.keeps(discard.conflict) and not limits.can_swim(discard.detection, discard.conflict)
  }

  // Only an isolated detection is discarded.
  claim every discard in result.discards { not is_confirmed(discard.detection, track, limits) }

  // A fish is never shown making an impossible move to or from an isolated detection.
  claim every visit in result.visits {
    if visit.origin is some(from) { may_stand(from, visit.arrival(), track, limits) }
  }

  // If every detection is judged fit to keep, none is discarded.
  claim result.discards.is_empty()
    or screening.judge(track, limits).any(verdict => verdict is not :kept)

  // Wherever false detections fall, they're discarded and the good ones survive, if it's clear
  // which is which.
  claim every is_false: [Bool] {
    if survival.is_clear_cut(track, is_false, limits) {
      every at in 0..track.size {
        if is_false[at] {
          any discard in result.discards { discard.detection == track[at] }
        } else {
          result.keeps(track[at])
        }
      }
    }
  } by {
    survival.good_detections_survive(track, is_false, limits)
  }

  proof isolated_is_unconfirmed(track, limits)
  verdicts = screening.judge(track, limits)
  var kept = List<Detection>(), discards = List<Discard>()
  spec var positions = List<Int>()
  for at, detection in track {
    invariant are_positions_of_kept(positions, kept, track, verdicts, at)
      and detections.are_distinct(kept)

    invariant kept == kept_of(track, verdicts, at) and detections.are_in_order(kept)

    // Each detection so far has gone to just one of the two lists.
    invariant every other: Detection {
      kept.count_of(other) + discards.count(discard => discard.detection == other)
        == track[..at].count_of(other)
    }

    invariant every i in 0..at {
      if verdicts[i] is :kept {
        kept.has(track[i])
      } else {
        any discard in discards { discard.detection == track[i] }
      }
    }

    invariant every discard in discards {
      not limits.can_swim(discard.detection, discard.conflict)
        and any i in 0..track.size { verdicts[i] is :kept and track[i] == discard.conflict }
    }

    match verdicts[at] {
      :kept => {
        kept.push(detection)
        spec positions = positions + [at]
      }
      :discarded(conflict) => discards.push(Discard { detection, conflict: track[conflict] })
    }
  }

  prove every i in 1..kept.size { may_stand(kept[i - 1], kept[i], track, limits) }

  var stays = visits.split(kept, limits)
  proof visits.visits_are_distinct(kept, stays, limits)
  spec unmarked = stays
  notes.mark(edit stays, discards, limits)
  proof notes_move_no_detection(kept, stays, unmarked, limits)
  History { visits: stays, discards }
}

spec fn kept_of(track: [Detection], verdicts: [Verdict], size: Int) -> [Detection] {
  if size <= 0 or size > track.size or size > verdicts.size { return [] }
  earlier = kept_of(track, verdicts, size - 1)
  if verdicts[size - 1] is :kept { earlier + [track[size - 1]] } else { earlier }
}

// A history depends only on which detections were heard, and not on their order or repeats.
pub proof fn reading_order_is_ignored(a: [Detection], b: [Detection], limits: Limits) {
  require every detection in a { b.has(detection) }
  require every detection in b { a.has(detection) }
  claim if build(a, limits) returns first and build(b, limits) returns second { first == second }

  same_members_sorted(detections.merge(a), detections.merge(b), (x, y) => x < y)
}

// A fish that never exceeds the top speed, and is only heard within range, loses no detection and
// has no visit that's too fast.
pub proof fn real_fish_is_believed(heard: [Detection], points: [Int], limits: Limits) {
  claim if build(heard, limits) returns history
      and detections.is_swum(detections.merge(heard), points, limits) {
    history.discards.is_empty() and every visit in history.visits { not visit.notes.is_too_fast }
  }

  track = detections.merge(heard)
  if detections.is_swum(track, points, limits) and screening.judge(track, limits) returns verdicts {
    prove every at in 1..track.size { limits.can_swim(track[at - 1], track[at]) }
    prove screening.is_journey_with_strays(track, track.map(_ => false), limits)
    all_are_kept(track, verdicts, track.size)
  }
}
