// Groups a fish's detections into visits to stations.
import ./detections { Detection, Limits }

pub data Visit { detections: List<Detection> } where detections.size > 0

pub fn Visit.arrival(self) -> Detection { @detections[0] }
pub fn Visit.departure(self) -> Detection { @detections[@detections.size - 1] }

pub spec fn is_unbroken(visit: Visit, limits: Limits) -> Bool {
  every i in 1..visit.detections.size {
    limits.is_same_visit(visit.detections[i - 1], visit.detections[i])
  }
}

// Whether the detections on both sides of this one are at other stations, or further off in time
// than the gap. `split` shows that these are just the detections that make a visit alone.
pub spec fn stands_alone(track: [Detection], at: Int, limits: Limits) -> Bool {
  0 <= at < track.size and every other in [at - 1, at + 1] {
    not (0 <= other < track.size)
      or track[other].station != track[at].station
      or (track[other].time - track[at].time).abs() > limits.visit_gap
  }
}

// A visit ends when the fish is heard at another station, or after a silence longer than the gap.
pub fn split(track: [Detection], limits: Limits) -> List<Visit> {
  claim result.flat_map(visit => visit.detections) == track
  claim every visit in result { is_unbroken(visit, limits) }
  claim every i in 1..result.size {
    not limits.is_same_visit(result[i - 1].departure(), result[i].arrival())
  }

  claim every at in 0..track.size {
    if stands_alone(track, at, limits) {
      any visit in result { visit.detections == [track[at]] }
    }
  }

  claim every visit in result {
    if visit.detections.size == 1 {
      any at in 0..track.size {
        track[at] == visit.arrival() and stands_alone(track, at, limits)
      }
    }
  }

  claim if detections.are_distinct(track) {
    every visit in result { detections.are_distinct(visit.detections) }
  }

  // Each move from one visit to the next is a move in the track.
  claim every i in 1..result.size {
    any at in 1..track.size {
      track[at - 1] == result[i - 1].departure() and track[at] == result[i].arrival()
    }
  }

  var visits = List<Visit>(), start = 0
  for at in 0..track.size {
    invariant 0 <= start <= at and (at < track.size or start == at)

    // The visit that's under way begins at `start`, and is unbroken so far.
    invariant if 0 < start < track.size { not limits.is_same_visit(track[start - 1], track[start]) }

    invariant visits.flat_map(visit => visit.detections) == track[..start]
    invariant every i in start + 1..min(at + 1, track.size) {
      limits.is_same_visit(track[i - 1], track[i])
    }

    invariant if visits.last() is some(last) and start < track.size {
      not limits.is_same_visit(last.departure(), track[start])
    }

    end = at + 1
    if end < track.size and limits.is_same_visit(track[at], track[end]) { continue }
    visits.push(Visit { detections: copy track[start..end] })
    start = end
  }

  visits
}
