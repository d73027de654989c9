// Finds the detections that nothing confirms, which are the only ones that may be discarded.
import ./detections { Detection, Limits, interval }

// Whether its station has no other detection within the gap, whatever was heard elsewhere.
pub spec fn is_isolated(track: [Detection], at: Int, limits: Limits) -> Bool {
  0 <= at < track.size and is_alone_before(track, at, track.size, limits)
}

spec fn is_alone_before(track: [Detection], at: Int, end: Int, limits: Limits) -> Bool {
  0 <= at < end <= track.size and every other in 0..end {
    other == at
      or track[other].station != track[at].station
      or (track[other].time - track[at].time).abs() > limits.visit_gap
  }
}

pub spec fn are_marked(track: [Detection], isolated: [Bool], limits: Limits) -> Bool {
  isolated.size == track.size
    and every at in 0..track.size { isolated[at] == is_isolated(track, at, limits) }
}

// Returns whether each detection of the track is isolated.
pub fn find(track: [Detection], limits: Limits) -> List<Bool> {
  proved require detections.are_in_order(track)
  claim are_marked(track, result, limits)

  var isolated = List.filled(track.size, true), latest_by_station = Map<Size, Size>()
  for at, detection in track {
    invariant every i in 0..track.size {
      isolated[i] == (i >= at or is_alone_before(track, i, at, limits))
    }

    invariant every station, latest in latest_by_station {
      latest < at and track[latest].station == station
    }

    invariant every i in 0..at {
      latest_by_station.get(track[i].station) is some(latest) and i <= latest
    }

    if latest_by_station.put(detection.station, at) is some(previous)
        and interval(track[previous], detection) <= limits.visit_gap {
      isolated[previous] = false
      isolated[at] = false
    }
  }

  isolated
}
