// Groups a fish's detections into visits to stations.
import ./detections { Detection, Limits, interval, overlap }
import ./notes { Notes }

part proofs/visits

pub data Visit {
  detections: List<Detection>,
  origin: Detection? = none,  // The fish's last detection before these, whichever visit it's in.
  notes: Notes = Notes {},  // These are blank until `notes.mark` has seen the whole history.
  positions: ProofOnly<List<Int>> = proof_only([]),  // Where the detections are in the track.
} where detections.size > 0

pub fn Visit.arrival(self) -> Detection { @detections[0] }
pub fn Visit.departure(self) -> Detection { @detections[@detections.size - 1] }

// Whether `to` comes next after `from` in one visit. A visit ends after a silence at its own
// station that's longer than the gap, or when the fish is heard at a station that doesn't overlap
// its own.
pub spec fn continues(track: [Detection], from: Int, to: Int, limits: Limits) -> Bool {
  0 <= from < to < track.size
    and limits.is_same_visit(track[from], track[to])
    and every at in from + 1..to { overlap(track[from], track[at]) }
}

// Whether these are the track's visits, in order of their first detections. Each goes on for just
// as long as `continues` says.
pub spec fn are_visits_of(track: [Detection], visits: [Visit], limits: Limits) -> Bool {
  (every visit in visits {
    is_unbroken(track, visit, limits) and is_over(track, visit, track.size, limits)
  })
    and (every i in 0..visits.size, j in 0..i { visits[j].first() < visits[i].first() })
    and every at in 0..track.size {
      any visit in visits { visit.positions.has(at) }
    }
}

pub spec fn Visit.first(self) -> Int { @positions.first() else -1 }
pub spec fn Visit.last(self) -> Int { @positions.last() else -1 }

// Whether the visit's first detection continues no other, and each of the rest continues the last.
pub spec fn is_unbroken(track: [Detection], visit: Visit, limits: Limits) -> Bool {
  visit.positions.size == visit.detections.size
    and (every i, at in visit.positions {
      0 <= at < track.size and visit.detections[i] == track[at]
    })
    and (every i in 1..visit.positions.size {
      continues(track, visit.positions[i - 1], visit.positions[i], limits)
    })
    and (every from in 0..visit.first() { not continues(track, from, visit.first(), limits) })
    and visit.origin == track.get(visit.first() - 1)
}

// Whether no detection before `end` continues the visit.
pub spec fn is_over(track: [Detection], visit: Visit, end: Int, limits: Limits) -> Bool {
  every to in 0..end { not continues(track, visit.last(), to, limits) }
}

// Whether the earlier visit was over when the later one began, or else their stations overlap.
pub spec fn may_follow(earlier: Visit, later: Visit) -> Bool {
  earlier.departure().time <= later.arrival().time
    or any own in earlier.detections { overlap(own, later.arrival()) }
}

pub spec fn count_in(visits: [Visit], detection: Detection) -> Int {
  visits.sum(visit => visit.detections.count_of(detection))
}

pub fn split(track: [Detection], limits: Limits) -> List<Visit> {
  proved require detections.are_in_order(track)
  claim are_visits_of(track, result, limits)
  claim every detection: Detection { count_in(result, detection) == track.count_of(detection) }

  previous = predecessors(track, limits)
  var visits = List<Visit>(), visit_of = List<Int>()
  for at, detection in track {
    invariant visit_of.size == at and every i in 0..at {
      0 <= visit_of[i] < visits.size and visits[visit_of[i]].positions.has(i)
    }

    invariant every number, visit in visits {
      0 <= visit.first() <= visit.last() < at and visit_of[visit.last()] == number
    }

    invariant every visit in visits { is_unbroken(track, visit, limits) }
    invariant every visit in visits { is_over(track, visit, at, limits) }
    invariant every i in 0..visits.size, j in 0..i { visits[j].first() < visits[i].first() }
    invariant every other: Detection { count_in(visits, other) == track[..at].count_of(other) }

    if previous[at] is some(from) {
      number = visit_of[from]
      proof continued_is_last(track, visits[number], from, at, limits)
      visits[number].detections.push(detection)
      visits[number].positions = proof_only(visits[number].positions + [at])
      visit_of.push(number)
    } else {
      visit_of.push(visits.size)
      visits.push(Visit {
        detections: [detection],
        origin: track.get(at - 1),
        positions: proof_only([at]),
      })
    }
  }

  visits
}

// Returns the position of the detection that each one continues, or none if it begins a visit.
fn predecessors(track: [Detection], limits: Limits) -> List<Size?> {
  proved require detections.are_in_order(track)
  claim result.size == track.size and every to in 0..track.size, from: Size {
    (result[to] == from) == continues(track, from, to, limits)
  }

  // `open` has the latest detection of each visit that's under way.
  var previous = List<Size?>(), open = List<Size>()
  for at, detection in track {
    invariant previous.size == at and every to in 0..at, from: Size {
      (previous[to] == from) == continues(track, from, to, limits)
    }

    invariant every from: Size {
      open.has(from)
        == (from < at
          and track[at - 1].time - track[from].time <= limits.visit_gap
          and every i in from + 1..at { overlap(track[from], track[i]) })
    }

    previous.push(open.first_where(from => limits.is_same_visit(track[from], detection)))
    open.retain(
      from => overlap(track[from], detection)
        and interval(track[from], detection) <= limits.visit_gap
    )
    open.push(at)
  }

  previous
}
