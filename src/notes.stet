// Gives each of a fish's visits its notes.
import ./detections { Limits, are_distinct }
import ./disputes
import ./enclosure
import ./history { Discard }
import ./visits { Visit }

// What a reader should know before trusting a row.
pub data Notes {
  is_too_fast: Bool = false,
  is_disputed: Bool = false,
  is_enclosed: Bool = false,
  is_estimate: Bool = false,
}

pub spec fn are_marked(visits: [Visit], discards: [Discard], limits: Limits) -> Bool {
  every visit in visits {
    visit.notes.is_too_fast
        == (visit.origin is some(from) and not limits.can_swim(from, visit.arrival()))
      and visit.notes.is_disputed == disputes.is_disputed(visit, discards)
      and visit.notes.is_enclosed == enclosure.is_enclosed(visit, visits)
  }
}

// Whether the two lists have the same visits, apart from their notes.
pub spec fn are_same_visits(a: [Visit], b: [Visit]) -> Bool {
  a.size == b.size and every i in 0..a.size {
    a[i].detections == b[i].detections
      and a[i].origin == b[i].origin
      and a[i].positions == b[i].positions
  }
}

pub fn mark(edit visits: [Visit], discards: [Discard], limits: Limits) {
  proved require every visit in visits { are_distinct(visit.detections) }
  proved require every i in 0..visits.size, j in 0..i {
    visits[j].arrival().time <= visits[i].arrival().time
  }

  claim are_marked(visits, discards, limits) and are_same_visits(visits, old visits)

  (disputed, enclosed) = (disputes.find(visits, discards), enclosure.find(visits))
  for at, edit visit in visits {
    visit.notes = Notes {
      is_too_fast: is_too_fast(visit, limits),
      is_disputed: disputed[at],
      is_enclosed: enclosed[at],
      is_estimate: depends_on_estimate(visit),
    }
  }
}

fn is_too_fast(visit: Visit, limits: Limits) -> Bool {
  visit.origin is some(from) and not limits.can_swim(from, visit.arrival())
}

// A visit's speed, and whether that's too fast, depend on when the fish was last heard before it.
fn depends_on_estimate(visit: Visit) -> Bool {
  visit.detections.any(detection => detection.is_estimate)
    or (visit.origin is some(from) and from.is_estimate)
}
