// What follows from each of a visit's detections continuing the one before.
part of visits

pub proof fn positions_rise(track: [Detection], visit: Visit, size: Int, limits: Limits) {
  require is_unbroken(track, visit, limits), 0 < size <= visit.positions.size
  claim every i in 0..size, j in 0..i { visit.positions[j] < visit.positions[i] }
  claim every i in 0..size { visit.detections[i].station == visit.arrival().station }

  if size > 1 { positions_rise(track, visit, size - 1, limits) }
}

// A detection is only continued once.
proof fn continued_is_last(track: [Detection], visit: Visit, from: Int, to: Int, limits: Limits) {
  require is_unbroken(track, visit, limits), visit.positions.has(from), visit.last() < to
  require continues(track, from, to, limits)
  claim visit.last() == from

  positions_rise(track, visit, visit.positions.size, limits)
}

pub proof fn visits_are_distinct(track: [Detection], visits: [Visit], limits: Limits) {
  require are_visits_of(track, visits, limits), detections.are_distinct(track)
  claim every visit in visits { detections.are_distinct(visit.detections) } by {
    positions_rise(track, visit, visit.positions.size, limits)
  }
}

// Whatever is heard during a visit is either part of it, or at a station that overlaps.
proof fn others_overlap(track: [Detection], visit: Visit, i: Int, at: Int, limits: Limits) {
  require is_unbroken(track, visit, limits), 0 <= i < visit.positions.size
  require visit.first() < at <= visit.positions[i]
  claim (any from in 0..at { continues(track, from, at, limits) })
    or any own in visit.detections { overlap(own, track[at]) }

  if at <= visit.positions[i - 1] { others_overlap(track, visit, i - 1, at, limits) }
}

pub proof fn only_overlapping_run_at_once(track: [Detection], visits: [Visit], limits: Limits) {
  require are_visits_of(track, visits, limits), detections.are_in_order(track)
  claim every i in 0..visits.size, j in 0..i { may_follow(visits[j], visits[i]) } by {
    if visits[i].first() <= visits[j].last() {
      others_overlap(track, visits[j], visits[j].positions.size - 1, visits[i].first(), limits)
    }
  }
}
