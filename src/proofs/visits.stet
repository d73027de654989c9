// What follows from each of a visit's detections continuing the one before.
part of visits

pub proof fn positions_rise(track: [Detection], visit: Visit, size: Int, limits: Limits) {
  require is_unbroken(track, visit, limits), 0 < size <= visit.positions.size
  claim every i in 0..size, j in 0..i { visit.positions[j] < visit.positions[i] }
  claim every i in 0..size { visit.detections[i].station == visit.arrival().station }

  if size > 1 { positions_rise(track, visit, size - 1, limits) }
}

// A detection is only continued once.
proof fn continued_is_last(track: [Detection], visit: Visit, from: Int, to: Int, limits: Limits) {
  require is_unbroken(track, visit, limits), visit.positions.has(from), visit.last() < to
  require continues(track, from, to, limits)
  claim visit.last() == from

  positions_rise(track, visit, visit.positions.size, limits)
  if visit.positions.find(from) is some(i) and i + 1 < visit.positions.size {
    prove continues(track, from, visit.positions[i + 1], limits)
  }
}
