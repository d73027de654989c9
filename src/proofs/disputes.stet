// Why a tally by detection adds up to the discards against a visit.
part of disputes

spec fn is_tally(times_named: Map<Detection, Int>, discards: [Discard]) -> Bool {
  every detection: Detection {
    (times_named.get(detection) else 0) == discards.count(discard => discard.conflict == detection)
  }
}

proof fn tally_adds_up(times_named: Map<Detection, Int>, discards: [Discard], named: [Detection]) {
  require is_tally(times_named, discards), are_distinct(named)
  claim named.sum(detection => times_named.get(detection) else 0) == count_against(named, discards)

  if named.last() is some(last) {
    tally_adds_up(times_named, discards, named[..named.size - 1])
  }
}
