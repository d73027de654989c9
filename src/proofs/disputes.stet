// Why a tally by detection adds up to the discards against a visit.
part of disputes

spec fn is_tally(times_named: Map<Detection, Int>, discards: [Discard]) -> Bool {
  every detection: Detection {
    (times_named.get(detection) else 0) == discards.count(discard => discard.conflict == detection)
  }
}

proof fn tally_adds_up(times_named: Map<Detection, Int>, discards: [Discard], named: [Detection]) {
  require is_tally(times_named, discards), are_distinct(named)
  claim named.sum(detection => times_named.get(detection) else 0) == count_against(named, discards)

  if named.last() is some(last) {
    tally_adds_up(times_named, discards, named[..named.size - 1])
    one_more_named(named[..named.size - 1], last, discards)
    prove named[..named.size - 1] + [last] == named
  }
}

proof fn one_more_named(named: [Detection], next: Detection, discards: [Discard]) {
  require not named.has(next)
  claim count_against(named + [next], discards)
    == count_against(named, discards) + discards.count(discard => discard.conflict == next)

  if discards.size > 0 { one_more_named(named, next, discards[..discards.size - 1]) }
}
