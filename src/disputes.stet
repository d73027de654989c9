// Finds the visits that were kept at the cost of as many detections as they have. The logs can't
// settle which side is right, so a reader has to be told.
import ./detections { Detection, are_distinct }
import ./history { Discard }
import ./visits { Visit }

part proofs/disputes

// How many of the discards have a reason that names one of these detections.
pub spec fn count_against(named: [Detection], discards: [Discard]) -> Int {
  discards.count(discard => named.has(discard.conflict))
}

pub spec fn is_disputed(visit: Visit, discards: [Discard]) -> Bool {
  against = count_against(visit.detections, discards)
  against >= 2 and against >= visit.detections.size
}

spec fn are_marked(visits: [Visit], discards: [Discard], disputed: [Bool]) -> Bool {
  disputed.size == visits.size
    and every i, visit in visits { disputed[i] == is_disputed(visit, discards) }
}

// Returns whether each of a fish's visits is disputed.
pub fn find(visits: [Visit], discards: [Discard]) -> List<Bool> {
  proved require every visit in visits { are_distinct(visit.detections) }
  claim are_marked(visits, discards, result)

  var times_named = Map<Detection, Int>()
  for discard in discards { times_named.increment(discard.conflict) }

  prove every visit in visits {
    visit.detections.sum(detection => times_named.get(detection) else 0)
      == count_against(visit.detections, discards)
  } by {
    tally_adds_up(times_named, discards, visit.detections)
  }

  visits.map(visit => {
    needed = max(visit.detections.size, 2)

    // Most fish have few discards, which saves looking up the detections of their long visits.
    discards.size >= needed
      and visit.detections.sum(detection => times_named.get(detection) else 0) >= needed
  })
}
