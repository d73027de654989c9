// When the good detections are sure to survive, wherever the false ones fall among them.
//
// Nothing but the numbers tells a false detection from a good one, so it can't always be so: a fish
// that's heard just twice, too far apart, could have been at either place.
import ./detections { Detection, Limits }
import ./isolation { is_isolated }
import ./screening { Verdict, judge }

part proofs/survival

// Whether the good detections are a journey that the fish could have swum, and each false one is
// isolated. The false ones may come first, last or together.
pub spec fn is_journey(track: [Detection], is_false: [Bool], limits: Limits) -> Bool {
  is_false.size == track.size
    and detections.are_in_order(track)
    and (every at in 0..track.size { not is_false[at] or is_isolated(track, at, limits) })
    and are_in_reach(track, is_false.map(it => not it), limits)
}

// Whether one fish could have made all of the chosen detections.
pub spec fn are_in_reach(track: [Detection], is_chosen: [Bool], limits: Limits) -> Bool {
  is_chosen.size == track.size and every a in 0..track.size, b in 0..track.size {
    if is_chosen[a] and is_chosen[b] { limits.can_swim(track[a], track[b]) }
  }
}

// Whether possible moves lead from one detection to a later one, either straight or by way of some
// in between.
pub spec fn leads_to(track: [Detection], from: Int, to: Int, limits: Limits) -> Bool {
  decreases to

  0 <= from <= to < track.size
    and (limits.can_swim(track[from], track[to]) or any via in from + 1..to {
      leads_to(track, from, via, limits) and limits.can_swim(track[via], track[to])
    })
}

pub spec fn are_linked(track: [Detection], a: Int, b: Int, limits: Limits) -> Bool {
  leads_to(track, a, b, limits) or leads_to(track, b, a, limits)
}

// Only a detection with a range can link two that are out of each other's reach. So where every
// range is 0, "linked" means "in reach" throughout this module.
pub proof fn only_ranges_link(track: [Detection], from: Int, to: Int, limits: Limits) {
  require detections.are_in_order(track), 0 <= from <= to < track.size
  require every at in from + 1..to { track[at].range == 0 }
  claim are_linked(track, from, to, limits) == limits.can_swim(track[from], track[to])
  decreases to

  prove every via in from + 1..to {
    if leads_to(track, from, via, limits) and limits.can_swim(track[via], track[to]) {
      limits.can_swim(track[from], track[to])
    }
  } by {
    only_ranges_link(track, from, via, limits)

    // The fish was at the station itself, so it could have passed `via` unheard.
    detections.reach_carries_on(track[from], track[via], track[to], limits)
  }
}

// Whether this is a good detection that isn't linked to some member of the group.
pub spec fn is_against(
  track: [Detection],
  is_false: [Bool],
  group: [Bool],
  at: Int,
  limits: Limits,
) -> Bool {
  is_false.size == group.size == track.size
    and 0 <= at < track.size
    and not is_false[at]
    and any member in 0..track.size { group[member] and not are_linked(track, member, at, limits) }
}

// Whether a detection that isn't isolated is against the group, or else more good detections than
// it has members.
pub spec fn is_outvoted(
  track: [Detection],
  is_false: [Bool],
  group: [Bool],
  limits: Limits,
) -> Bool {
  (any at in 0..track.size {
    is_against(track, is_false, group, at, limits) and not is_isolated(track, at, limits)
  })
    or range_list(0, track.size).count(at => is_against(track, is_false, group, at, limits))
      > group.count_of(true)
}

// Whether the group is one or more of the false detections, which are all linked to each other.
pub spec fn is_false_trail(
  track: [Detection],
  is_false: [Bool],
  group: [Bool],
  limits: Limits,
) -> Bool {
  is_false.size == group.size == track.size
    and (every a in 0..track.size, b in 0..track.size {
      if group[a] and group[b] { are_linked(track, a, b, limits) }
    })
    and group.has(true)
    and every at in 0..track.size { is_false[at] or not group[at] }
}

// Whether the detections themselves show which are false, because every false trail is outvoted.
pub spec fn is_clear_cut(track: [Detection], is_false: [Bool], limits: Limits) -> Bool {
  is_journey(track, is_false, limits) and every group: [Bool] {
    if is_false_trail(track, is_false, group, limits) {
      is_outvoted(track, is_false, group, limits)
    }
  }
}

// The false detections are then all discarded, and the good ones all survive.
pub proof fn good_detections_survive(track: [Detection], is_false: [Bool], limits: Limits) {
  require is_clear_cut(track, is_false, limits)
  claim if judge(track, limits) returns verdicts {
    every at in 0..track.size { (verdicts[at] is :kept) != is_false[at] }
  }

  if judge(track, limits) returns verdicts {
    prove screening.is_remedy(track, is_false, limits)
    prove every a in 0..track.size, b in a..track.size {
      if verdicts[a] is :kept and verdicts[b] is :kept { leads_to(track, a, b, limits) }
    } by {
      kept_are_linked(track, is_false, verdicts, a, b - 1, b, limits)
    }

    // The false detections that were kept would be a false trail, and so be outvoted.
    kept_strays = range_list(0, track.size).map(at => is_false[at] and verdicts[at] is :kept)
    prove every at in 0..track.size { kept_strays[at] == (is_false[at] and verdicts[at] is :kept) }
    prove if kept_strays.has(true) { is_false_trail(track, is_false, kept_strays, limits) }

    // Each good detection that's against them would have been discarded.
    prove every at in 0..track.size {
      if is_against(track, is_false, kept_strays, at, limits) { verdicts[at] is not :kept }
    }

    discards_add_up(track, is_false, kept_strays, verdicts, track.size, limits)
    prove not kept_strays.has(true)
  }
}

// How many good detections aren't linked to this one.
pub spec fn clash_count(track: [Detection], is_false: [Bool], stray: Int, limits: Limits) -> Int {
  range_list(0, track.size).count(at => is_clash(track, is_false, stray, at, limits))
}

pub spec fn is_clash(
  track: [Detection],
  is_false: [Bool],
  stray: Int,
  at: Int,
  limits: Limits,
) -> Bool {
  0 <= stray < track.size
    and 0 <= at < track.size
    and is_false.size == track.size
    and not is_false[at]
    and not are_linked(track, stray, at, limits)
}

// It's enough that each false detection clashes with one that isn't isolated, or with more good
// ones than there are false ones. So one that comes first or last needs two, and two that come
// together need three.
pub proof fn outnumbered_is_clear_cut(track: [Detection], is_false: [Bool], limits: Limits) {
  require is_journey(track, is_false, limits)
  require every stray in 0..track.size {
    not is_false[stray]
      or clash_count(track, is_false, stray, limits) > is_false.count_of(true)
      or any at in 0..track.size {
        is_clash(track, is_false, stray, at, limits) and not is_isolated(track, at, limits)
      }
  }

  claim is_clear_cut(track, is_false, limits)

  prove every group: [Bool] {
    if is_false_trail(track, is_false, group, limits) {
      is_outvoted(track, is_false, group, limits)
    }
  } by {
    if group.find(true) is some(stray) {
      group_is_no_better_off(track, is_false, group, stray, track.size, limits)
    }
  }
}
