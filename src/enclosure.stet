// Finds the visits that began and ended during another, when the fish may only have been overheard.
import ./visits { Visit }

spec fn are_marked(visits: [Visit], enclosed: [Bool]) -> Bool {
  enclosed.size == visits.size
    and every i, visit in visits { enclosed[i] == is_enclosed(visit, visits) }
}

pub spec fn is_enclosed(visit: Visit, visits: [Visit]) -> Bool {
  any other in visits {
    other.arrival().time < visit.arrival().time and other.departure().time > visit.departure().time
  }
}

// Returns whether each of a fish's visits is enclosed.
pub fn find(visits: [Visit]) -> List<Bool> {
  proved require every i in 0..visits.size, j in 0..i {
    visits[j].arrival().time <= visits[i].arrival().time
  }

  claim are_marked(visits, result)

  // `earlier` visits arrived strictly before this one, and `latest` is the last of them to depart.
  var enclosed = List<Bool>(), earlier = 0, latest = 0
  for at, visit in visits {
    invariant 0 <= earlier <= at and 0 <= latest < max(earlier, 1)

    while visits[earlier].arrival().time < visit.arrival().time {
      invariant 0 <= earlier <= at and 0 <= latest < max(earlier, 1)
      invariant every i in 0..earlier {
        visits[i].arrival().time < visit.arrival().time
          and visits[i].departure().time <= visits[latest].departure().time
      }

      if visits[earlier].departure().time > visits[latest].departure().time { latest = earlier }
      earlier += 1
    }

    enclosed.push(earlier > 0 and visits[latest].departure().time > visit.departure().time)
  }

  enclosed
}
