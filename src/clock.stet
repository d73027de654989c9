// Turns the time on a receiver's clock into the true time.
import ./times { Time }

// What a receiver's clock showed at a known true time.
pub data Check { shown: Time, actual: Time }

pub Check is Ordered

pub fn Check.is_before(self, later: Check) -> Bool {
  @shown < later.shown and @actual < later.actual
}

pub type Clock { pub readonly checks: List<Check> }
  claim @checks.size > 0
  claim every i in 0..@checks.size, j in i + 1..@checks.size { @checks[i].is_before(@checks[j]) }

// Two checks that no clock which runs forward could give.
pub data Contradiction { first: Check, second: Check }

// The checks may be in any order, and may be repeated.
pub fn Clock.new(take checks: List<Check>) -> Clock {
  require checks.size > 0

  // Checks are only refused if no clock that runs forward could give them.
  claim succeeds
    == every a in old checks, b in old checks { (a.shown < b.shown) == (a.actual < b.actual) }
  claim if succeeds {
    every check in old checks { result.checks.has(check) }
  }

  claim if succeeds {
    every check in result.checks { (old checks).has(check) }
  }

  checks.sort()
  checks.dedup()
  for at in 1..checks.size {
    invariant every i in 0..at, j in i + 1..at { checks[i].is_before(checks[j]) }

    if not checks[at - 1].is_before(checks[at]) {
      fail Contradiction { first: checks[at - 1], second: checks[at] }
    }
  }

  Clock { checks }
}

// The milliseconds that a clock gained from one check to a later one, which is negative for a loss.
pub fn gain(from: Check, to: Check) -> Int { (to.shown - from.shown) - (to.actual - from.actual) }

// Whether a clock gained or lost more than a minute plus a thousandth of the true time between two
// checks. One of them is then probably wrong.
pub fn is_suspect(from: Check, to: Check) -> Bool {
  gain(from, to).abs() * 1000 > 60_000 * 1000 + (to.actual - from.actual)
}

// Whether this time is within the checks. If it isn't, its correction is only an estimate.
pub fn Clock.covers(self, shown: Time) -> Bool {
  claim result
    == (@checks.any(check => check.shown <= shown) and @checks.any(check => shown <= check.shown))

  @checks[0].shown <= shown <= @checks[@checks.size - 1].shown
}

// Whether `actual` is the nearest millisecond to the true time of `shown`, for a clock that drifts
// steadily from one check to the other.
pub spec fn is_steady(from: Check, to: Check, shown: Int, actual: Int) -> Bool {
  error = (actual - from.actual) * (to.shown - from.shown)
    - (shown - from.shown) * (to.actual - from.actual)
  from.shown - to.shown < 2 * error <= to.shown - from.shown
}

// Returns the true time, or none if an estimate is outside the years 0 to 9999.
//
// Outside the checks, the clock is taken to keep its average rate from the first check to the last.
// The rate between the two nearest would magnify a small slip in checks that are close together.
pub fn Clock.correct(self, shown: Time) -> Time? {
  claim every i in 1..@checks.size {
    if @checks[i - 1].shown <= shown <= @checks[i].shown {
      result is some(actual) and is_steady(@checks[i - 1], @checks[i], shown, actual)
    }
  }

  claim every check in @checks {
    if shown == check.shown { result == check.actual }
  }

  // Outside the checks, a clock keeps its average rate, or the offset of its only check.
  claim every actual: Time {
    if not @covers(shown) {
      (result == actual)
        == if @checks.size == 1 {
          actual - shown == @checks[0].actual - @checks[0].shown
        } else {
          is_steady(@checks[0], @checks[@checks.size - 1], shown, actual)
        }
    }
  }

  first = @checks[0]
  last = @checks[@checks.size - 1]
  if @checks.size == 1 { return Time.of(shown - first.shown + first.actual) }
  if not @covers(shown) { return along_line(first, last, shown) }
  if shown == first.shown { return first.actual }

  next = @checks.partition_point(check => check.shown < shown)
  along_line(@checks[next - 1], @checks[next], shown)
}

fn along_line(from: Check, to: Check, shown: Time) -> Time? {
  require from.is_before(to)
  claim if result is some(actual) { is_steady(from, to, shown, actual) }
  claim if from.shown <= shown <= to.shown {
    result is some(actual) and from.actual <= actual <= to.actual
  }

  claim if shown == from.shown { result == from.actual }
  claim if shown == to.shown { result == to.actual }

  span = i128(to.shown - from.shown)
  scaled = i128(shown - from.shown) * (to.actual - from.actual)
  rounded = (2 * scaled + span).floor_div(2 * span)
  Time.of(try Int.of(rounded + from.actual))
}

// Correcting a clock never swaps two of its detections, even outside the checks.
pub proof fn keeps_order(clock: Clock, earlier: Time, later: Time) {
  require earlier <= later
  claim if clock.correct(earlier) is some(a) and clock.correct(later) is some(b) { a <= b }

  checks = clock.checks
  if checks.size > 1 and clock.correct(earlier) is some(a) and clock.correct(later) is some(b) {
    (first, last) = (checks[0], checks[checks.size - 1])
    (i, j) = (line_of(checks, earlier), line_of(checks, later))
    (a_from, a_to) = (checks[i.0], checks[i.1])
    (b_from, b_to) = (checks[j.0], checks[j.1])

    // Either one line corrects both times, or there's a check between them that neither can cross.
    if i == j { steady_keeps_order(a_from, a_to, earlier, a, later, b) }
    stays_beside_checks(a_from, a_to, earlier, a)
    stays_beside_checks(b_from, b_to, later, b)
  }
}

// What a clock that drifts steadily between the checks shows at a true time, less `shown`, scaled
// by the time between them. So it's positive once the clock has passed `shown`, and negative
// before.
pub spec fn lead(from: Check, to: Check, actual: Int, shown: Int) -> Int {
  (from.shown - shown) * (to.actual - from.actual)
    + (actual - from.actual) * (to.shown - from.shown)
}

// Drift alone never makes a fish seem to turn around. If one receiver had heard it by the true
// time `moment`, and another didn't until a millisecond after, they're corrected to that order.
pub proof fn keeps_true_order(
  first: Clock,
  i: Int,
  first_shown: Time,
  second: Clock,
  j: Int,
  second_shown: Time,
  moment: Time,
) {
  require 0 < i < first.checks.size,
    first.checks[i - 1].shown <= first_shown <= first.checks[i].shown
  require 0 < j < second.checks.size,
    second.checks[j - 1].shown <= second_shown <= second.checks[j].shown
  require lead(first.checks[i - 1], first.checks[i], moment, first_shown) >= 0
  require lead(second.checks[j - 1], second.checks[j], moment + 1, second_shown) <= 0
  claim first.correct(first_shown) is some(a) and second.correct(second_shown) is some(b) and a < b

  // The first corrected time stays on its own side of the moment.
  if first.correct(first_shown) is some(a) {
    stays_beside_moment(first.checks[i - 1], first.checks[i], first_shown, a, moment)
  }

  // So does the second.
  if second.correct(second_shown) is some(b) {
    stays_beside_moment(second.checks[j - 1], second.checks[j], second_shown, b, moment + 1)
  }
}

// The positions of the two checks that decide a time's correction.
spec fn line_of(checks: [Check], shown: Int) -> (Int, Int) {
  if checks.size > 1 and checks[0].shown <= shown <= checks[checks.size - 1].shown {
    next = max(checks.find_where(check => check.shown >= shown) else 1, 1)
    (next - 1, next)
  } else {
    (0, checks.size - 1)
  }
}

proof fn steady_keeps_order(from: Check, to: Check, earlier: Int, a: Int, later: Int, b: Int) {
  require from.is_before(to), earlier <= later
  require is_steady(from, to, earlier, a), is_steady(from, to, later, b)
  claim a <= b
}

proof fn stays_beside_checks(from: Check, to: Check, shown: Int, actual: Int) {
  require from.is_before(to), is_steady(from, to, shown, actual)
  claim if shown <= from.shown { actual <= from.actual }
  claim if shown >= from.shown { actual >= from.actual }
  claim if shown <= to.shown { actual <= to.actual }
  claim if shown >= to.shown { actual >= to.actual }
}

proof fn stays_beside_moment(from: Check, to: Check, shown: Int, actual: Int, moment: Int) {
  require from.is_before(to), is_steady(from, to, shown, actual)
  claim if lead(from, to, moment, shown) >= 0 { actual <= moment }
  claim if lead(from, to, moment, shown) <= 0 { actual >= moment }
}
