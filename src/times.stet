// Times as they're written in the input and output files.
import time

// Milliseconds since 1970 in UTC, for the years 0 to 9999.
pub type Time = Int where time.min_millis <= it <= time.max_millis

// Reads a time such as 2026-05-01 06:30:00. It may have a T for the space, a fraction of a second
// and an offset. Receivers seldom write an offset, so a time without one is in UTC.
pub fn parse(text: Str) -> Time? {
  moment = try (time.parse(text) else time.parse("{text}Z"))
  Time.of(moment.ms())
}

pub fn format(at: Time) -> Text { time.format_ms(Moment.from_ms(at)) }
