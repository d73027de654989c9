// Compares whole reports with a slow model of the README's rules, which calls none of the program's
// own logic.
import time
import ./detections { Limits }
import ./report { Report }
import ./river
import ./rows { Problem }
import ./season { Season }
import ./tags

// A fish covers 1 km in two ticks, and two ticks is the longest silence within a visit.
const tick_ms = 500_000
const limits = Limits { top_speed: 1000, visit_gap: 1_000_000 }

// In order of place, then station, then name, which is how detections at one instant are ordered.
table Receiver | station: Str | km: Int {
  bay          | "Bay"        | 0
  left_one     | "Left"       | 1
  left_two     | "Left"       | 1
  right        | "Right"      | 1
  weir         | "Weir"       | 2
  lake         | "Lake"       | 6
}

// Between them, these make stations stand apart, just touch, overlap, and hear past one another.
table Hearing | range: Int {
  point       | 0
  short       | 250
  half        | 500
  over_half   | 501
  whole       | 1000
  long        | 2500
  vast        | 4000
}

// A station's is at the position of its first receiver.
type Ranges = [Hearing; 6]
const no_ranges: Ranges = [Hearing.point; 6]

fn range_of(receiver: Receiver, ranges: Ranges) -> Int {
  ranges[Int(if receiver is :left_two { Receiver.left_one } else { receiver })].range
}

type Tag = a | b
type Listed = a | b | never_heard | also_never_heard
type Tick = Int where 0 <= it <= 20
data Ping { tag: Tag, tick: Tick, receiver: Receiver }
type Pings = List<Ping> where it.size <= 10

// A row of a log, with its true time. Times are in milliseconds since the start of the season.
data Heard {
  tag: Tag,
  receiver: Receiver,
  range: Int,
  shown: Int,
  time: Int,
  is_estimate: Bool = false,
}

fn stamp(ms: Int) -> Text { time.format_ms(Moment.from_ms(1_800_000_000_000 + ms)) }

// A clock's error at the start, and the seconds that it gains each tick before and after tick 10.
data Drift { offset: i16, early: i8, late: i8 }

fn Drift.shown(self, tick: Int) -> Int {
  gained = min(tick, 10) * Int(@early) + max(tick - 10, 0) * Int(@late)
  tick * tick_ms + (Int(@offset) + gained) * 1000
}

fn hear(pings: [Ping], drifts: [Drift; 6], ranges: Ranges) -> List<Heard> {
  pings.map(ping => Heard {
    tag: ping.tag,
    receiver: ping.receiver,
    range: range_of(ping.receiver, ranges),
    shown: drifts[Int(ping.receiver)].shown(ping.tick),
    time: ping.tick * tick_ms,
  })
}

fn stations_file(ranges: Ranges) -> Text {
  lines = Receiver.all.map(
    receiver => "{receiver.station},{receiver.km},{receiver.name},{range_of(receiver, ranges)}\n"
  )
  "station,km,receiver,range_m\n{lines.join("")}"
}

fn log_file(log: [Heard]) -> Text {
  lines = log.map(row => "{row.receiver.name},{stamp(row.shown)},{row.tag.name}\n")
  "receiver,time,tag\n{lines.join("")}"
}

fn input_files(pings: [Ping], drifts: [Drift; 6], ranges: Ranges) -> [Text; 3] {
  var clocks = "receiver,receiver_time,true_time\n"
  for receiver in Receiver.all {
    for tick in [20, 0, 10] {
      shown = drifts[Int(receiver)].shown(tick)
      clocks.add("{receiver.name},{stamp(shown)},{stamp(tick * tick_ms)}\n")
    }
  }

  [stations_file(ranges), clocks, log_file(hear(pings, drifts, ranges))]
}

// The files are the stations, the clock checks and then the logs.
fn report_of(files: [Text], list: Text? = none) -> Report {
  var surveyed = river.read_stations(files[0])
  surveyed.read_clocks(files[1])
  var heard = Season(surveyed)
  for log in files[2..] { heard.read_log(log) }
  report.write(heard, limits, list.map(text => tags.read_list(text)))
}

fn apart(a: Heard, b: Heard) -> Int { 1000 * (a.receiver.km - b.receiver.km).abs() }
fn meters(a: Heard, b: Heard) -> Int { max(apart(a, b) - (a.range + b.range), 0) }

fn overlaps(a: Heard, b: Heard) -> Bool {
  a.receiver.station != b.receiver.station and apart(a, b) < a.range + b.range
}

// In each of these, `a` is the earlier.
fn is_too_fast(a: Heard, b: Heard) -> Bool { 1000 * meters(a, b) > b.time - a.time }

fn speed(a: Heard, b: Heard) -> Text {
  if meters(a, b) == 0 { return "0" }
  if a.time == b.time { return "" }
  thousandths((1_000_000 * meters(a, b) - 1) / (b.time - a.time) + 1)
}

fn thousandths(count: Int) -> Text { "{F64(count) / 1000.0}" }

// Tries every set of detections to keep, and returns the best as a flag for each.
fn model_choice(track: [Heard]) -> List<Bool> {
  is_lone = track.map(row => not track.any(other => {
    other != row
      and other.receiver.station == row.receiver.station
      and (other.time - row.time).abs() <= 2 * tick_ms
  }))

  var allowed = List<(Int, Int, Int)>()
  for set in 0..1 << track.size {
    var dropped = 0, effort = 0, is_allowed = true, previous: Int? = none
    for i, row in track {
      if ((set >> i) & 1) == 0 {
        dropped += 1
        if not is_lone[i] { is_allowed = false }
        continue
      }

      if previous is some(p) {
        if is_too_fast(track[p], row) and (is_lone[p] or is_lone[i]) { is_allowed = false }
        effort += meters(track[p], row).pow(2) * 1_000_000 / max(row.time - track[p].time, 1)
      }

      previous = i
    }

    if is_allowed { allowed.push((dropped, effort, set)) }
  }

  (_, _, best) = allowed.min() else panic("dropping every lone one is always allowed")
  List.filled_by(track.size, i => ((best >> i) & 1) == 1)
}

fn notes(too_fast: Bool, disputed: Bool, enclosed: Bool, depends_on: [Heard]) -> Text {
  var text = ""
  if too_fast { text.add(" too_fast") }
  if disputed { text.add(" disputed") }
  if enclosed { text.add(" enclosed") }
  if depends_on.any(row => row.is_estimate) { text.add(" outside_clock_checks") }
  text.trim()
}

// Goes by the words of the rows in discards.csv, as a reader would.
fn is_disputed(visit: [Heard], discards: [Text]) -> Bool {
  names = visit.map(row => "{row.receiver.station} at {stamp(row.time)}")
  against = discards.count(discard => names.any(name => discard.contains(name)))
  against >= 2 and against >= visit.size
}

// Returns the visit that begins with the first of these.
fn model_visit(rest: [Heard]) -> List<Heard> {
  var visit: List<Heard> = [rest[0]]
  for row in rest[1..] {
    if row.time - visit[visit.size - 1].time > 2 * tick_ms { break }
    if row.receiver.station == rest[0].receiver.station {
      visit.push(row)
    } else if not overlaps(rest[0], row) {
      break
    }
  }

  visit
}

fn model_visits(kept: [Heard], discards: [Text]) -> List<Text> {
  // Each has the position of its first detection.
  var visits = List<(Int, List<Heard>)>()
  for i, row in kept {
    if not visits.any(((_, visit)) => visit.has(row)) { visits.push((i, model_visit(kept[i..]))) }
  }

  List.filled_by(visits.size, number => {
    (at, visit) = visits[number]
    (first, last) = (visit[0], visit[visit.size - 1])
    place = "{first.receiver.station},{first.receiver.km}"
    stay = "{stamp(first.time)},{stamp(last.time)},{visit.size}"
    move = if at > 0 and not overlaps(kept[at - 1], first) {
      speed(kept[at - 1], first)
    } else {
      ""
    }

    note = notes(
      at > 0 and is_too_fast(kept[at - 1], first),
      is_disputed(visit, discards),
      visits.any(
        ((_, other)) => other[0].time < first.time and other.any(row => row.time > last.time)
      ),
      visit + kept[..at].last_items(1),  // The speed depends on when the fish was last heard.
    )

    "{first.tag.name},{number + 1},{place},{stay},{move},{note}\n"
  })
}

// `earlier` is the number of kept detections that come before the discarded one.
fn model_discard(row: Heard, kept: [Heard], earlier: Int) -> Text {
  is_too_soon = earlier > 0 and is_too_fast(kept[earlier - 1], row)
  conflict = kept[if is_too_soon { earlier - 1 } else { earlier }]
  (from, to, direction) = if is_too_soon { (conflict, row, "from") } else { (row, conflict, "to") }
  (km, other) =
    (thousandths(meters(from, to)), "{conflict.receiver.station} at {stamp(conflict.time)}")
  reason = if from.time == to.time {
    "the fish was {km} km away at the same instant ({other})"
  } else {
    "{km} km {direction} {other} in {thousandths(to.time - from.time)} s "
      + "needs {speed(from, to)} m/s (top speed 1 m/s)"
  }

  place = "{row.receiver.station},{row.receiver.km}"
  "{row.tag.name},{place},{stamp(row.time)},{row.receiver.name},{stamp(row.shown)},"
    + "isolated: {reason},{notes(false, false, false, [row, conflict])}\n"
}

fn is_own(tag: Str, list: List<Listed>?) -> Bool {
  listed = list else return true
  listed.any(entry => entry.name == tag)
}

fn model_tags_line(log: [Heard], list: List<Listed>?) -> Text {
  listed = list else return ""
  unheard =
    Listed.all.count(entry => listed.has(entry) and not log.any(row => row.tag.name == entry.name))
  strangers = Tag.all.count(tag => log.any(row => row.tag == tag) and not is_own(tag.name, list))
  "Tags: {unheard} listed but not heard, {strangers} heard but not listed\n"
}

fn model_report(log: [Heard], ranges: Ranges, list: List<Listed>? = none) -> Report {
  var unlisted = List<Text>()
  var visits = List<Text>(), discards = List<Text>(), fish = 0, kept_count = 0, repeats = 0
  for tag in Tag.all {
    heard = log.filter(row => row.tag == tag)
    var track = heard.sorted_by(row => (row.time, Int(row.receiver), row.shown))
    track.dedup()
    is_kept = model_choice(track)
    var kept = List<Heard>()
    for i, row in track {
      if is_kept[i] { kept.push(row) }
    }

    for i, row in track {
      if not is_kept[i] {
        discards.push(model_discard(row, kept, is_kept[..i].count(it => it)))
      }
    }

    its_visits = model_visits(kept, discards.filter(row => row.starts_with("{tag.name},")))
    if is_own(tag.name, list) {
      visits.append(its_visits)
      if not heard.is_empty() { fish += 1 }
    } else {
      unlisted.append(its_visits)
    }

    kept_count += kept.size
    repeats += heard.size - track.size
  }

  too_fast = visits.count(visit => visit.contains("too_fast"))
  disputed = visits.count(visit => visit.contains("disputed"))
  estimates = visits.count(visit => visit.contains("outside_clock_checks"))
  enclosed = visits.count(visit => visit.contains("enclosed"))
  has_ranges = Receiver.all.any(receiver => range_of(receiver, ranges) > 0)
  headings = "tag,visit,station,km,arrived,departed,detections,speed_m_s,notes\n"
  Report {
    histories: headings + visits.join(""),
    unlisted: if list is none { none } else { headings + unlisted.join("") },
    discards: "tag,station,km,time,receiver,receiver_time,reason,notes\n" + discards.join(""),
    summary: "Fish: {fish}\n"
      + "Detections: {kept_count} kept, {discards.size} discarded, {repeats} repeated\n"
      + "Visits: {visits.size}, with {too_fast} marked too_fast, {disputed} marked disputed "
      + "and {estimates} marked outside_clock_checks\n"
      + (if has_ranges { "Enclosed visits: {enclosed}\n" } else { "" })
      + model_tags_line(log, list),
  }
}

// The model knows the true times, while the program is given drifting clocks.
test "the report matches the model, however the clocks drift" (
  pings: Pings,
  drifts: [Drift; 6],
  drawn: Ranges,
) {
  ranges = each(no_ranges, drawn)
  actual = report_of(input_files(pings, drifts, ranges))
  expect actual == model_report(hear(pings, drifts, ranges), ranges)
  expect report_of(input_files(pings.reversed(), drifts, ranges)) == actual
}

// At this tick by the receiver's clock, the true time was `error` milliseconds later. A drift
// between two of these is seldom a whole number of milliseconds, and is sometimes exactly a half.
data Check { tick: Tick, error: i16 }
type Checks = List<Check> where 1 <= it.size <= 4

// A ping that's `delay` milliseconds after its tick by the receiver's clock.
data LoosePing { ping: Ping, delay: i8 }
type LoosePings = List<LoosePing> where it.size <= 8

// Returns the checks in order, with just the first one for each tick.
fn distinct(checks: [Check]) -> List<Check> {
  var sorted = checks.sorted_by(check => check.tick)
  sorted.dedup_by(check => check.tick)
  sorted
}

fn model_correct(loose: LoosePing, checks: [Check], ranges: Ranges) -> Heard {
  shown = loose.ping.tick * tick_ms + loose.delay
  before = checks.filter(check => check.tick * tick_ms <= shown)
  after = checks.filter(check => check.tick * tick_ms >= shown)
  is_estimate = before.is_empty() or after.is_empty()
  from = if is_estimate { checks[0] } else { before[before.size - 1] }
  to = if is_estimate { checks[checks.size - 1] } else { after[0] }
  drift = if from == to {
    0.0
  } else {
    F64((Int(to.error) - from.error) * (shown - from.tick * tick_ms))
      / F64((to.tick - from.tick) * tick_ms)
  }

  rounded = (drift + 0.5).floor().to_int() else panic("the drift is small")
  Heard {
    tag: loose.ping.tag,
    receiver: loose.ping.receiver,
    range: range_of(loose.ping.receiver, ranges),
    shown,
    time: shown + from.error + rounded,
    is_estimate,
  }
}

test "the report matches the model, for any checks, overlap of logs and list of tags" (
  pings: LoosePings,
  checks: [Checks; 6],
  cut: u8,
  overlap: u8,
  drawn: Ranges,
  listed: List<Listed>,
) {
  ranges = each(no_ranges, drawn)
  var clocks = "receiver,receiver_time,true_time\n"
  for receiver in Receiver.all {
    for check in distinct(checks[Int(receiver)]).reversed() {
      shown = check.tick * tick_ms
      clocks.add("{receiver.name},{stamp(shown)},{stamp(shown + check.error)}\n")
    }
  }

  heard =
    pings.map(loose => model_correct(loose, distinct(checks[Int(loose.ping.receiver)]), ranges))
  at = Int(cut) % (heard.size + 1)
  (first, second) = (heard.first_items(at + Int(overlap) % 3), heard[at..])
  expected = model_report(first + second, ranges)
  expect report_of([stations_file(ranges), clocks, log_file(first), log_file(second)]) == expected
  expect report_of([stations_file(ranges), clocks, log_file(second), log_file(first)]) == expected

  list_file = "tag\n" + listed.map(entry => "{entry.name}\n").join("")
  expect report_of([stations_file(ranges), clocks, log_file(first), log_file(second)], list_file)
    == model_report(first + second, ranges, listed)
}

type File = Int where 0 <= it < 3

test "a damaged input is read or refused, but never panics" (
  pings: Pings,
  drifts: [Drift; 6],
  ranges: Ranges,
  file: File,
  position: u16,
  new_byte: u8?,
) {
  var files = input_files(pings, drifts, ranges), bytes = copy files[file].bytes
  at = Int(position) % bytes.size
  if new_byte is some(byte) { bytes[at] = byte } else { bytes.truncate(at) }
  files[file] = bytes.utf8_lossy()
  _ = report_of(files) catch Problem(problem) { expect not problem.message.is_empty() }
}
