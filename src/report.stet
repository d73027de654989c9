// Writes every fish's history and discards as CSV, with a summary and warnings for the terminal.
import csv
import ./clock { Check }
import ./detections { Detection, Limits, distance, interval, overlap }
import ./history { Discard, History }
import ./notes { Notes }
import ./river { River }
import ./season { Fish, Season }
import ./tags { TagList }
import ./times
import ./visits { Visit }

// `unlisted` is none if there's no list of tags.
pub data Report { histories: Text, unlisted: Text?, discards: Text, summary: Text }

// A file of histories, with the totals of the fish that are in it.
data Sheet { text: Text, totals: Totals = Totals {} }

data Totals {
  fish: Int = 0,
  visits: Int = 0,
  kept: Int = 0,
  discarded: Int = 0,
  too_fast: Int = 0,
  disputed: Int = 0,
  enclosed: Int = 0,
  estimated: Int = 0,
}

const history_columns: List<Text> = [
  "tag", "visit", "station", "km", "arrived", "departed", "detections", "speed_m_s", "notes",
]

const discard_columns: List<Text> = [
  "tag", "station", "km", "time", "receiver", "receiver_time", "reason", "notes",
]

// Without a list, every tag is one of the study's own.
pub fn write(take season: Season, limits: Limits, list: TagList? = none) -> Report {
  claim (result.unlisted is none) == (list is none)

  (river, rows_read) = (season.river, season.rows_read())
  all_fish = season.into_fish(limits)
  (own, others) = tabulate_histories(river, all_fish, list)
  has_ranges = river.stations.any(station => station.range > 0)
  var summary = own.totals.summary(others.totals, rows_read, has_ranges)
  if list is some(listed) {
    unheard = listed.count_unheard(all_fish.map(fish => fish.tag))
    summary.add("Tags: {unheard} listed but not heard, {others.totals.fish} heard but not listed\n")
  }

  Report {
    histories: own.text,
    unlisted: if list is none { none } else { others.text },
    discards: tabulate_discards(river, all_fish, limits),
    summary,
  }
}

// The files are the same to the byte, whichever log is read first. They don't even depend on which
// log a row is in, or how often it's repeated.
pub proof fn reading_order_is_ignored(a: Season, b: Season, limits: Limits, list: TagList?) {
  require season.have_same_rows(a, b)
  claim if write(a, limits, list) returns first and write(b, limits, list) returns second {
    first.histories == second.histories
      and first.unlisted == second.unlisted
      and first.discards == second.discards
  }

  season.same_rows_give_same_fish(a, b, limits)
}

// A list only chooses which file each fish's rows go in. No row is lost, repeated, changed or put
// out of order, and the discards stay as they are.
pub proof fn list_only_divides_histories(heard: Season, limits: Limits, list: TagList) {
  claim if write(heard, limits) returns whole
      and write(heard, limits, list) returns divided
      and heard.into_fish(limits) returns all_fish {
    whole.histories.bytes == file_of(heard.river, all_fish)
      and divided.histories.bytes
        == file_of(heard.river, all_fish.filter(fish => list.has(fish.tag)))
      and divided.unlisted is some(unlisted)
      and unlisted.bytes == file_of(heard.river, all_fish.filter(fish => not list.has(fish.tag)))
      and divided.discards == whole.discards
  }
}

// The headings, and then the rows of each of these fish in turn.
pub spec fn file_of(river: River, its_fish: [Fish]) -> [u8] {
  history_headings().bytes + its_fish.flat_map(fish => history_rows(river, fish).bytes)
}

// Returns a line for each suspect pair of clock checks, by receiver name and then by time.
pub fn clock_warnings(river: River) -> List<Text> {
  var warnings = List<Text>()
  for receiver in river.receivers {
    its_clock = receiver.clock else continue
    for at in 1..its_clock.checks.size {
      (from, to) = (its_clock.checks[at - 1], its_clock.checks[at])
      if clock.is_suspect(from, to) { warnings.push(clock_warning(receiver.name, from, to)) }
    }
  }

  warnings
}

fn clock_warning(receiver: Str, from: Check, to: Check) -> Text {
  gain = clock.gain(from, to)
  verb = if gain > 0 { "gained" } else { "lost" }
  "warning: the clock of receiver {receiver} {verb} {thousandths(gain.abs())} seconds "
    + "between its checks at {times.format(from.actual)} and {times.format(to.actual)}"
}

// Returns the histories of the study's own fish, and then those of the others.
fn tabulate_histories(river: River, all_fish: [Fish], list: TagList?) -> (Sheet, Sheet) {
  claim are_divided(result.0, result.1, river, all_fish, list)

  var own = Sheet { text: history_headings() }, others = Sheet { text: history_headings() }
  for at, fish in all_fish {
    invariant are_divided(own, others, river, all_fish[..at], list)

    edit sheet = if list is some(listed) and not listed.has(fish.tag) { others } else { own }
    sheet.text.add(history_rows(river, fish))
    sheet.totals.add_fish(fish.history)
  }

  (own, others)
}

spec fn are_divided(
  own: Sheet,
  others: Sheet,
  river: River,
  all_fish: [Fish],
  list: TagList?,
) -> Bool {
  listed = list else return own.text.bytes == file_of(river, all_fish)
  own.text.bytes == file_of(river, all_fish.filter(fish => listed.has(fish.tag)))
    and others.text.bytes == file_of(river, all_fish.filter(fish => not listed.has(fish.tag)))
}

pub fn history_headings() -> Text {
  var writer = new_writer()
  writer.write_row(history_columns)
  writer.take_text()
}

fn history_rows(river: River, fish: Fish) -> Text {
  var writer = new_writer()
  for at, visit in fish.history.visits {
    writer.write_row(visit_row(river, fish.tag, at + 1, visit))
  }

  writer.take_text()
}

fn tabulate_discards(river: River, all_fish: [Fish], limits: Limits) -> Text {
  var writer = new_writer()
  writer.write_row(discard_columns)
  for fish in all_fish {
    for discard in fish.history.discards {
      writer.write_row(discard_row(river, fish.tag, discard, limits))
    }
  }

  writer.take_text()
}

// These files get opened in spreadsheets, so a garbled tag mustn't run there as a formula.
fn new_writer() -> csv.Writer { csv.Writer.for_people(',', line_ending: :lf) }

fn visit_row(river: River, tag: Str, number: Int, visit: Visit) -> List<Text> {
  arrival = visit.arrival()
  speed = if visit.origin is some(from) and not overlap(from, arrival) {
    speed_between(from, arrival)
  } else {
    none
  }

  [
    tag,
    "{number}",
    river.stations[arrival.station].name,
    thousandths(arrival.place),
    times.format(arrival.time),
    times.format(visit.departure().time),
    "{visit.detections.size}",
    if speed is some(known) { thousandths(known) } else { "" },
    notes_cell(visit.notes),
  ]
}

fn discard_row(river: River, tag: Str, discard: Discard, limits: Limits) -> List<Text> {
  detection = discard.detection
  [
    tag,
    river.stations[detection.station].name,
    thousandths(detection.place),
    times.format(detection.time),
    river.receivers[detection.receiver].name,
    times.format(detection.shown),
    reason(river, discard, limits),
    notes_cell(Notes { is_estimate: detection.is_estimate or discard.conflict.is_estimate }),
  ]
}

fn reason(river: River, discard: Discard, limits: Limits) -> Text {
  (detection, conflict) = (discard.detection, discard.conflict)
  other = "{river.stations[conflict.station].name} at {times.format(conflict.time)}"
  km = thousandths(distance(detection, conflict))
  speed = speed_between(detection, conflict)
    else return "isolated: the fish was {km} km away at the same instant ({other})"

  direction = if conflict.time < detection.time { "from" } else { "to" }
  "isolated: {km} km {direction} {other} in {thousandths(interval(detection, conflict))} s "
    + "needs {thousandths(speed)} m/s (top speed {thousandths(limits.top_speed)} m/s)"
}

// Returns millimeters per second, or none for two places at one instant. It's rounded up, so that
// an impossible speed never prints as the top speed.
fn speed_between(a: Detection, b: Detection) -> Int? {
  claim every limits: Limits {
    limits.can_swim(a, b) == (result is some(speed) and speed <= limits.top_speed)
  }

  if distance(a, b) == 0 { return 0 }
  if interval(a, b) == 0 { return none }
  (distance(a, b) * 1_000_000).ceil_div(interval(a, b))
}

type Thousandths = Decimal(3)

fn thousandths(count: Int) -> Text { Thousandths.units(count).text().without_trailing_zeros() }

fn notes_cell(notes: Notes) -> Text {
  var words = List<Text>()
  if notes.is_too_fast { words.push("too_fast") }
  if notes.is_disputed { words.push("disputed") }
  if notes.is_enclosed { words.push("enclosed") }
  if notes.is_estimate { words.push("outside_clock_checks") }
  words.join(" ")
}

fn Totals.add_fish(edit self, its_history: History) {
  @fish += 1
  @discarded += its_history.discards.size
  for visit in its_history.visits { @add_visit(visit) }
}

fn Totals.add_visit(edit self, visit: Visit) {
  @visits += 1
  @kept += visit.detections.size
  if visit.notes.is_too_fast { @too_fast += 1 }
  if visit.notes.is_disputed { @disputed += 1 }
  if visit.notes.is_enclosed { @enclosed += 1 }
  if visit.notes.is_estimate { @estimated += 1 }
}

// Only the line about detections counts the other tags too.
fn Totals.summary(self, others: Totals, rows_read: Int, has_ranges: Bool) -> Text {
  (kept, discarded) = (@kept + others.kept, @discarded + others.discarded)
  marks = "{@too_fast} marked too_fast, {@disputed} marked disputed "
    + "and {@estimated} marked outside_clock_checks"
  lines = """
    Fish: {@fish}
    Detections: {kept} kept, {discarded} discarded, {rows_read - kept - discarded} repeated
    Visits: {@visits}, with {marks}

    """
  if has_ranges { "{lines}Enclosed visits: {@enclosed}\n" } else { lines }
}
