// The stations along the river, their receivers and those receivers' clocks.
import ./clock { Check, Clock }
import ./detections { Detection, Meters, Range }
import ./rows { Cursor, Problem, cell, time_in }
import ./times { Time }

pub data Station { name: Text, place: Meters, range: Range }
pub data Receiver { name: Text, station: Size, clock: Clock? }

pub type River {
  pub readonly stations: List<Station>,
  pub readonly receivers: List<Receiver>,
  receivers_by_name: Map<Text, Size>,
}
  claim every i in 0..@stations.size, j in 0..i { @stations[j].name < @stations[i].name }
  claim every i, receiver in @receivers {
    receiver.station < @stations.size and @receivers_by_name.get(receiver.name) == i
  }

  claim every name, i in @receivers_by_name { i < @receivers.size and @receivers[i].name == name }

// Whether this row of the stations file names the receiver, and gives this station's name, place
// and range.
spec fn is_mooring_in(
  text: Str,
  at: Int,
  default_range: Range,
  receiver: Text,
  station: Station,
) -> Bool {
  receiver == cell(text, at, "receiver")
    and station.name == cell(text, at, "station")
    and place_in(text, at) == station.place
    and range_in(text, at, default_range) == station.range
}

// The same, of one of the river's receivers and its own station.
pub spec fn River.is_moored_by(
  self,
  receiver: Receiver,
  text: Str,
  at: Int,
  default_range: Range,
) -> Bool {
  station = @stations.get(receiver.station) else return false
  is_mooring_in(text, at, default_range, receiver.name, station)
}

pub spec fn place_in(text: Str, at: Int) -> Meters? {
  parse_kilometers(try rows.text_in(text, at, "km"))
}

pub spec fn range_in(text: Str, at: Int, default_range: Range) -> Range? {
  parse_range(try rows.text_in(text, at, "range_m"), default_range)
}

// Whether the river has just the receivers that are in the stations file, where it says they are.
pub spec fn River.has_moorings(self, text: Str, default_range: Range) -> Bool {
  (every at in 0..rows.count(text) {
    any receiver in @receivers { @is_moored_by(receiver, text, at, default_range) }
  })
    and every receiver in @receivers {
      any at in 0..rows.count(text) { @is_moored_by(receiver, text, at, default_range) }
    }
}

// Reads the stations file, which has a row for each receiver.
pub fn read_stations(text: Str, default_range: Range = 0) -> River {
  claim if succeeds {
    result.has_moorings(text, default_range) and rows.has_one_line_rows(text)
  }

  claim if succeeds {
    every receiver in result.receivers { receiver.clock is none }
  }

  // `moorings` has the name of each receiver's station.
  var stations = Map<Text, Station>(), moorings = Map<Text, Text>()
  var row = Cursor(text, ["station", "km", "receiver", "range_m"], optional: ["range_m"])
  while row.next() {
    invariant row.source == text and row.columns == ["station", "km", "receiver", "range_m"]
    invariant rows.are_one_line(text, row.done)
    invariant are_by_name(stations, moorings)
    invariant every at in 0..row.done {
      any receiver, name in moorings {
        is_mooring_in(text, at, default_range, receiver, stations[name])
      }
    }

    invariant every receiver, name in moorings {
      any at in 0..row.done {
        is_mooring_in(text, at, default_range, receiver, stations[name])
      }
    }

    (name, km, receiver) = (row.text(0), row.text(1), row.text(2))
    place = parse_kilometers(km)
      else fail row.problem("km should be a number from -1000000 to 1000000, but is \"{km}\"")

    if stations.get(name) is some(known) and known.place != place {
      fail row.problem("station {name} already has a different km")
    }

    range_m = row.text_or_blank(3)
    range = parse_range(range_m, default_range) else fail row.problem(
      "range_m should be a whole number from 0 to 100000, but is \"{range_m}\""
    )

    if stations.get_or_insert_by(name, () => Station { name, place, range }).range != range {
      fail row.problem("station {name} already has a different range")
    }

    if moorings.get_or_insert(receiver, name) != name {
      fail row.problem("receiver {receiver} is already at a different station")
    }
  }

  numbered(stations, moorings)
}

// Whether each station is filed under its own name, and each mooring names one of them.
spec fn are_by_name(stations: Map<Text, Station>, moorings: Map<Text, Text>) -> Bool {
  (every name, station in stations { station.name == name })
    and every _, name in moorings { stations.has(name) }
}

// Stations and receivers are numbered in order of name. The numbers break ties between detections,
// which mustn't depend on the order of the rows.
fn numbered(by_name: Map<Text, Station>, moorings: Map<Text, Text>) -> River {
  proved require are_by_name(by_name, moorings)
  claim every name, _ in moorings {
    any receiver in result.receivers { receiver.name == name }
  }

  claim every receiver in result.receivers {
    station = result.stations[receiver.station]
    moorings.get(receiver.name) == station.name
      and by_name.get(station.name) == station
      and receiver.clock is none
  }

  names = by_name.keys().sorted()
  stations = names.map(name => by_name[name])
  var receivers = List<Receiver>(), receivers_by_name = Map<Text, Size>()
  receiver_names = moorings.keys().sorted()
  for at, name in receiver_names {
    invariant receivers.size == at and every i, receiver in receivers {
      receiver.name == receiver_names[i]
        and receiver.clock is none
        and receiver.station < names.size
        and moorings.get(receiver.name) == names[receiver.station]
        and receivers_by_name.get(receiver.name) == i
    }

    invariant every other, i in receivers_by_name { i < at and receivers[i].name == other }

    station = names.partition_point(other => other < moorings[name])
    prove moorings.has(name)
    prove by_name.has(moorings[name])
    prove by_name.keys().has(moorings[name])
    prove names.has(moorings[name])
    prove station < names.size and names[station] == moorings[name]
    receivers_by_name[name] = receivers.size
    receivers.push(Receiver { name, station, clock: none })
  }

  prove every name, _ in moorings { receiver_names.has(name) }
  River { stations, receivers, receivers_by_name }
}

// Rounds to the nearest meter, since distances from a map often have many decimal by_name.
fn parse_kilometers(text: Str) -> Meters? {
  km = try text.to_float()
  Meters.of(try (km * 1000.0).round().to_int())
}

fn parse_range(text: Str, default_range: Range) -> Range? {
  if text.is_empty() { default_range } else { Range.of(try text.to_int()) }
}

// Whether this row of the clock checks is this check, of the receiver with this name.
pub spec fn is_check_in(text: Str, at: Int, name: Str, check: Check) -> Bool {
  cell(text, at, "receiver") == name
    and time_in(text, at, "receiver_time") == check.shown
    and time_in(text, at, "true_time") == check.actual
}

// Whether the receiver's clock has all of its own checks from the file, and no others.
pub spec fn Receiver.is_checked_by(self, text: Str) -> Bool {
  checks = if @clock is some(its_clock) { its_clock.checks } else { [] }
  are_checks_in(text, rows.count(text), @name, checks)
}

spec fn are_checks_in(text: Str, end: Int, name: Str, checks: [Check]) -> Bool {
  (every check in checks {
    any at in 0..end { is_check_in(text, at, name, check) }
  })
    and every at in 0..end {
      cell(text, at, "receiver") != name
        or any check in checks { is_check_in(text, at, name, check) }
    }
}

// Reads the clock checks. A receiver may have none, as long as it heard nothing.
pub fn River.read_clocks(edit self, text: Str) {
  claim @stations == old @stations and @receivers.size == (old @receivers).size
  claim every i, receiver in old @receivers {
    @receivers[i].name == receiver.name and @receivers[i].station == receiver.station
  }

  claim every stations: Text, default_range: Range {
    if (old self).has_moorings(stations, default_range) { @has_moorings(stations, default_range) }
  }

  claim if succeeds {
    every i, receiver in old @receivers {
      if receiver.clock is none { @receivers[i].is_checked_by(text) }
    }
  }

  claim if succeeds { rows.has_one_line_rows(text) }

  var checks = List.filled(@receivers.size, List<Check>())
  var row = Cursor(text, ["receiver", "receiver_time", "true_time"])
  while row.next() {
    invariant row.source == text and row.columns == ["receiver", "receiver_time", "true_time"]
    invariant rows.are_one_line(text, row.done)
    invariant checks.size == @receivers.size and every i, receiver in @receivers {
      are_checks_in(text, row.done, receiver.name, checks[i])
    }

    checks[@find_receiver(row, row.text(0))].push(Check { shown: row.time(1), actual: row.time(2) })
  }

  for at, edit receiver in @receivers {
    invariant @receivers.size == (old @receivers).size and every i, before in old @receivers {
      @receivers[i].name == before.name
        and @receivers[i].station == before.station
        and if i < at {
          before.clock is not none or @receivers[i].is_checked_by(text)
        } else {
          @receivers[i].clock == before.clock
        }
    }

    if checks[at].is_empty() { continue }
    receiver.clock = Clock(checks[at]) catch clock.Contradiction(e) {
      message = "the clock of receiver {receiver.name} doesn't run forward between two checks: "
        + "it showed {describe(e.first)}, and {describe(e.second)}"
      fail Problem { line: none, message }
    }
  }
}

fn describe(check: Check) -> Text {
  "{times.format(check.shown)} at {times.format(check.actual)}"
}

fn River.find_receiver(self, row: Cursor, name: Str) -> Size {
  claim if succeeds { result < @receivers.size and @receivers[result].name == name }
  claim succeeds == any receiver in @receivers { receiver.name == name }

  @receivers_by_name.get(name) else fail row.problem("receiver {name} isn't in the stations file")
}

// Whether this is what the named receiver heard when its clock showed `shown`: it's at that
// receiver's own station, and timed by that receiver's own clock.
pub spec fn River.is_heard_by(self, name: [u8], shown: Time?, detection: Detection) -> Bool {
  receiver = @receivers.get(detection.receiver) else return false
  its_clock = receiver.clock else return false
  receiver.name == name
    and detection.station == receiver.station
    and detection.place == @stations[receiver.station].place
    and detection.range == @stations[receiver.station].range
    and shown == detection.shown
    and its_clock.correct(detection.shown) == detection.time
    and detection.is_estimate != its_clock.covers(detection.shown)
}

// Places a row of a log on the river and in true time. This is the only source of detections, so
// nothing is ever judged by an uncorrected clock.
pub fn River.locate(self, row: Cursor, receiver_name: Str, shown: Time) -> Detection {
  claim every detection: Detection {
    @is_heard_by(receiver_name, shown, detection) == (succeeds and result == detection)
  }

  receiver = @find_receiver(row, receiver_name)
  station = @receivers[receiver].station
  its_clock =
    @receivers[receiver].clock else fail row.problem("receiver {receiver_name} has no clock check")

  time = its_clock.correct(shown)
    else fail row.problem("the clock checks put this time outside the years 0 to 9999")

  is_estimate = not its_clock.covers(shown)
  (place, range) = (@stations[station].place, @stations[station].range)
  Detection { time, place, station, receiver, shown, is_estimate, range }
}

// A detection's place and time, in terms of nothing but the files' rows. It has the place and range
// in its own receiver's row, and is timed by a steady drift between that receiver's checks on
// either side of it.
pub proof fn follows_own_rows(
  river: River,
  stations: Str,
  default_range: Range,
  clocks: Str,
  name: Str,
  detection: Detection,
) {
  require river.has_moorings(stations, default_range),
    every receiver in river.receivers { receiver.is_checked_by(clocks) }
  require river.is_heard_by(name, detection.shown, detection)
  claim any at in 0..rows.count(stations) { cell(stations, at, "receiver") == name }
  claim every at in 0..rows.count(stations) {
    if cell(stations, at, "receiver") == name {
      place_in(stations, at) == detection.place
        and range_in(stations, at, default_range) == detection.range
        and cell(stations, at, "station") == river.stations[detection.station].name
    }
  }

  claim every from: Check, to: Check {
    if are_next_checks(clocks, name, from, to) and from.shown <= detection.shown <= to.shown {
      clock.is_steady(from, to, detection.shown, detection.time)
    }
  }

  if river.receivers[detection.receiver].clock is some(its_clock) {
    prove every from: Check, to: Check {
      if are_next_checks(clocks, name, from, to) {
        any i in 1..its_clock.checks.size {
          its_clock.checks[i - 1] == from and its_clock.checks[i] == to
        }
      }
    } by {
      prove its_clock.checks.has(from) and its_clock.checks.has(to)
      if its_clock.checks.find(from) is some(i) and its_clock.checks.find(to) is some(j) {
        prove is_check_of(clocks, name, its_clock.checks[i + 1])
      }
    }
  }
}

pub spec fn is_check_of(text: Str, name: Str, check: Check) -> Bool {
  any at in 0..rows.count(text) { is_check_in(text, at, name, check) }
}

// Whether the file has both checks for this receiver, and none for it in between.
pub spec fn are_next_checks(text: Str, name: Str, from: Check, to: Check) -> Bool {
  is_check_of(text, name, from)
    and is_check_of(text, name, to)
    and from.shown < to.shown
    and every other: Check {
      not (is_check_of(text, name, other) and from.shown < other.shown < to.shown)
    }
}
