// The stations along the river, their receivers and those receivers' clocks.
import ./clock { Check, Clock }
import ./detections { Detection, Meters }
import ./rows { Cursor, Problem }
import ./times { Time }

pub data Station { name: Text, place: Meters }
pub data Receiver { name: Text, station: Size, clock: Clock? }

pub type River {
  pub readonly stations: List<Station>,
  pub readonly receivers: List<Receiver>,
  receivers_by_name: Map<Text, Size>,
}

// Reads the stations file, which has a row for each receiver.
pub fn read_stations(text: Str) -> River {
  var places = Map<Text, Meters>(), moorings = Map<Text, Text>()
  var row = Cursor(text, ["station", "km", "receiver"])
  while row.next() {
    (station, km, receiver) = (row.text(0), row.text(1), row.text(2))
    place = parse_kilometers(km)
      else fail row.problem("km should be a number from -1000000 to 1000000, but is \"{km}\"")

    if places.get_or_insert(station, place) != place {
      fail row.problem("station {station} already has a different km")
    }

    if moorings.get_or_insert(receiver, station) != station {
      fail row.problem("receiver {receiver} is already at a different station")
    }
  }

  // Stations and receivers are numbered in order of name. The numbers break ties between
  // detections, which mustn't depend on the order of the rows.
  names = places.keys().sorted()
  stations = names.map(name => Station { name, place: places[name] })
  var receivers = List<Receiver>(), receivers_by_name = Map<Text, Size>()
  for name in moorings.keys().sorted() {
    station = names.partition_point(other => other < moorings[name])
    receivers_by_name[name] = receivers.size
    receivers.push(Receiver { name, station, clock: none })
  }

  River { stations, receivers, receivers_by_name }
}

// Rounds to the nearest meter, since distances from a map often have many decimal places.
fn parse_kilometers(text: Str) -> Meters? {
  km = try text.to_float()
  Meters.of(try (km * 1000.0).round().to_int())
}

// Reads the clock checks. A receiver may have none, as long as it heard nothing.
pub fn River.read_clocks(edit self, text: Str) {
  var checks = List.filled(@receivers.size, List<Check>())
  var row = Cursor(text, ["receiver", "receiver_time", "true_time"])
  while row.next() {
    checks[@find_receiver(row, row.text(0))].push(Check { shown: row.time(1), actual: row.time(2) })
  }

  for at, edit receiver in @receivers {
    if checks[at].is_empty() { continue }
    receiver.clock = Clock(checks[at]) catch clock.Contradiction(e) {
      message = "the clock of receiver {receiver.name} doesn't run forward between two checks: "
        + "it showed {describe(e.first)}, and {describe(e.second)}"
      fail Problem { line: none, message }
    }
  }
}

fn describe(check: Check) -> Text {
  "{times.format(check.shown)} at {times.format(check.actual)}"
}

fn River.find_receiver(self, row: Cursor, name: Str) -> Size {
  @receivers_by_name.get(name) else fail row.problem("receiver {name} isn't in the stations file")
}

// Places a row of a log on the river and in true time. This is the only source of detections, so
// nothing is ever judged by an uncorrected clock.
pub fn River.locate(self, row: Cursor, receiver_name: Str, shown: Time) -> Detection {
  receiver = @find_receiver(row, receiver_name)
  station = @receivers[receiver].station
  its_clock =
    @receivers[receiver].clock else fail row.problem("receiver {receiver_name} has no clock check")

  time = its_clock.correct(shown)
    else fail row.problem("the clock checks put this time outside the years 0 to 9999")

  is_estimate = not its_clock.covers(shown)
  Detection { time, place: @stations[station].place, station, receiver, shown, is_estimate }
}
