// Compares whole reports with a slow model of the README's rules, which calls none of the program's
// own logic. The model knows the true times, while the program is given drifting clocks.
import csv
import time
import ./detections { Limits }
import ./report { Report }
import ./river
import ./rows { Problem }
import ./season { Season }

// A fish covers 1 km in two ticks, and two ticks is the longest silence within a visit.
const tick_seconds = 500
const limits = Limits { top_speed: 1000, visit_gap: 1_000_000 }

// In order of place, then station, then name, which is how detections at one instant are ordered.
table Receiver | station: Str | km: Int {
  bay          | "Bay"        | 0
  left_one     | "Left"       | 1
  left_two     | "Left"       | 1
  right        | "Right"      | 1
  weir         | "Weir"       | 2
  lake         | "Lake"       | 6
}

type Tag = a | b
type Tick = Int where 0 <= it <= 20
data Ping { tag: Tag, tick: Tick, receiver: Receiver }
type Pings = List<Ping> where it.size <= 10

// A clock's error at the start, and the seconds that it gains each tick before and after tick 10.
data Drift { offset: i16, early: i8, late: i8 }

fn stamp(second: Int) -> Text { time.format_ms(Moment.from_seconds(1_800_000_000 + second)) }

fn Drift.shown(self, tick: Int) -> Text {
  gained = min(tick, 10) * Int(@early) + max(tick - 10, 0) * Int(@late)
  stamp(tick * tick_seconds + Int(@offset) + gained)
}

fn input_files(pings: [Ping], drifts: [Drift; 6]) -> [Text; 3] {
  var stations = "station,km,receiver\n", clocks = "receiver,receiver_time,true_time\n"
  for receiver in Receiver.all {
    stations.add("{receiver.station},{receiver.km},{receiver.name}\n")
    for tick in [20, 0, 10] {
      clocks.add(
        "{receiver.name},{drifts[Int(receiver)].shown(tick)},{stamp(tick * tick_seconds)}\n"
      )
    }
  }

  var log = "receiver,time,tag\n"
  for ping in pings {
    log.add("{ping.receiver.name},{drifts[Int(ping.receiver)].shown(ping.tick)},{ping.tag.name}\n")
  }

  [stations, clocks, log]
}

fn report_of(files: [Text; 3]) -> Report {
  var surveyed = river.read_stations(files[0])
  surveyed.read_clocks(files[1])
  var heard = Season(surveyed)
  heard.read_log(files[2])
  report.write(heard, limits)
}

fn continues(a: Ping, b: Ping) -> Bool {
  a.receiver.station == b.receiver.station and b.tick - a.tick <= 2
}

fn is_too_fast(a: Ping, b: Ping) -> Bool {
  2 * (a.receiver.km - b.receiver.km).abs() > b.tick - a.tick
}

// Tries every set of detections to keep, and returns the best as a flag for each.
fn model_choice(track: [Ping]) -> List<Bool> {
  is_lone = List.filled_by(track.size, i => {
    not (i > 0 and continues(track[i - 1], track[i]))
      and not (i + 1 < track.size and continues(track[i], track[i + 1]))
  })

  var allowed = List<(Int, Int, Int)>()
  for set in 0..1 << track.size {
    var dropped = 0, effort = 0, is_allowed = true, previous: Int? = none
    for i, ping in track {
      if ((set >> i) & 1) == 0 {
        dropped += 1
        if not is_lone[i] { is_allowed = false }
        continue
      }

      if previous is some(p) {
        if is_too_fast(track[p], ping) and (is_lone[p] or is_lone[i]) { is_allowed = false }
        meters = 1000 * (ping.receiver.km - track[p].receiver.km)
        effort += meters * meters * 1_000_000
          / max((ping.tick - track[p].tick) * tick_seconds * 1000, 1)
      }

      previous = i
    }

    if is_allowed { allowed.push((dropped, effort, set)) }
  }

  (_, _, best) = allowed.min() else panic("keeping only the longer visits is always allowed")
  List.filled_by(track.size, i => ((best >> i) & 1) == 1)
}

fn model_visits(kept: [Ping]) -> List<Text> {
  var visits = List<Text>(), first = 0
  for i, ping in kept {
    if i + 1 < kept.size and continues(ping, kept[i + 1]) { continue }
    span = "{stamp(kept[first].tick * tick_seconds)} {stamp(ping.tick * tick_seconds)}"
    note = if first > 0 and is_too_fast(kept[first - 1], kept[first]) { "too_fast" } else { "" }
    place = "{ping.receiver.station} {ping.receiver.km}"
    visits.push("{ping.tag.name} {visits.size + 1} {place} {span} {i + 1 - first} {note}")
    first = i + 1
  }

  visits
}

fn columns(table: Str, wanted: [Int]) -> List<Text> {
  csv.rows(table, ',')[1..].map(cells => wanted.map(column => cells[column]).join(" "))
}

test "the report matches the model, however the clocks drift" (pings: Pings, drifts: [Drift; 6]) {
  var visits = List<Text>(), discards = List<Text>()
  for tag in Tag.all {
    var track =
      pings.filter(ping => ping.tag == tag).sorted_by(ping => (ping.tick, Int(ping.receiver)))
    track.dedup()
    is_kept = model_choice(track)
    var kept = List<Ping>()
    for i, ping in track {
      if is_kept[i] {
        kept.push(ping)
        continue
      }

      shown = drifts[Int(ping.receiver)].shown(ping.tick)
      discards.push("{tag.name} {stamp(ping.tick * tick_seconds)} {ping.receiver.name} {shown}")
    }

    visits.append(model_visits(kept))
  }

  actual = report_of(input_files(pings, drifts))
  expect columns(actual.histories, [0, 1, 2, 3, 4, 5, 6, 8]) == visits
  expect columns(actual.discards, [0, 3, 4, 5]) == discards
  expect report_of(input_files(pings.reversed(), drifts)) == actual
}

type File = Int where 0 <= it < 3

test "a damaged input is read or refused, but never panics" (
  pings: Pings,
  drifts: [Drift; 6],
  file: File,
  position: u16,
  new_byte: u8?,
) {
  var files = input_files(pings, drifts), bytes = copy files[file].bytes
  at = Int(position) % bytes.size
  if new_byte is some(byte) { bytes[at] = byte } else { bytes.truncate(at) }
  files[file] = bytes.utf8_lossy()
  _ = report_of(files) catch Problem(problem) { expect not problem.message.is_empty() }
}
