import ./river

// Each entry of the log is a receiver, a time of day and a tag. The clocks are right, and were
// checked at 01:00 and at 23:00.
fn report_of(log: [(Str, Str, Str)]) -> Report {
  var sample = river.read_stations("station,km,receiver\nBay,-0.5,B\nWeir,0.5,W\nLake,50,L")
  var checks = "receiver,receiver_time,true_time\n"
  for receiver in ["B", "W", "L"] {
    for at in ["2026-05-01 01:00:00", "2026-05-01 23:00:00"] {
      checks.add("{receiver},{at},{at}\n")
    }
  }

  sample.read_clocks(checks)
  var heard = Season(sample)
  lines = log.map(((receiver, at, tag)) => "{receiver},2026-05-01 {at},{tag}\n")
  heard.read_log("receiver,time,tag\n{lines.join("")}")
  write(heard, Limits { top_speed: 1000, visit_gap: 600_000 })
}

// Returns the rows without their quotes, which the writer adds to a row with a negative number.
fn body(table: Str) -> List<Text> { csv.rows(table, ',')[1..].map(cells => cells.join(",")) }

test "a season without detections has just the headings" {
  report = report_of([])
  expect report.histories == "tag,visit,station,km,arrived,departed,detections,speed_m_s,notes\n"
  expect report.discards == "tag,station,km,time,receiver,receiver_time,reason,notes\n"
}

test "a visit has its times, and the speed since the fish left the last one" {
  report = report_of([
    ("B", "02:00:00", "a"),
    ("B", "02:05:00", "a"),
    ("W", "02:38:20", "a"),
    ("W", "23:30:00", "a"),
    ("B", "02:05:00", "a"),
  ])
  expect body(report.histories) == [
    "a,1,Bay,-0.5,2026-05-01T02:00:00.000Z,2026-05-01T02:05:00.000Z,2,,",
    "a,2,Weir,0.5,2026-05-01T02:38:20.000Z,2026-05-01T02:38:20.000Z,1,0.5,",
    "a,3,Weir,0.5,2026-05-01T23:30:00.000Z,2026-05-01T23:30:00.000Z,1,0,outside_clock_checks",
  ]
  expect report.summary
    == "Fish: 1\nDetections: 4 kept, 0 discarded, 1 repeated\n"
      + "Visits: 3, with 0 marked too_fast, 0 marked disputed and 1 marked outside_clock_checks\n"
}

test "an impossible move that has to stand is marked" {
  report = report_of([
    ("B", "02:00:00", "a"),
    ("B", "02:01:00", "a"),
    ("W", "02:17:39.999", "a"),
    ("W", "02:18:00", "a"),
  ])
  expect body(report.histories)[1].ends_with(",2,1.001,too_fast")
  expect report.summary.contains("1 marked too_fast")
}

test "a speed that's measured from an estimated time is marked" {
  report = report_of([("B", "00:59:00", "a"), ("W", "02:00:00", "a"), ("B", "03:00:00", "a")])
  expect body(report.histories).map(row => row.ends_with("outside_clock_checks"))
    == [true, true, false]
}

test "a discard gives its reason" {
  report = report_of([
    ("L", "00:59:50", "a"),
    ("W", "01:00:00", "a"),
    ("W", "01:00:10", "a"),
    ("B", "01:00:20", "a"),
  ])
  expect body(report.discards) == [
    "a,Lake,50,2026-05-01T00:59:50.000Z,L,2026-05-01T00:59:50.000Z,isolated: 49.5 km to Weir at "
      + "2026-05-01T01:00:00.000Z in 10 s needs 4950 m/s (top speed 1 m/s),outside_clock_checks",
    "a,Bay,-0.5,2026-05-01T01:00:20.000Z,B,2026-05-01T01:00:20.000Z,isolated: 1 km from Weir at "
      + "2026-05-01T01:00:10.000Z in 10 s needs 100 m/s (top speed 1 m/s),",
  ]
}

test "two places at one instant have no speed" {
  report = report_of([("B", "02:00:00", "a"), ("L", "02:00:00", "a")])
  expect report.discards.contains(
    "isolated: the fish was 50.5 km away at the same instant (Bay at "
  )
}

test "a tag can't run as a formula" {
  expect body(report_of([("B", "02:00:00", "=1+1")]).histories)[0].contains("'=1+1")
}
