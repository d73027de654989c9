// Which detections are discarded, and how the visits are marked, when no station has a range.
import server/scenarios { write_file }
import ./dam { dam_clocks, log_of, run_at_dam }
import ./tool { outline, summary, visit_rows, with_tool }

test "drift doesn't turn a fish around at the dam" with scenarios {
  log = log_of([("R3", "00:15:00", "T1"), ("R4", "00:13:00", "T1")])
  checks = dam_clocks().replace("R3,2026-07-10 00:00:00", "R3,2026-07-10 00:50:00")
  with_tool(() => {
    expect run_at_dam(log, checks: checks) == summary(kept: 2, visits: 2)
    expect visit_rows() == [
      "T1,1,Forebay,20,00:00:00,00:00:00,1,,",
      "T1,2,Tailrace,20.4,00:13:00,00:13:00,1,0.513,",
    ]
  })
}

test "a false detection that two exports write differently is discarded once" with scenarios {
  spring = log_of([("R1", "00:00:00", "T1"), ("R5", "01:00:00", "T1"), ("R2", "02:00:00", "T1")])
  autumn = "\u{feff}Tag,signal,Time,Receiver\r\nT1,71,2026-05-01T02:00:00.000Z,R2\r\n"
    + "T1,40,2026-04-30 17:00:00-08:00,R5\r\n"
  with_tool(() => {
    write_file("autumn", autumn)
    expect run_at_dam(spring, "autumn") == summary(kept: 2, discarded: 1, repeated: 2, visits: 2)
    expect outline("histories") == ["T1 Release", "T1 Bend"]
    expect outline("discards") == ["T1 Mouth"]
  })
}

test "of two journeys with the same effort, the one that ends earlier is kept" with scenarios {
  log = log_of([
    ("R1", "00:00:00", "T1"),
    ("R5", "02:00:00", "T1"),
    ("R5", "04:00:00", "T1"),
    ("R1", "05:00:00", "T1"),
  ])
  with_tool(() => {
    expect run_at_dam(log) == summary(kept: 2, discarded: 2, visits: 2)
    expect visit_rows()
      == ["T1,1,Mouth,200,02:00:00,02:00:00,1,,", "T1,2,Mouth,200,04:00:00,04:00:00,1,0,"]
    expect outline("discards") == ["T1 Release", "T1 Release"]
  })
}

test "two stations that hear a fish by turns both stay in its history" with scenarios {
  log = log_of([
    ("R3", "03:00:00", "T1"),
    ("R4", "03:01:00", "T1"),
    ("R3", "03:02:00", "T1"),
    ("R4", "03:03:00", "T1"),
    ("R3", "03:04:00", "T1"),
  ])
  with_tool(() => {
    expect run_at_dam(log) == summary(kept: 5, visits: 5, too_fast: 4)
    expect outline("histories") == [
      "T1 Forebay",
      "T1 Tailrace too_fast",
      "T1 Forebay too_fast",
      "T1 Tailrace too_fast",
      "T1 Forebay too_fast",
    ]
  })
}

test "a false detection that splits a visit doesn't take the visit with it" with scenarios {
  log = log_of([
    ("R2", "04:00:00", "T1"),
    ("R5", "04:01:00", "T1"),
    ("R2", "04:02:00", "T1"),
    ("R3", "05:20:00", "T1"),
    ("R3", "05:21:00", "T1"),
  ])
  with_tool(() => {
    expect run_at_dam(log) == summary(kept: 4, discarded: 1, visits: 2, too_fast: 1)
    expect outline("histories") == ["T1 Bend", "T1 Forebay too_fast"]
    expect outline("discards") == ["T1 Mouth"]
  })
}

test "a station confirms a detection up to exactly the gap, but not by a repeat" with scenarios {
  log = log_of([
    ("R5", "00:00:00", "T1"),
    ("R2", "04:00:00", "T1"),
    ("R5", "04:01:00", "T1"),
    ("R2", "05:00:00", "T1"),
    ("R5", "00:00:00", "T2"),
    ("R2", "04:00:00", "T2"),
    ("R2", "04:00:00", "T2"),
    ("R5", "04:01:00", "T2"),
    ("R2", "05:00:00.001", "T2"),
    ("R5", "09:00:00", "T2"),
  ])
  with_tool(() => {
    expect run_at_dam(log)
      == summary(fish: 2, kept: 5, discarded: 4, repeated: 1, visits: 4, disputed: 1)
    expect outline("histories") == ["T1 Bend disputed", "T2 Mouth", "T2 Mouth", "T2 Mouth"]
  })
}

test "a false pair that displaces a journey is marked disputed" with scenarios {
  log = log_of([
    ("R1", "00:00:00", "T1"),
    ("R2", "03:00:00", "T1"),
    ("R5", "04:00:00", "T1"),
    ("R6", "04:00:00", "T1"),
    ("R3", "06:00:00", "T1"),
    ("R4", "08:00:00", "T1"),
  ])
  with_tool(() => {
    outcome = run_at_dam(log)
    expect outline("histories") == ["T1 Mouth disputed"]
    expect outline("discards") == ["T1 Release", "T1 Bend", "T1 Forebay", "T1 Tailrace"]
    expect outcome == summary(kept: 2, discarded: 4, visits: 1, disputed: 1)
  })
}

test "a longer gap lets false detections confirm each other and displace a journey" with scenarios {
  log = log_of([
    ("R1", "00:00:00", "T1"),
    ("R5", "01:00:00", "T1"),
    ("R2", "02:00:00", "T1"),
    ("R3", "04:00:00", "T1"),
    ("R5", "06:00:00", "T1"),
  ])
  with_tool(() => {
    expect run_at_dam(log) == summary(kept: 3, discarded: 2, visits: 3)
    expect run_at_dam(log, "--visit-gap 5h")
      == summary(kept: 2, discarded: 3, visits: 1, disputed: 1)
    expect visit_rows() == ["T1,1,Mouth,200,01:00:00,06:00:00,2,,disputed"]
  })
}

test "a visit may have several notes, and a longer one isn't disputed" with scenarios {
  log = log_of([
    ("R1", "00:00:00", "T1"),
    ("R1", "00:01:00", "T1"),
    ("R2", "03:00:00", "T1"),
    ("R5", "04:00:00", "T1"),
    ("R5", "04:30:00", "T1"),
    ("R3", "06:00:00", "T1"),
    ("R2", "03:00:00", "T2"),
    ("R5", "04:00:00", "T2"),
    ("R5", "04:10:00", "T2"),
    ("R5", "04:30:00", "T2"),
    ("R3", "06:00:00", "T2"),
  ])
  checks = dam_clocks().replace("R5,2026-07-10 00:00:00,2026-07-10 00:00:00\n", "")
  with_tool(() => {
    expect run_at_dam(log, checks: checks)
      == summary(fish: 2, kept: 7, discarded: 4, visits: 3, too_fast: 1, disputed: 1, estimated: 2)
    expect outline("histories") == [
      "T1 Release",
      "T1 Mouth too_fast disputed outside_clock_checks",
      "T2 Mouth outside_clock_checks",
    ]
  })
}
