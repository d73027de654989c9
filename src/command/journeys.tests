// Which detections are discarded, and how the visits are marked, when no station has a range.
import server/scenarios
import ./dam { dam_clocks, log_of, run_at_dam }
import ./tool { outline, summary, with_tool }

test "two stations that hear a fish by turns both stay in its history" with scenarios {
  log = log_of([
    ("R3", "03:00:00", "T1"),
    ("R4", "03:01:00", "T1"),
    ("R3", "03:02:00", "T1"),
    ("R4", "03:03:00", "T1"),
    ("R3", "03:04:00", "T1"),
  ])
  with_tool(() => {
    expect run_at_dam(log) == summary(kept: 5, visits: 5, too_fast: 4)

    expect outline("histories") == [
      "T1 Forebay",
      "T1 Tailrace too_fast",
      "T1 Forebay too_fast",
      "T1 Tailrace too_fast",
      "T1 Forebay too_fast",
    ]
  })
}

test "a false detection that splits a visit doesn't take the visit with it" with scenarios {
  log = log_of([
    ("R2", "04:00:00", "T1"),
    ("R5", "04:01:00", "T1"),
    ("R2", "04:02:00", "T1"),
    ("R3", "05:20:00", "T1"),
    ("R3", "05:21:00", "T1"),
  ])
  with_tool(() => {
    expect run_at_dam(log) == summary(kept: 4, discarded: 1, visits: 2, too_fast: 1)

    expect outline("histories") == ["T1 Bend", "T1 Forebay too_fast"]
    expect outline("discards") == ["T1 Mouth"]
  })
}

test "a station confirms a detection up to exactly the gap, but not by a repeat" with scenarios {
  log = log_of([
    ("R5", "00:00:00", "T1"),
    ("R2", "04:00:00", "T1"),
    ("R5", "04:01:00", "T1"),
    ("R2", "05:00:00", "T1"),
    ("R5", "00:00:00", "T2"),
    ("R2", "04:00:00", "T2"),
    ("R2", "04:00:00", "T2"),
    ("R5", "04:01:00", "T2"),
    ("R2", "05:00:00.001", "T2"),
    ("R5", "09:00:00", "T2"),
  ])
  with_tool(() => {
    expect run_at_dam(log)
      == summary(fish: 2, kept: 5, discarded: 4, repeated: 1, visits: 4, disputed: 1)

    expect outline("histories") == ["T1 Bend disputed", "T2 Mouth", "T2 Mouth", "T2 Mouth"]
  })
}

test "a false pair that displaces a journey is marked disputed" with scenarios {
  log = log_of([
    ("R1", "00:00:00", "T1"),
    ("R2", "03:00:00", "T1"),
    ("R5", "04:00:00", "T1"),
    ("R6", "04:00:00", "T1"),
    ("R3", "06:00:00", "T1"),
    ("R4", "08:00:00", "T1"),
  ])
  with_tool(() => {
    outcome = run_at_dam(log)
    expect outline("histories") == ["T1 Mouth disputed"]
    expect outline("discards") == ["T1 Release", "T1 Bend", "T1 Forebay", "T1 Tailrace"]
    expect outcome == summary(kept: 2, discarded: 4, visits: 1, disputed: 1)
  })
}

test "a visit may have all three notes, and a longer one isn't disputed" with scenarios {
  log = log_of([
    ("R1", "00:00:00", "T1"),
    ("R1", "00:01:00", "T1"),
    ("R2", "03:00:00", "T1"),
    ("R5", "04:00:00", "T1"),
    ("R5", "04:30:00", "T1"),
    ("R3", "06:00:00", "T1"),
    ("R2", "03:00:00", "T2"),
    ("R5", "04:00:00", "T2"),
    ("R5", "04:10:00", "T2"),
    ("R5", "04:30:00", "T2"),
    ("R3", "06:00:00", "T2"),
  ])
  checks = dam_clocks().replace("R5,2026-07-10 00:00:00,2026-07-10 00:00:00\n", "")
  with_tool(() => {
    expect run_at_dam(log, checks: checks)
      == summary(fish: 2, kept: 7, discarded: 4, visits: 3, too_fast: 1, disputed: 1, estimated: 2)

    expect outline("histories") == [
      "T1 Release",
      "T1 Mouth too_fast disputed outside_clock_checks",
      "T2 Mouth outside_clock_checks",
    ]
  })
}
