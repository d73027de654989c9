// Runs in which stations hear a fish from some way off.
import server/scenarios { read_file }
import ./dam { dam_clocks, dam_with_ranges, log_of, run_at_dam }
import ./tool { outline, saved, summary, visit_rows, with_tool }

fn by_turns() -> Text {
  log_of([
    ("R3", "03:00:00", "T1"),
    ("R4", "03:01:00", "T1"),
    ("R3", "03:02:00", "T1"),
    ("R4", "03:03:00", "T1"),
    ("R3", "03:04:00", "T1"),
  ])
}

test "a fish only has to swim from one station's range to the next one's" with scenarios {
  log = log_of([
    ("R1", "00:00:00", "T1"),
    ("R1", "00:10:00", "T1"),
    ("R2", "01:30:00", "T1"),
    ("R1", "00:00:00", "T2"),
    ("R1", "00:10:00", "T2"),
    ("R2", "01:29:59.999", "T2"),
  ])
  with_tool(() => {
    outcome = run_at_dam(log, "--range 300", dam_with_ranges(["100", "", "", "", "", ""]))
    expect outcome == summary(fish: 2, kept: 5, discarded: 1, visits: 3, enclosed: 0)
    expect outline("histories") == ["T1 Release", "T1 Bend", "T2 Release"]
    expect read_file("out/discards.csv")
      == "tag,station,km,time,receiver,receiver_time,reason,notes\n"
        + "T2,Bend,10,2026-05-01T01:29:59.999Z,R2,2026-05-01T01:29:59.999Z,isolated: 9.6 km from "
        + "Release at 2026-05-01T00:10:00.000Z in 4799.999 s needs 2.001 m/s (top speed 2 m/s),\n"
  })
}

test "stations that overlap and hear a fish by turns give one visit each" with scenarios {
  log = log_of([
    ("R2", "00:00:00", "T1"),
    ("R2", "00:01:00", "T1"),
    ("R3", "03:00:00", "T1"),
    ("R4", "03:01:00", "T1"),
    ("R3", "03:02:00", "T1"),
    ("R4", "03:03:00", "T1"),
    ("R3", "03:04:00", "T1"),
    ("R4", "03:05:00", "T1"),
  ])
  with_tool(() => {
    expect run_at_dam(log, "--range 300") == summary(kept: 8, visits: 3, enclosed: 0)
    expect visit_rows() == [
      "T1,1,Bend,10,00:00:00,00:01:00,2,,",
      "T1,2,Forebay,20,03:00:00,03:04:00,3,0.876,",
      "T1,3,Tailrace,20.4,03:01:00,03:05:00,3,,",
    ]
  })
}

test "a move is measured from the last detection, whichever visit it's in" with scenarios {
  log = log_of([
    ("R3", "03:00:00", "T1"),
    ("R4", "03:01:00", "T1"),
    ("R3", "03:02:00", "T1"),
    ("R4", "03:03:00", "T1"),
    ("R3", "03:30:00", "T1"),
    ("R2", "04:40:00", "T1"),
    ("R2", "04:41:00", "T1"),
  ])
  with_tool(() => {
    expect run_at_dam(log, "--range 300") == summary(kept: 7, visits: 3, too_fast: 1, enclosed: 1)
    expect visit_rows() == [
      "T1,1,Forebay,20,03:00:00,03:30:00,3,,",
      "T1,2,Tailrace,20.4,03:01:00,03:03:00,2,,enclosed",
      "T1,3,Bend,10,04:40:00,04:41:00,2,2.239,too_fast",
    ]
  })
}

test "stations exactly their two ranges apart don't overlap" with scenarios {
  with_tool(() => {
    expect run_at_dam(by_turns(), "--range 200") == summary(kept: 5, visits: 5, enclosed: 0)
    expect visit_rows() == [
      "T1,1,Forebay,20,03:00:00,03:00:00,1,,",
      "T1,2,Tailrace,20.4,03:01:00,03:01:00,1,0,",
      "T1,3,Forebay,20,03:02:00,03:02:00,1,0,",
      "T1,4,Tailrace,20.4,03:03:00,03:03:00,1,0,",
      "T1,5,Forebay,20,03:04:00,03:04:00,1,0,",
    ]
  })
}

test "a station only ends the visits that it doesn't overlap" with scenarios {
  moorings = dam_with_ranges(["", "", "300", "300", "", ""]) + "Riffle,20.8,R7,300\n"
  log = log_of([
    ("R3", "03:00:00", "T1"),
    ("R4", "03:01:00", "T1"),
    ("R7", "03:01:10", "T1"),
    ("R4", "03:01:20", "T1"),
    ("R3", "03:01:30", "T1"),
    ("R4", "03:05:00", "T1"),
  ])
  with_tool(() => {
    expect run_at_dam(log, "--range 0", moorings) == summary(kept: 6, visits: 4, enclosed: 2)
    expect visit_rows() == [
      "T1,1,Forebay,20,03:00:00,03:00:00,1,,",
      "T1,2,Tailrace,20.4,03:01:00,03:05:00,3,,",
      "T1,3,Riffle,20.8,03:01:10,03:01:10,1,,enclosed",
      "T1,4,Forebay,20,03:01:30,03:01:30,1,,enclosed",
    ]
  })
}

test "a silence at its own station ends a visit, but a discard doesn't" with scenarios {
  log = log_of([
    ("R3", "03:00:00", "T1"),
    ("R4", "03:20:00", "T1"),
    ("R5", "03:30:00", "T1"),
    ("R4", "03:50:00", "T1"),
    ("R3", "04:00:00", "T1"),
    ("R4", "04:30:00", "T1"),
    ("R3", "05:00:00.001", "T1"),
    ("R4", "05:00:00.001", "T1"),
  ])
  with_tool(() => {
    expect run_at_dam(log, "--range 300") == summary(kept: 7, discarded: 1, visits: 3, enclosed: 0)
    expect visit_rows() == [
      "T1,1,Forebay,20,03:00:00,04:00:00,2,,",
      "T1,2,Tailrace,20.4,03:20:00,05:00:00.001Z,4,,",
      "T1,3,Forebay,20,05:00:00.001Z,05:00:00.001Z,1,,",
    ]
  })
}

// Forebay hears the fish throughout, while it goes from Bend to Tailrace in a minute.
test "a visit may have all four notes, in their order" with scenarios {
  log = log_of([
    ("R3", "03:00:00", "T1"),
    ("R2", "03:01:00", "T1"),
    ("R2", "03:02:00", "T1"),
    ("R4", "03:03:00", "T1"),
    ("R5", "03:04:00", "T1"),
    ("R1", "03:04:30", "T1"),
    ("R4", "03:05:00", "T1"),
    ("R3", "03:10:00", "T1"),
  ])
  moorings = dam_with_ranges(["", "", "15000", "", "", ""])
  checks = dam_clocks().replace("R4,2026-07-10 00:00:00,2026-07-10 00:00:00\n", "")
  with_tool(() => {
    expect run_at_dam(log, moorings: moorings, checks: checks) == summary(
      kept: 6,
      discarded: 2,
      visits: 3,
      too_fast: 1,
      disputed: 1,
      estimated: 1,
      enclosed: 2,
    )
    expect outline("histories") == [
      "T1 Forebay",
      "T1 Bend enclosed",
      "T1 Tailrace too_fast disputed enclosed outside_clock_checks",
    ]
  })
}

test "with every range 0 the results are as without ranges, whatever the option says"
    with scenarios {
  with_tool(() => {
    outcome = run_at_dam(by_turns(), "--range 300", dam_with_ranges(["0", "0", "0", "0", "0", "0"]))
    expect outcome == summary(kept: 5, visits: 5, too_fast: 4)

    first = saved()
    expect run_at_dam(by_turns()) == outcome
    expect saved() == first
  })
}
