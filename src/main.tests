// These tests run the real main on a simulated machine, first with the files in example/.
import server/scenarios { read_file, run_command, write_file }
import ./command/dam { dam_clocks, dam_with_ranges, log_of, run_at_dam }
import ./command/tool {
  example, nothing, outline, refusal, saved, setup, summary, visit_rows, with_tool,
}

// By the receivers' own clocks, the fish reached the weir before the bridge and turned around. The
// lake's receiver also logged it between those two.
test "the example's drift is corrected, and its false detection is discarded" with scenarios {
  with_tool(() => {
    expect run_command(example) == summary(fish: 2, kept: 7, discarded: 1, visits: 5)

    expect read_file("out/histories.csv") == """
      tag,visit,station,km,arrived,departed,detections,speed_m_s,notes
      A69-101,1,Estuary,0,2026-05-10T20:00:00.000Z,2026-05-10T20:02:00.000Z,2,,
      A69-101,2,Bridge,4,2026-05-11T00:00:00.000Z,2026-05-11T00:00:00.000Z,1,0.281,
      A69-101,3,Weir,4.5,2026-05-11T00:12:00.500Z,2026-05-11T00:12:00.500Z,1,0.694,
      A69-101,4,Lake,60,2026-05-13T06:00:00.000Z,2026-05-13T06:30:00.000Z,2,0.287,
      A69-102,1,Estuary,0,2026-05-12T08:00:00.000Z,2026-05-12T08:00:00.000Z,1,,

      """
    expect read_file("out/discards.csv")
      == "tag,station,km,time,receiver,receiver_time,reason,notes\n"
        + "A69-101,Lake,60,2026-05-11T00:05:00.000Z,R4,2026-05-11T00:05:00.000Z,isolated: 56 km from "
        + "Bridge at 2026-05-11T00:00:00.000Z in 300 s needs 186.667 m/s (top speed 2 m/s),\n"
  })
}

test "logs may be given in any order, or twice" with scenarios {
  with_tool(() => {
    expect run_command(example).exit_code == 0
    first = saved()
    expect run_command("{setup} --top-speed 2 lake weir lake bridge estuary").exit_code == 0
    expect saved() == first
  })
}

test "the visit gap and the top speed can be chosen" with scenarios {
  with_tool(() => {
    expect run_command("{example} --visit-gap 29m").stdout.contains("Visits: 6,")
    expect run_command("{setup} --top-speed 186.667 estuary bridge weir lake").stdout
      .contains(" 0 discarded")
  })
}

test "a bad command line is refused" with scenarios {
  options = each(
    "--top-speed 2",
    "lake",
    "--top-speed 0 lake",
    "--top-speed -1 lake",
    "--top-speed 2 --visit-gap=-1s lake",
    "--top-speed 2 --range=-1 lake",
    "--top-speed 2 --range 100001 lake",
    "--top-speed 2 --range 1.5 lake",
    "--top-speed 2 --range far lake",
  )
  with_tool(() => {
    expect run_command("{setup} {options}").exit_code == 2
    expect saved() == nothing
  })
}

test "a second file of clock checks doesn't silently replace the first" with scenarios {
  with_tool(() => {
    write_file(
      "autumn",
      "receiver,receiver_time,true_time\nR2,2026-10-01 00:00:00,2026-10-01 00:00:00\n",
    )
    expect run_command("{setup} --clocks autumn --top-speed 2 bridge")
      == refusal(2, "--clocks was given twice (see --help)")
    expect saved() == nothing
  })
}

test "two stations that hear a fish by turns both stay in its history" with scenarios {
  log = log_of([
    ("R3", "03:00:00", "T1"),
    ("R4", "03:01:00", "T1"),
    ("R3", "03:02:00", "T1"),
    ("R4", "03:03:00", "T1"),
    ("R3", "03:04:00", "T1"),
  ])
  with_tool(() => {
    expect run_at_dam(log) == summary(kept: 5, visits: 5, too_fast: 4)

    expect outline("histories") == [
      "T1 Forebay",
      "T1 Tailrace too_fast",
      "T1 Forebay too_fast",
      "T1 Tailrace too_fast",
      "T1 Forebay too_fast",
    ]
  })
}

test "a false detection that splits a visit doesn't take the visit with it" with scenarios {
  log = log_of([
    ("R2", "04:00:00", "T1"),
    ("R5", "04:01:00", "T1"),
    ("R2", "04:02:00", "T1"),
    ("R3", "05:20:00", "T1"),
    ("R3", "05:21:00", "T1"),
  ])
  with_tool(() => {
    expect run_at_dam(log) == summary(kept: 4, discarded: 1, visits: 2, too_fast: 1)

    expect outline("histories") == ["T1 Bend", "T1 Forebay too_fast"]
    expect outline("discards") == ["T1 Mouth"]
  })
}

test "a station confirms a detection up to exactly the gap, but not by a repeat" with scenarios {
  log = log_of([
    ("R5", "00:00:00", "T1"),
    ("R2", "04:00:00", "T1"),
    ("R5", "04:01:00", "T1"),
    ("R2", "05:00:00", "T1"),
    ("R5", "00:00:00", "T2"),
    ("R2", "04:00:00", "T2"),
    ("R2", "04:00:00", "T2"),
    ("R5", "04:01:00", "T2"),
    ("R2", "05:00:00.001", "T2"),
    ("R5", "09:00:00", "T2"),
  ])
  with_tool(() => {
    expect run_at_dam(log)
      == summary(fish: 2, kept: 5, discarded: 4, repeated: 1, visits: 4, disputed: 1)

    expect outline("histories") == ["T1 Bend disputed", "T2 Mouth", "T2 Mouth", "T2 Mouth"]
  })
}

test "a false pair that displaces a journey is marked disputed" with scenarios {
  log = log_of([
    ("R1", "00:00:00", "T1"),
    ("R2", "03:00:00", "T1"),
    ("R5", "04:00:00", "T1"),
    ("R6", "04:00:00", "T1"),
    ("R3", "06:00:00", "T1"),
    ("R4", "08:00:00", "T1"),
  ])
  with_tool(() => {
    outcome = run_at_dam(log)
    expect outline("histories") == ["T1 Mouth disputed"]
    expect outline("discards") == ["T1 Release", "T1 Bend", "T1 Forebay", "T1 Tailrace"]
    expect outcome == summary(kept: 2, discarded: 4, visits: 1, disputed: 1)
  })
}

test "a visit may have all three notes, and a longer one isn't disputed" with scenarios {
  log = log_of([
    ("R1", "00:00:00", "T1"),
    ("R1", "00:01:00", "T1"),
    ("R2", "03:00:00", "T1"),
    ("R5", "04:00:00", "T1"),
    ("R5", "04:30:00", "T1"),
    ("R3", "06:00:00", "T1"),
    ("R2", "03:00:00", "T2"),
    ("R5", "04:00:00", "T2"),
    ("R5", "04:10:00", "T2"),
    ("R5", "04:30:00", "T2"),
    ("R3", "06:00:00", "T2"),
  ])
  checks = dam_clocks().replace("R5,2026-07-10 00:00:00,2026-07-10 00:00:00\n", "")
  with_tool(() => {
    expect run_at_dam(log, checks: checks)
      == summary(fish: 2, kept: 7, discarded: 4, visits: 3, too_fast: 1, disputed: 1, estimated: 2)

    expect outline("histories") == [
      "T1 Release",
      "T1 Mouth too_fast disputed outside_clock_checks",
      "T2 Mouth outside_clock_checks",
    ]
  })
}

test "a fish only has to swim from one station's range to the next one's" with scenarios {
  log = log_of([
    ("R1", "00:00:00", "T1"),
    ("R1", "00:10:00", "T1"),
    ("R2", "01:30:00", "T1"),
    ("R1", "00:00:00", "T2"),
    ("R1", "00:10:00", "T2"),
    ("R2", "01:29:59.999", "T2"),
  ])
  with_tool(() => {
    outcome = run_at_dam(log, "--range 300", dam_with_ranges(["100", "", "", "", "", ""]))
    expect outcome == summary(fish: 2, kept: 5, discarded: 1, visits: 3, enclosed: 0)
    expect outline("histories") == ["T1 Release", "T1 Bend", "T2 Release"]
    expect read_file("out/discards.csv")
      == "tag,station,km,time,receiver,receiver_time,reason,notes\n"
        + "T2,Bend,10,2026-05-01T01:29:59.999Z,R2,2026-05-01T01:29:59.999Z,isolated: 9.6 km from "
        + "Release at 2026-05-01T00:10:00.000Z in 4799.999 s needs 2.001 m/s (top speed 2 m/s),\n"
  })
}

test "stations that overlap and hear a fish by turns give one visit each" with scenarios {
  log = log_of([
    ("R2", "00:00:00", "T1"),
    ("R2", "00:01:00", "T1"),
    ("R3", "03:00:00", "T1"),
    ("R4", "03:01:00", "T1"),
    ("R3", "03:02:00", "T1"),
    ("R4", "03:03:00", "T1"),
    ("R3", "03:04:00", "T1"),
    ("R4", "03:05:00", "T1"),
  ])
  with_tool(() => {
    expect run_at_dam(log, "--range 300") == summary(kept: 8, visits: 3, enclosed: 0)
    expect visit_rows() == [
      "T1,1,Bend,10,00:00:00,00:01:00,2,,",
      "T1,2,Forebay,20,03:00:00,03:04:00,3,0.876,",
      "T1,3,Tailrace,20.4,03:01:00,03:05:00,3,,",
    ]
  })
}

test "a move is measured from the last detection, whichever visit it's in" with scenarios {
  log = log_of([
    ("R3", "03:00:00", "T1"),
    ("R4", "03:01:00", "T1"),
    ("R3", "03:02:00", "T1"),
    ("R4", "03:03:00", "T1"),
    ("R3", "03:30:00", "T1"),
    ("R2", "04:40:00", "T1"),
    ("R2", "04:41:00", "T1"),
  ])
  with_tool(() => {
    expect run_at_dam(log, "--range 300") == summary(kept: 7, visits: 3, too_fast: 1, enclosed: 1)
    expect visit_rows() == [
      "T1,1,Forebay,20,03:00:00,03:30:00,3,,",
      "T1,2,Tailrace,20.4,03:01:00,03:03:00,2,,enclosed",
      "T1,3,Bend,10,04:40:00,04:41:00,2,2.239,too_fast",
    ]
  })
}

fn by_turns() -> Text {
  log_of([
    ("R3", "03:00:00", "T1"),
    ("R4", "03:01:00", "T1"),
    ("R3", "03:02:00", "T1"),
    ("R4", "03:03:00", "T1"),
    ("R3", "03:04:00", "T1"),
  ])
}

test "stations exactly their two ranges apart don't overlap" with scenarios {
  with_tool(() => {
    expect run_at_dam(by_turns(), "--range 200") == summary(kept: 5, visits: 5, enclosed: 0)
    expect visit_rows() == [
      "T1,1,Forebay,20,03:00:00,03:00:00,1,,",
      "T1,2,Tailrace,20.4,03:01:00,03:01:00,1,0,",
      "T1,3,Forebay,20,03:02:00,03:02:00,1,0,",
      "T1,4,Tailrace,20.4,03:03:00,03:03:00,1,0,",
      "T1,5,Forebay,20,03:04:00,03:04:00,1,0,",
    ]
  })
}

test "a station only ends the visits that it doesn't overlap" with scenarios {
  moorings = dam_with_ranges(["", "", "300", "300", "", ""]) + "Riffle,20.8,R7,300\n"
  log = log_of([
    ("R3", "03:00:00", "T1"),
    ("R4", "03:01:00", "T1"),
    ("R7", "03:01:10", "T1"),
    ("R4", "03:01:20", "T1"),
    ("R3", "03:01:30", "T1"),
    ("R4", "03:05:00", "T1"),
  ])
  with_tool(() => {
    expect run_at_dam(log, "--range 0", moorings) == summary(kept: 6, visits: 4, enclosed: 2)
    expect visit_rows() == [
      "T1,1,Forebay,20,03:00:00,03:00:00,1,,",
      "T1,2,Tailrace,20.4,03:01:00,03:05:00,3,,",
      "T1,3,Riffle,20.8,03:01:10,03:01:10,1,,enclosed",
      "T1,4,Forebay,20,03:01:30,03:01:30,1,,enclosed",
    ]
  })
}

test "a silence at its own station ends a visit, but a discard doesn't" with scenarios {
  log = log_of([
    ("R3", "03:00:00", "T1"),
    ("R4", "03:20:00", "T1"),
    ("R5", "03:30:00", "T1"),
    ("R4", "03:50:00", "T1"),
    ("R3", "04:00:00", "T1"),
    ("R4", "04:30:00", "T1"),
    ("R3", "05:00:00.001", "T1"),
    ("R4", "05:00:00.001", "T1"),
  ])
  with_tool(() => {
    expect run_at_dam(log, "--range 300") == summary(kept: 7, discarded: 1, visits: 3, enclosed: 0)
    expect visit_rows() == [
      "T1,1,Forebay,20,03:00:00,04:00:00,2,,",
      "T1,2,Tailrace,20.4,03:20:00,05:00:00.001Z,4,,",
      "T1,3,Forebay,20,05:00:00.001Z,05:00:00.001Z,1,,",
    ]
  })
}

test "with every range 0 the results are as without ranges, whatever the option says"
    with scenarios {
  with_tool(() => {
    outcome = run_at_dam(by_turns(), "--range 300", dam_with_ranges(["0", "0", "0", "0", "0", "0"]))
    expect outcome == summary(kept: 5, visits: 5, too_fast: 4)

    first = saved()
    expect run_at_dam(by_turns()) == outcome
    expect saved() == first
  })
}
