// These tests run the real main on a simulated machine, first with the files in example/.
import time
import server/scenarios { CommandResult, read_file, run_command, write_file }
import ./command/dam { dam_clocks, dam_with_ranges, log_of, run_at_dam }
import ./command/tool {
  Tags, example, headings, nothing, outline, refusal, saved, setup, summary, visit_rows, with_tool,
}

// By the receivers' own clocks, the fish reached the weir before the bridge and turned around. The
// lake's receiver also logged it between those two.
test "the example's drift is corrected, and its false detection is discarded" with scenarios {
  with_tool(() => {
    expect run_command(example) == summary(fish: 2, kept: 7, discarded: 1, visits: 5)

    expect read_file("out/histories.csv") == """
      tag,visit,station,km,arrived,departed,detections,speed_m_s,notes
      A69-101,1,Estuary,0,2026-05-10T20:00:00.000Z,2026-05-10T20:02:00.000Z,2,,
      A69-101,2,Bridge,4,2026-05-11T00:00:00.000Z,2026-05-11T00:00:00.000Z,1,0.281,
      A69-101,3,Weir,4.5,2026-05-11T00:12:00.500Z,2026-05-11T00:12:00.500Z,1,0.694,
      A69-101,4,Lake,60,2026-05-13T06:00:00.000Z,2026-05-13T06:30:00.000Z,2,0.287,
      A69-102,1,Estuary,0,2026-05-12T08:00:00.000Z,2026-05-12T08:00:00.000Z,1,,

      """
    expect read_file("out/discards.csv")
      == "tag,station,km,time,receiver,receiver_time,reason,notes\n"
        + "A69-101,Lake,60,2026-05-11T00:05:00.000Z,R4,2026-05-11T00:05:00.000Z,isolated: 56 km from "
        + "Bridge at 2026-05-11T00:00:00.000Z in 300 s needs 186.667 m/s (top speed 2 m/s),\n"
  })
}

test "logs may be given in any order, or twice" with scenarios {
  with_tool(() => {
    expect run_command(example).exit_code == 0
    first = saved()
    expect run_command("{setup} --top-speed 2 lake weir lake bridge estuary").exit_code == 0
    expect saved() == first
  })
}

test "the visit gap and the top speed can be chosen" with scenarios {
  with_tool(() => {
    expect run_command("{example} --visit-gap 29m").stdout.contains("Visits: 6,")
    expect run_command("{setup} --top-speed 186.667 estuary bridge weir lake").stdout
      .contains(" 0 discarded")
  })
}

test "a bad input is named, and the last results stay" with scenarios {
  with_tool(() => {
    expect run_command(example).exit_code == 0
    first = saved()
    write_file("odd", "receiver,time,tag\nR9,2026-05-11 00:00:00,a\n")
    expect run_command("{example} odd")
      == refusal(1, "odd:2: receiver R9 isn't in the stations file")
    expect run_command("{example} clocks") == refusal(1, "clocks: there's no column called time")
    expect run_command("{example} lost") == refusal(2, "lost: no such file or folder")
    expect saved() == first
  })
}

test "a bad command line is refused" with scenarios {
  options = each(
    "--top-speed 2",
    "lake",
    "--top-speed 0 lake",
    "--top-speed -1 lake",
    "--top-speed 2 --visit-gap=-1s lake",
    "--top-speed 2 --range=-1 lake",
    "--top-speed 2 --range 100001 lake",
    "--top-speed 2 --range 1.5 lake",
    "--top-speed 2 --range far lake",
  )
  with_tool(() => {
    expect run_command("{setup} {options}").exit_code == 2
    expect saved() == nothing
  })
}

test "a second file of clock checks doesn't silently replace the first" with scenarios {
  with_tool(() => {
    write_file(
      "autumn",
      "receiver,receiver_time,true_time\nR2,2026-10-01 00:00:00,2026-10-01 00:00:00\n",
    )
    expect run_command("{setup} --clocks autumn --top-speed 2 bridge")
      == refusal(2, "--clocks was given twice (see --help)")
    expect saved() == nothing
  })
}

test "two stations that hear a fish by turns both stay in its history" with scenarios {
  log = log_of([
    ("R3", "03:00:00", "T1"),
    ("R4", "03:01:00", "T1"),
    ("R3", "03:02:00", "T1"),
    ("R4", "03:03:00", "T1"),
    ("R3", "03:04:00", "T1"),
  ])
  with_tool(() => {
    expect run_at_dam(log) == summary(kept: 5, visits: 5, too_fast: 4)

    expect outline("histories") == [
      "T1 Forebay",
      "T1 Tailrace too_fast",
      "T1 Forebay too_fast",
      "T1 Tailrace too_fast",
      "T1 Forebay too_fast",
    ]
  })
}

test "a false detection that splits a visit doesn't take the visit with it" with scenarios {
  log = log_of([
    ("R2", "04:00:00", "T1"),
    ("R5", "04:01:00", "T1"),
    ("R2", "04:02:00", "T1"),
    ("R3", "05:20:00", "T1"),
    ("R3", "05:21:00", "T1"),
  ])
  with_tool(() => {
    expect run_at_dam(log) == summary(kept: 4, discarded: 1, visits: 2, too_fast: 1)

    expect outline("histories") == ["T1 Bend", "T1 Forebay too_fast"]
    expect outline("discards") == ["T1 Mouth"]
  })
}

test "a station confirms a detection up to exactly the gap, but not by a repeat" with scenarios {
  log = log_of([
    ("R5", "00:00:00", "T1"),
    ("R2", "04:00:00", "T1"),
    ("R5", "04:01:00", "T1"),
    ("R2", "05:00:00", "T1"),
    ("R5", "00:00:00", "T2"),
    ("R2", "04:00:00", "T2"),
    ("R2", "04:00:00", "T2"),
    ("R5", "04:01:00", "T2"),
    ("R2", "05:00:00.001", "T2"),
    ("R5", "09:00:00", "T2"),
  ])
  with_tool(() => {
    expect run_at_dam(log)
      == summary(fish: 2, kept: 5, discarded: 4, repeated: 1, visits: 4, disputed: 1)

    expect outline("histories") == ["T1 Bend disputed", "T2 Mouth", "T2 Mouth", "T2 Mouth"]
  })
}

test "a false pair that displaces a journey is marked disputed" with scenarios {
  log = log_of([
    ("R1", "00:00:00", "T1"),
    ("R2", "03:00:00", "T1"),
    ("R5", "04:00:00", "T1"),
    ("R6", "04:00:00", "T1"),
    ("R3", "06:00:00", "T1"),
    ("R4", "08:00:00", "T1"),
  ])
  with_tool(() => {
    outcome = run_at_dam(log)
    expect outline("histories") == ["T1 Mouth disputed"]
    expect outline("discards") == ["T1 Release", "T1 Bend", "T1 Forebay", "T1 Tailrace"]
    expect outcome == summary(kept: 2, discarded: 4, visits: 1, disputed: 1)
  })
}

test "a visit may have all three notes, and a longer one isn't disputed" with scenarios {
  log = log_of([
    ("R1", "00:00:00", "T1"),
    ("R1", "00:01:00", "T1"),
    ("R2", "03:00:00", "T1"),
    ("R5", "04:00:00", "T1"),
    ("R5", "04:30:00", "T1"),
    ("R3", "06:00:00", "T1"),
    ("R2", "03:00:00", "T2"),
    ("R5", "04:00:00", "T2"),
    ("R5", "04:10:00", "T2"),
    ("R5", "04:30:00", "T2"),
    ("R3", "06:00:00", "T2"),
  ])
  checks = dam_clocks().replace("R5,2026-07-10 00:00:00,2026-07-10 00:00:00\n", "")
  with_tool(() => {
    expect run_at_dam(log, checks: checks)
      == summary(fish: 2, kept: 7, discarded: 4, visits: 3, too_fast: 1, disputed: 1, estimated: 2)

    expect outline("histories") == [
      "T1 Release",
      "T1 Mouth too_fast disputed outside_clock_checks",
      "T2 Mouth outside_clock_checks",
    ]
  })
}

test "a clock check with the wrong month gets a warning, and is still used" with scenarios {
  log = log_of([("R1", "00:00:00", "T1"), ("R2", "03:00:00", "T1"), ("R3", "06:00:00", "T1")])
  checks = dam_clocks().replace("R2,2026-07-10 00:00:00,2026-07", "R2,2026-07-10 00:00:00,2026-08")
  with_tool(() => {
    expect run_at_dam(log, checks: checks) == CommandResult {
      ..summary(kept: 3, visits: 3),
      stderr: "warning: the clock of receiver R2 lost 2678400 seconds between its checks at "
        + "2026-04-01T00:00:00.000Z and 2026-08-10T00:00:00.000Z\n",
    }

    expect outline("histories") == ["T1 Release", "T1 Forebay", "T1 Bend"]
  })
}

// From one check to the next, the clock of this receiver gains or loses `excess` milliseconds more
// than it may without a warning.
data Stretch { receiver: Receiver, hours: Hours, extra_ms: u16, is_gain: Bool, excess: Excess }
type Receiver = Int where 1 <= it <= 3
type Hours = Int where 1 <= it <= 10_000
type Excess = Int where -60_000 <= it <= 1_000_000
type Stretches = List<Stretch> where it.size <= 8

fn stamp(ms: Int) -> Text { time.format_ms(Moment.from_ms(1_800_000_000_000 + ms)) }

// The checks are given in reverse, each one twice, and none of the receivers heard anything.
fn expect_warnings(stretches: [Stretch], offset: Int) {
  var checks = List<Text>(), expected = ""
  for receiver in 1..=3 {
    var shown = offset, actual = 0
    checks.push("R{receiver},{stamp(shown)},{stamp(actual)}\n")
    for stretch in stretches.filter(it => it.receiver == receiver) {
      span = stretch.hours * 3_600_000 + stretch.extra_ms
      drift = 60_000 + span / 1000 + stretch.excess
      if stretch.excess > 0 {
        verb = if stretch.is_gain { "gained" } else { "lost" }
        expected.add("warning: the clock of receiver R{receiver} {verb} {F64(drift) / 1000.0} ")
        expected.add("seconds between its checks at {stamp(actual)} and {stamp(actual + span)}\n")
      }

      shown += span + if stretch.is_gain { drift } else { -drift }
      actual += span
      checks.push("R{receiver},{stamp(shown)},{stamp(actual)}\n")
    }
  }

  with_tool(() => {
    text = "receiver,receiver_time,true_time\n" + checks.reversed().join("").repeat(2)
    outcome = run_at_dam(log_of([]), checks: text)
    expect outcome.stderr == expected
    expect outcome.exit_code == 0
  })
}

test "each pair of checks that drifts too far gets a warning, in order" (
  stretches: Stretches,
  offset: i32,
) with scenarios {
  expect_warnings(stretches, offset)
}

test "exactly the drift that's allowed gets no warning, and a millisecond more does"
    with scenarios {
  (extra_ms, is_gain, excess) = (each(0, 999), each(false, true), each(0, 1))
  expect_warnings([Stretch { receiver: 1, hours: 24, extra_ms: u16(extra_ms), is_gain, excess }], 0)
}

test "a warning is given even if a log is then refused" with scenarios {
  checks = "receiver,receiver_time,true_time\nR1,2026-04-01 00:00:00,2026-04-01 00:00:00\n"
    + "R1,2026-04-02 00:00:00,2926-04-02 00:00:00\n"
  with_tool(() => {
    outcome = run_at_dam(log_of([("R1", "00:00:00", "T1")]), checks: checks)
    expect outcome.exit_code == 1
    expect outcome.stderr.starts_with("warning: the clock of receiver R1 lost ")
    expect outcome.stderr.lines()[1..]
      == ["fish-passage: log:2: the clock checks put this time outside the years 0 to 9999"]
  })
}

const line_break = "a cell has a line break in it: look for a stray quote, such as a ditto mark"

test "ditto marks in a log don't hide detections" with scenarios {
  log = "receiver,time,tag,note\nR1,2026-05-01 00:00:00,T1,high water\n"
    + "R2,2026-05-01 03:00:00,T1,\"\nR3,2026-05-01 06:00:00,T1,\"\n"
  with_tool(() => {
    expect run_at_dam(log) == refusal(1, "log:3: {line_break}")
    expect saved() == nothing
  })
}

test "ditto marks in the clock file don't hide checks" with scenarios {
  checks = "receiver,receiver_time,true_time,by\nR1,2026-04-01 00:00:00,2026-04-01 00:00:00,\"\n"
    + "R1,2026-07-10 00:10:00,2026-07-10 00:00:00,\"\n"
  with_tool(() => {
    expect run_at_dam(log_of([("R1", "00:00:00", "T1")]), checks: checks)
      == refusal(1, "clocks:2: {line_break}")
    expect saved() == nothing
  })
}

test "ditto marks in the stations file don't move a receiver" with scenarios {
  moorings = "station,km,model,receiver\nRelease,0,VR2W,R1\nBend,10,\",R2\nMouth,200,\",R3\n"
  checks = dam_clocks(3).lines().filter(row => not row.starts_with("R2")).join("\n")
  log = "receiver,time,tag\nR1,2026-05-01 00:00:00,T1\nR3,2026-05-04 00:00:00,T1\n"
  with_tool(() => {
    expect run_at_dam(log, moorings: moorings, checks: checks)
      == refusal(1, "stations:3: {line_break}")
    expect saved() == nothing
  })
}

test "the stations file may have quoted cells within one line" with scenarios {
  moorings = "station,km,model,receiver\r\nRelease,0,\"VR2W, left bank\",R1\r\n"
    + "\"Bend\",10,\"on a 6\"\" pipe\",R2\r\nMouth,200,\"\"\"\",R3\r\n"
  log = log_of([("R1", "00:00:00", "T1"), ("R2", "02:00:00", "T1")])
  with_tool(() => {
    expect run_at_dam(log, "--range 0", moorings) == summary(kept: 2, visits: 2)

    expect outline("histories") == ["T1 Release", "T1 Bend"]
  })
}

test "a row that gives its station another range is named" with scenarios {
  moorings = dam_with_ranges(["", "", "", "", "500", ""])
  with_tool(() => {
    expect run_at_dam(log_of([("R1", "00:00:00", "T1")]), "--range 300", moorings)
      == refusal(1, "stations:7: station Mouth already has a different range")
    expect saved() == nothing
  })
}

test "a fish only has to swim from one station's range to the next one's" with scenarios {
  log = log_of([
    ("R1", "00:00:00", "T1"),
    ("R1", "00:10:00", "T1"),
    ("R2", "01:30:00", "T1"),
    ("R1", "00:00:00", "T2"),
    ("R1", "00:10:00", "T2"),
    ("R2", "01:29:59.999", "T2"),
  ])
  with_tool(() => {
    outcome = run_at_dam(log, "--range 300", dam_with_ranges(["100", "", "", "", "", ""]))
    expect outcome == summary(fish: 2, kept: 5, discarded: 1, visits: 3, enclosed: 0)
    expect outline("histories") == ["T1 Release", "T1 Bend", "T2 Release"]
    expect read_file("out/discards.csv")
      == "tag,station,km,time,receiver,receiver_time,reason,notes\n"
        + "T2,Bend,10,2026-05-01T01:29:59.999Z,R2,2026-05-01T01:29:59.999Z,isolated: 9.6 km from "
        + "Release at 2026-05-01T00:10:00.000Z in 4799.999 s needs 2.001 m/s (top speed 2 m/s),\n"
  })
}

test "stations that overlap and hear a fish by turns give one visit each" with scenarios {
  log = log_of([
    ("R2", "00:00:00", "T1"),
    ("R2", "00:01:00", "T1"),
    ("R3", "03:00:00", "T1"),
    ("R4", "03:01:00", "T1"),
    ("R3", "03:02:00", "T1"),
    ("R4", "03:03:00", "T1"),
    ("R3", "03:04:00", "T1"),
    ("R4", "03:05:00", "T1"),
  ])
  with_tool(() => {
    expect run_at_dam(log, "--range 300") == summary(kept: 8, visits: 3, enclosed: 0)
    expect visit_rows() == [
      "T1,1,Bend,10,00:00:00,00:01:00,2,,",
      "T1,2,Forebay,20,03:00:00,03:04:00,3,0.876,",
      "T1,3,Tailrace,20.4,03:01:00,03:05:00,3,,",
    ]
  })
}

test "a move is measured from the last detection, whichever visit it's in" with scenarios {
  log = log_of([
    ("R3", "03:00:00", "T1"),
    ("R4", "03:01:00", "T1"),
    ("R3", "03:02:00", "T1"),
    ("R4", "03:03:00", "T1"),
    ("R3", "03:30:00", "T1"),
    ("R2", "04:40:00", "T1"),
    ("R2", "04:41:00", "T1"),
  ])
  with_tool(() => {
    expect run_at_dam(log, "--range 300") == summary(kept: 7, visits: 3, too_fast: 1, enclosed: 1)
    expect visit_rows() == [
      "T1,1,Forebay,20,03:00:00,03:30:00,3,,",
      "T1,2,Tailrace,20.4,03:01:00,03:03:00,2,,enclosed",
      "T1,3,Bend,10,04:40:00,04:41:00,2,2.239,too_fast",
    ]
  })
}

fn by_turns() -> Text {
  log_of([
    ("R3", "03:00:00", "T1"),
    ("R4", "03:01:00", "T1"),
    ("R3", "03:02:00", "T1"),
    ("R4", "03:03:00", "T1"),
    ("R3", "03:04:00", "T1"),
  ])
}

test "stations exactly their two ranges apart don't overlap" with scenarios {
  with_tool(() => {
    expect run_at_dam(by_turns(), "--range 200") == summary(kept: 5, visits: 5, enclosed: 0)
    expect visit_rows() == [
      "T1,1,Forebay,20,03:00:00,03:00:00,1,,",
      "T1,2,Tailrace,20.4,03:01:00,03:01:00,1,0,",
      "T1,3,Forebay,20,03:02:00,03:02:00,1,0,",
      "T1,4,Tailrace,20.4,03:03:00,03:03:00,1,0,",
      "T1,5,Forebay,20,03:04:00,03:04:00,1,0,",
    ]
  })
}

test "a station only ends the visits that it doesn't overlap" with scenarios {
  moorings = dam_with_ranges(["", "", "300", "300", "", ""]) + "Riffle,20.8,R7,300\n"
  log = log_of([
    ("R3", "03:00:00", "T1"),
    ("R4", "03:01:00", "T1"),
    ("R7", "03:01:10", "T1"),
    ("R4", "03:01:20", "T1"),
    ("R3", "03:01:30", "T1"),
    ("R4", "03:05:00", "T1"),
  ])
  with_tool(() => {
    expect run_at_dam(log, "--range 0", moorings) == summary(kept: 6, visits: 4, enclosed: 2)
    expect visit_rows() == [
      "T1,1,Forebay,20,03:00:00,03:00:00,1,,",
      "T1,2,Tailrace,20.4,03:01:00,03:05:00,3,,",
      "T1,3,Riffle,20.8,03:01:10,03:01:10,1,,enclosed",
      "T1,4,Forebay,20,03:01:30,03:01:30,1,,enclosed",
    ]
  })
}

test "a silence at its own station ends a visit, but a discard doesn't" with scenarios {
  log = log_of([
    ("R3", "03:00:00", "T1"),
    ("R4", "03:20:00", "T1"),
    ("R5", "03:30:00", "T1"),
    ("R4", "03:50:00", "T1"),
    ("R3", "04:00:00", "T1"),
    ("R4", "04:30:00", "T1"),
    ("R3", "05:00:00.001", "T1"),
    ("R4", "05:00:00.001", "T1"),
  ])
  with_tool(() => {
    expect run_at_dam(log, "--range 300") == summary(kept: 7, discarded: 1, visits: 3, enclosed: 0)
    expect visit_rows() == [
      "T1,1,Forebay,20,03:00:00,04:00:00,2,,",
      "T1,2,Tailrace,20.4,03:20:00,05:00:00.001Z,4,,",
      "T1,3,Forebay,20,05:00:00.001Z,05:00:00.001Z,1,,",
    ]
  })
}

test "with every range 0 the results are as without ranges, whatever the option says"
    with scenarios {
  with_tool(() => {
    outcome = run_at_dam(by_turns(), "--range 300", dam_with_ranges(["0", "0", "0", "0", "0", "0"]))
    expect outcome == summary(kept: 5, visits: 5, too_fast: 4)

    first = saved()
    expect run_at_dam(by_turns()) == outcome
    expect saved() == first
  })
}

test "a tag that isn't listed has its history in unlisted.csv" with scenarios {
  log = log_of([
    ("R1", "00:00:00", "T1"),
    ("R2", "02:00:00", "T1"),
    ("R1", "00:30:00", "T2"),
    ("R2", "02:00:07", "X9"),
  ])
  with_tool(() => {
    expect run_at_dam(log, list: "tag\nT1\nT2\n")
      == summary(fish: 2, kept: 4, visits: 3, tags: Tags { unheard: 0, unlisted: 1 })

    expect outline("histories") == ["T1 Release", "T1 Bend", "T2 Release"]
    expect visit_rows("unlisted") == ["X9,1,Bend,10,02:00:07,02:00:07,1,,"]
  })
}

test "the tagging sheet will do as the list" with scenarios {
  sheet = "species,Tag,length_mm\ncoho,T1,121\ncoho, T2 ,\ncoho,T1,121\nchinook,T3,98\n"
    + "chinook,T4,104\nchinook,T4,104\n"
  log = log_of([
    ("R1", "00:00:00", "T1"),
    ("R2", "02:00:00", "T1"),
    ("R1", "00:30:00", "T2"),
    ("R1", "00:40:00", "t3"),
  ])
  with_tool(() => {
    expect run_at_dam(log, list: sheet)
      == summary(fish: 2, kept: 4, visits: 3, tags: Tags { unheard: 2, unlisted: 1 })

    expect outline("unlisted") == ["t3 Release"]
  })
}

test "old histories will do as the list, even if their tags look like formulas" with scenarios {
  log = log_of([
    ("R1", "00:00:00", "T1"),
    ("R1", "00:00:00", "-A1"),
    ("R1", "00:00:00", "'007"),
    ("R1", "00:00:00", "A;=1"),
  ])
  with_tool(() => {
    first = run_at_dam(log)
    histories = read_file("out/histories.csv") else panic("the histories weren't saved")
    expect run_at_dam(log, list: histories).stdout
      == first.stdout + "Tags: 0 listed but not heard, 0 heard but not listed\n"
    expect read_file("out/histories.csv") == histories
  })
}

test "a tag that isn't listed is still judged, and its detections are counted" with scenarios {
  log = log_of([
    ("R1", "00:00:00", "T1"),
    ("R1", "01:00:00", "X1"),
    ("R1", "01:01:00", "X1"),
    ("R1", "01:01:00", "X1"),
    ("R5", "01:02:00", "X1"),
    ("R2", "01:03:00", "X1"),
    ("R2", "01:04:00", "X1"),
  ])
  with_tool(() => {
    tags = Tags { unheard: 0, unlisted: 1 }
    expect run_at_dam(log, list: "tag\nT1\n")
      == summary(kept: 5, discarded: 1, repeated: 1, visits: 1, tags: tags)

    expect outline("unlisted") == ["X1 Release", "X1 Bend too_fast"]
    expect outline("discards") == ["X1 Mouth"]
  })
}

test "only the listed tags' enclosed visits are counted" with scenarios {
  log = log_of([
    ("R3", "03:00:00", "T1"),
    ("R4", "03:01:00", "T1"),
    ("R3", "03:02:00", "T1"),
    ("R3", "04:00:00", "X1"),
    ("R4", "04:01:00", "X1"),
    ("R3", "04:02:00", "X1"),
  ])
  with_tool(() => {
    expect run_at_dam(log, "--range 300", list: "tag\nT1\n")
      == summary(kept: 6, visits: 2, enclosed: 1, tags: Tags { unheard: 0, unlisted: 1 })
  })
}

test "with a list that has no rows, histories.csv has only its headings" with scenarios {
  log = log_of([("R1", "00:00:00", "T1"), ("R2", "02:00:00", "T1"), ("R1", "00:30:00", "T2")])
  with_tool(() => {
    expect run_at_dam(log, list: "tag\n")
      == summary(fish: 0, kept: 3, tags: Tags { unheard: 0, unlisted: 2 })

    expect read_file("out/histories.csv") == headings
  })
}

test "with every tag listed, unlisted.csv has only its headings" with scenarios {
  log = log_of([("R1", "00:00:00", "T1"), ("R2", "02:00:00", "T1")])
  with_tool(() => {
    expect run_at_dam(log, list: "tag\nT1\n")
      == summary(kept: 2, visits: 2, tags: Tags { unheard: 0, unlisted: 0 })

    expect read_file("out/unlisted.csv") == headings
  })
}

test "a bad or unreadable list is refused, and so is an unlisted tag's bad row" with scenarios {
  log = log_of([("R1", "00:00:00", "T1"), ("R9", "01:00:00", "X9")])
  with_tool(() => {
    expect run_command("{example} --tags lost") == refusal(2, "lost: no such file or folder")
    expect run_at_dam(log_of([("R1", "00:00:00", "T1")]), list: "tag,species\nT1,coho\n,coho\n")
      == refusal(1, "tags:3: tag is blank")
    expect run_at_dam(log, list: "tag\nT1\n")
      == refusal(1, "log:3: receiver R9 isn't in the stations file")
    expect saved() == nothing
  })
}

test "a log isn't taken for the list, even if it has no rows or is also a log" with scenarios {
  (rows, logs) = (each("2026-05-01 02:00:00,R2,T1,71\n", ""), each("weir", "weir first"))
  with_tool(() => {
    write_file("first", "Time,Receiver,Tag,signal\n{rows}")
    expect run_command("{setup} --top-speed 2 --tags first {logs}") == refusal(
      1,
      "first: this looks like a log, not a list of tags: it has a receiver and a time column",
    )
    expect saved() == nothing
  })
}

test "a list may say when its fish were tagged, or near which receiver" with scenarios {
  sheet = "tag,{each("time,nearest_receiver", "tagged_at,receiver")}\n"
    + "T1,2026-04-30 18:00:00,R1\nT2,2026-04-30 18:05:00,R1\n"
  log = log_of([("R1", "00:00:00", "T1"), ("R2", "02:00:00", "T1"), ("R2", "02:00:07", "X9")])
  with_tool(() => {
    expect run_at_dam(log, list: sheet)
      == summary(kept: 3, visits: 2, tags: Tags { unheard: 1, unlisted: 1 })
  })
}
