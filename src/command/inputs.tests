// Which input files are refused, and which clock checks get a warning.
import time
import server/scenarios { CommandResult, run_command, write_file }
import ./dam { dam_clocks, dam_with_ranges, log_of, run_at_dam }
import ./tool { example, nothing, outline, refusal, saved, summary, with_tool }

const line_break = "a cell has a line break in it: look for a stray quote, such as a ditto mark"

// From one check to the next, the clock of this receiver gains or loses `excess` milliseconds more
// than it may without a warning.
data Stretch { receiver: Receiver, hours: Hours, extra_ms: u16, is_gain: Bool, excess: Excess }
type Receiver = Int where 1 <= it <= 3
type Hours = Int where 1 <= it <= 10_000
type Excess = Int where -60_000 <= it <= 1_000_000
type Stretches = List<Stretch> where it.size <= 8

fn stamp(ms: Int) -> Text { time.format_ms(Moment.from_ms(1_800_000_000_000 + ms)) }

// The checks are given in reverse, each one twice, and none of the receivers heard anything.
fn expect_warnings(stretches: [Stretch], offset: Int) {
  var checks = List<Text>(), expected = ""
  for receiver in 1..=3 {
    var shown = offset, actual = 0
    checks.push("R{receiver},{stamp(shown)},{stamp(actual)}\n")
    for stretch in stretches.filter(it => it.receiver == receiver) {
      span = stretch.hours * 3_600_000 + stretch.extra_ms
      drift = 60_000 + span / 1000 + stretch.excess
      if stretch.excess > 0 {
        verb = if stretch.is_gain { "gained" } else { "lost" }
        expected.add("warning: the clock of receiver R{receiver} {verb} {F64(drift) / 1000.0} ")
        expected.add("seconds between its checks at {stamp(actual)} and {stamp(actual + span)}\n")
      }

      shown += span + if stretch.is_gain { drift } else { -drift }
      actual += span
      checks.push("R{receiver},{stamp(shown)},{stamp(actual)}\n")
    }
  }

  with_tool(() => {
    text = "receiver,receiver_time,true_time\n" + checks.reversed().join("").repeat(2)
    outcome = run_at_dam(log_of([]), checks: text)
    expect outcome.stderr == expected
    expect outcome.exit_code == 0
  })
}

// Mistakes in a file.

test "a bad input is named, and the last results stay" with scenarios {
  with_tool(() => {
    expect run_command(example).exit_code == 0
    first = saved()
    write_file("odd", "receiver,time,tag\nR9,2026-05-11 00:00:00,a\n")
    expect run_command("{example} odd")
      == refusal(1, "odd:2: receiver R9 isn't in the stations file")
    expect run_command("{example} clocks") == refusal(1, "clocks: there's no column called time")
    expect run_command("{example} lost") == refusal(2, "lost: no such file or folder")
    expect saved() == first
  })
}

test "a clock that runs backward is refused, and its receiver is named" with scenarios {
  checks = dam_clocks().replace("R2,2026-07-10 00:00:00,2026", "R2,2026-07-10 00:00:00,2025")
  with_tool(() => {
    expect run_at_dam(log_of([("R1", "00:00:00", "T1")]), checks: checks) == refusal(
      1,
      "clocks: the clock of receiver R2 doesn't run forward between two checks: "
        + "it showed 2026-04-01T00:00:00.000Z at 2026-04-01T00:00:00.000Z, "
        + "and 2026-07-10T00:00:00.000Z at 2025-07-10T00:00:00.000Z",
    )
    expect saved() == nothing
  })
}

test "a row that gives its station another range is named" with scenarios {
  moorings = dam_with_ranges(["", "", "", "", "500", ""])
  with_tool(() => {
    expect run_at_dam(log_of([("R1", "00:00:00", "T1")]), "--range 300", moorings)
      == refusal(1, "stations:7: station Mouth already has a different range")
    expect saved() == nothing
  })
}

test "ditto marks in a log don't hide detections" with scenarios {
  log = "receiver,time,tag,note\nR1,2026-05-01 00:00:00,T1,high water\n"
    + "R2,2026-05-01 03:00:00,T1,\"\nR3,2026-05-01 06:00:00,T1,\"\n"
  with_tool(() => {
    expect run_at_dam(log) == refusal(1, "log:3: {line_break}")
    expect saved() == nothing
  })
}

test "ditto marks in the clock file don't hide checks" with scenarios {
  checks = "receiver,receiver_time,true_time,by\nR1,2026-04-01 00:00:00,2026-04-01 00:00:00,\"\n"
    + "R1,2026-07-10 00:10:00,2026-07-10 00:00:00,\"\n"
  with_tool(() => {
    expect run_at_dam(log_of([("R1", "00:00:00", "T1")]), checks: checks)
      == refusal(1, "clocks:2: {line_break}")
    expect saved() == nothing
  })
}

test "ditto marks in the stations file don't move a receiver" with scenarios {
  moorings = "station,km,model,receiver\nRelease,0,VR2W,R1\nBend,10,\",R2\nMouth,200,\",R3\n"
  checks = dam_clocks(3).lines().filter(row => not row.starts_with("R2")).join("\n")
  log = "receiver,time,tag\nR1,2026-05-01 00:00:00,T1\nR3,2026-05-04 00:00:00,T1\n"
  with_tool(() => {
    expect run_at_dam(log, moorings: moorings, checks: checks)
      == refusal(1, "stations:3: {line_break}")
    expect saved() == nothing
  })
}

test "the stations file may have quoted cells within one line" with scenarios {
  moorings = "station,km,model,receiver\r\nRelease,0,\"VR2W, left bank\",R1\r\n"
    + "\"Bend\",10,\"on a 6\"\" pipe\",R2\r\nMouth,200,\"\"\"\",R3\r\n"
  log = log_of([("R1", "00:00:00", "T1"), ("R2", "02:00:00", "T1")])
  with_tool(() => {
    expect run_at_dam(log, "--range 0", moorings) == summary(kept: 2, visits: 2)
    expect outline("histories") == ["T1 Release", "T1 Bend"]
  })
}

// Clock checks that drift too far.

test "a clock check with the wrong month gets a warning, and is still used" with scenarios {
  log = log_of([("R1", "00:00:00", "T1"), ("R2", "03:00:00", "T1"), ("R3", "06:00:00", "T1")])
  checks = dam_clocks().replace("R2,2026-07-10 00:00:00,2026-07", "R2,2026-07-10 00:00:00,2026-08")
  with_tool(() => {
    expect run_at_dam(log, checks: checks) == CommandResult {
      ..summary(kept: 3, visits: 3),
      stderr: "warning: the clock of receiver R2 lost 2678400 seconds between its checks at "
        + "2026-04-01T00:00:00.000Z and 2026-08-10T00:00:00.000Z\n",
    }

    expect outline("histories") == ["T1 Release", "T1 Forebay", "T1 Bend"]
  })
}

test "each pair of checks that drifts too far gets a warning, in order" (
  stretches: Stretches,
  offset: i32,
) with scenarios {
  expect_warnings(stretches, offset)
}

test "exactly the drift that's allowed gets no warning, and a millisecond more does"
    with scenarios {
  (extra_ms, is_gain, excess) = (each(0, 999), each(false, true), each(0, 1))
  expect_warnings([Stretch { receiver: 1, hours: 24, extra_ms: u16(extra_ms), is_gain, excess }], 0)
}

test "a warning is given even if a log is then refused" with scenarios {
  checks = "receiver,receiver_time,true_time\nR1,2026-04-01 00:00:00,2026-04-01 00:00:00\n"
    + "R1,2026-04-02 00:00:00,2926-04-02 00:00:00\n"
  with_tool(() => {
    outcome = run_at_dam(log_of([("R1", "00:00:00", "T1")]), checks: checks)
    expect outcome.exit_code == 1
    expect outcome.stderr.starts_with("warning: the clock of receiver R1 lost ")
    expect outcome.stderr.lines()[1..]
      == ["fish-passage: log:2: the clock checks put this time outside the years 0 to 9999"]
  })
}
