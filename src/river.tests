fn stations(lines: Str) -> River { read_stations("station,km,receiver\n{lines}") }

fn with_clocks(lines: Str) -> River {
  var river = stations("Weir,1,R1\nWeir,1,R2")
  river.read_clocks("receiver,receiver_time,true_time\n{lines}")
  river
}

test "a station may have several receivers, and the order of the rows doesn't matter" {
  river = stations(
    each("Weir,12.3456,R1\nBay,-2,R3\nWeir,12.346,R2", "Bay,-2,R3\nWeir,12.346,R2\nWeir,12.346,R1")
  )
  expect river.stations == [
    Station { name: "Bay", place: -2000, range: 0 },
    Station { name: "Weir", place: 12_346, range: 0 },
  ]
  expect river.receivers.map(receiver => "{receiver.name} {receiver.station}")
    == ["R1 1", "R2 1", "R3 0"]
}

test "a line break in a cell or a heading of the stations file is refused where its row begins" {
  (line, text) = each(
    (1, "station,km,receiver,\"a\nnote\"\nWeir,1,R1,\n"),
    (2, "station,km,receiver,note\nWeir,1,R1,\"left\nbank\"\nBay,2,R2,\n"),
    (2, "station,km,receiver\nWeir,1,\"R\n1\"x"),
  )
  _ = read_stations(text) catch e {
    message = "a cell has a line break in it: look for a stray quote, such as a ditto mark"
    expect e == Problem { line, message }
    return
  }

  expect false
}

test "a distance has to be a number" {
  km = each("far", "1 km", "NaN", "inf", "1000000.001", "-1e300")
  expect stations("Weir,{km},R1") fails Problem { line: 2, .. }
}

test "a station or a receiver can't be in two places" {
  expect stations("Weir,1,R1\nWeir,2,R2") fails Problem {
    line: 3,
    message: "station Weir already has a different km",
  }

  expect stations("Weir,1,R1\nBay,2,R1") fails Problem {
    line: 3,
    message: "receiver R1 is already at a different station",
  }
}

fn ranges(lines: Str) -> List<Int> {
  read_stations("station,km,receiver,Range_M\n{lines}", 300).stations.map(it => Int(it.range))
}

test "a station has its own range, or else the default" {
  expect ranges("A,1,R1,0\nB,2,R2, \nC,3,R3, 100000") == [0, 300, 100_000]
  expect read_stations("station,km,receiver\nA,1,R1", 300).stations[0].range == 300
}

test "a range has to be whole meters, within the limits" {
  range = each("-1", "100001", "1.5", "300.0", "3e2", "300 m", "99999999999999999999")
  expect ranges("A,1,R1,\nB,2,R2,{range}") fails Problem { line: 3, .. }
}

test "a station can't have two ranges, and a blank counts as the default" {
  expect ranges("A,1,R1,300\nA,1,R2,") == [300]
  (first, second) = each(("500", "501"), ("500", ""), ("", "0"))
  expect ranges("A,1,R1,{first}\nA,1,R2,{second}") fails Problem {
    line: 3,
    message: "station A already has a different range",
  }
}

test "there can't be two columns of ranges" {
  expect read_stations("station,km,receiver,range_m,range_m\nA,1,R1,1,2") fails Problem {
    line: none,
    message: "there's more than one column called range_m",
  }
}

test "each receiver gets its own checks" {
  river = with_clocks("R2,1970-01-01 00:00:05,1970-01-01 00:00:03")
  expect river.receivers[0].clock is none
  expect river.receivers[1].clock?.checks == [Check { shown: 5000, actual: 3000 }]
}

test "a check of an unknown receiver is refused, since it's probably mistyped" {
  expect with_clocks("r1,1970-01-01 00:00:05,1970-01-01 00:00:03") fails Problem {
    line: 2,
    message: "receiver r1 isn't in the stations file",
  }
}

test "checks that contradict each other are both named" {
  _ = with_clocks(
    "R1,2026-05-01 00:00:00,2026-05-01 00:00:00\nR1,2026-09-01 00:00:00,2025-09-01 00:00:00"
  ) catch e {
    expect e.message
      == "the clock of receiver R1 doesn't run forward between two checks: "
        + "it showed 2026-05-01T00:00:00.000Z at 2026-05-01T00:00:00.000Z, "
        + "and 2026-09-01T00:00:00.000Z at 2025-09-01T00:00:00.000Z"
    return
  }

  expect false
}
