import ./river
import ./rows { Problem }
import ./samples

// R1 gains a second in every ten, R2 has never been checked, and R3's checks are absurd.
fn read(logs: [Str]) -> Season {
  var sample = river.read_stations("station,km,receiver\nBay,0,R2\nBay,0,R3\nWeir,1.5,R1")
  sample.read_clocks("""
    receiver,receiver_time,true_time
    R1,1970-01-01 00:00:00,1970-01-01 00:00:00
    R1,1970-01-01 00:00:11,1970-01-01 00:00:10
    R3,1970-01-01 00:00:00,1970-01-01 00:00:00
    R3,1970-01-01 00:00:01,2970-01-01 00:00:00
    """)
  var season = Season(sample)
  for log in logs { season.read_log("receiver,time,tag\n{log}") }
  season
}

test "detections are corrected, placed and filed by tag" {
  season = read(["R1,1970-01-01 00:00:22,b", "R1,1970-01-01 00:00:05.5,a"])
  found = season.into_fish(samples.limits)
    .map(fish => (fish.tag, fish.history.visits.flat_map(visit => visit.detections)))
  inside = Detection {
    time: 5000,
    place: 1500,
    station: 1,
    receiver: 0,
    shown: 5500,
    is_estimate: false,
    range: 0,
  }

  outside = Detection { ..inside, time: 20_000, shown: 22_000, is_estimate: true }
  expect found == [("a", [inside]), ("b", [outside])]
}

test "rows that are mixed in one log each get their own receiver's clock and place" {
  season = read(["R3,1970-01-01 00:00:00,a\nR1,1970-01-01 00:00:11,b\nR1,1970-01-01 00:00:00,a"])
  expect season.by_tag["a"].map(heard => (heard.time, heard.place)) == [(0, 0), (0, 1500)]
  expect season.by_tag["b"].map(heard => (heard.time, heard.place)) == [(10_000, 1500)]
}

test "a detection that can't be placed or timed is refused" {
  expect read(["R9,1970-01-01 00:00:00,a"]) fails Problem {
    line: 2,
    message: "receiver R9 isn't in the stations file",
  }

  expect read(["R2,1970-01-01 00:00:00,a"]) fails Problem {
    line: 2,
    message: "receiver R2 has no clock check",
  }

  expect read(["R3,1970-01-02 00:00:00,a"]) fails Problem {
    line: 2,
    message: "the clock checks put this time outside the years 0 to 9999",
  }
}
