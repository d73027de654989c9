// Runs with a list of the study's tags.
import server/scenarios { read_file, run_command, write_file }
import ./dam { log_of, run_at_dam }
import ./tool {
  Tags, example, headings, nothing, outline, refusal, saved, setup, summary, visit_rows, with_tool,
}

// How a list divides the histories.

test "a tag that isn't listed has its history in unlisted.csv" with scenarios {
  log = log_of([
    ("R1", "00:00:00", "T1"),
    ("R2", "02:00:00", "T1"),
    ("R1", "00:30:00", "T2"),
    ("R2", "02:00:07", "X9"),
  ])
  with_tool(() => {
    expect run_at_dam(log, list: "tag\nT1\nT2\n")
      == summary(fish: 2, kept: 4, visits: 3, tags: Tags { unheard: 0, unlisted: 1 })
    expect outline("histories") == ["T1 Release", "T1 Bend", "T2 Release"]
    expect visit_rows("unlisted") == ["X9,1,Bend,10,02:00:07,02:00:07,1,,"]
  })
}

test "a tag that isn't listed is still judged, and its detections are counted" with scenarios {
  log = log_of([
    ("R1", "00:00:00", "T1"),
    ("R1", "01:00:00", "X1"),
    ("R1", "01:01:00", "X1"),
    ("R1", "01:01:00", "X1"),
    ("R5", "01:02:00", "X1"),
    ("R2", "01:03:00", "X1"),
    ("R2", "01:04:00", "X1"),
  ])
  with_tool(() => {
    tags = Tags { unheard: 0, unlisted: 1 }
    expect run_at_dam(log, list: "tag\nT1\n")
      == summary(kept: 5, discarded: 1, repeated: 1, visits: 1, tags: tags)
    expect outline("unlisted") == ["X1 Release", "X1 Bend too_fast"]
    expect outline("discards") == ["X1 Mouth"]
  })
}

test "only the listed tags' enclosed visits are counted" with scenarios {
  log = log_of([
    ("R3", "03:00:00", "T1"),
    ("R4", "03:01:00", "T1"),
    ("R3", "03:02:00", "T1"),
    ("R3", "04:00:00", "X1"),
    ("R4", "04:01:00", "X1"),
    ("R3", "04:02:00", "X1"),
  ])
  with_tool(() => {
    expect run_at_dam(log, "--range 300", list: "tag\nT1\n")
      == summary(kept: 6, visits: 2, enclosed: 1, tags: Tags { unheard: 0, unlisted: 1 })
  })
}

test "with a list that has no rows, histories.csv has only its headings" with scenarios {
  log = log_of([("R1", "00:00:00", "T1"), ("R2", "02:00:00", "T1"), ("R1", "00:30:00", "T2")])
  with_tool(() => {
    expect run_at_dam(log, list: "tag\n")
      == summary(fish: 0, kept: 3, tags: Tags { unheard: 0, unlisted: 2 })
    expect read_file("out/histories.csv") == headings
  })
}

test "with every tag listed, unlisted.csv has only its headings" with scenarios {
  log = log_of([("R1", "00:00:00", "T1"), ("R2", "02:00:00", "T1")])
  with_tool(() => {
    expect run_at_dam(log, list: "tag\nT1\n")
      == summary(kept: 2, visits: 2, tags: Tags { unheard: 0, unlisted: 0 })
    expect read_file("out/unlisted.csv") == headings
  })
}

// What will do as a list.

test "the tagging sheet will do as the list" with scenarios {
  sheet = "species,Tag,length_mm\ncoho,T1,121\ncoho, T2 ,\ncoho,T1,121\nchinook,T3,98\n"
    + "chinook,T4,104\nchinook,T4,104\n"
  log = log_of([
    ("R1", "00:00:00", "T1"),
    ("R2", "02:00:00", "T1"),
    ("R1", "00:30:00", "T2"),
    ("R1", "00:40:00", "t3"),
  ])
  with_tool(() => {
    expect run_at_dam(log, list: sheet)
      == summary(fish: 2, kept: 4, visits: 3, tags: Tags { unheard: 2, unlisted: 1 })
    expect outline("unlisted") == ["t3 Release"]
  })
}

test "old histories will do as the list, even if their tags look like formulas" with scenarios {
  log = log_of([
    ("R1", "00:00:00", "T1"),
    ("R1", "00:00:00", "-A1"),
    ("R1", "00:00:00", "'007"),
    ("R1", "00:00:00", "A;=1"),
  ])
  with_tool(() => {
    first = run_at_dam(log)
    histories = read_file("out/histories.csv") else panic("the histories weren't saved")
    expect run_at_dam(log, list: histories).stdout
      == first.stdout + "Tags: 0 listed but not heard, 0 heard but not listed\n"
    expect read_file("out/histories.csv") == histories
  })
}

test "a list may say when its fish were tagged, or near which receiver" with scenarios {
  sheet = "tag,{each("time,nearest_receiver", "tagged_at,receiver")}\n"
    + "T1,2026-04-30 18:00:00,R1\nT2,2026-04-30 18:05:00,R1\n"
  log = log_of([("R1", "00:00:00", "T1"), ("R2", "02:00:00", "T1"), ("R2", "02:00:07", "X9")])
  with_tool(() => {
    expect run_at_dam(log, list: sheet)
      == summary(kept: 3, visits: 2, tags: Tags { unheard: 1, unlisted: 1 })
  })
}

test "a bad or unreadable list is refused, and so is an unlisted tag's bad row" with scenarios {
  log = log_of([("R1", "00:00:00", "T1"), ("R9", "01:00:00", "X9")])
  with_tool(() => {
    expect run_command("{example} --tags lost") == refusal(2, "lost: no such file or folder")
    expect run_at_dam(log_of([("R1", "00:00:00", "T1")]), list: "tag,species\nT1,coho\n,coho\n")
      == refusal(1, "tags:3: tag is blank")
    expect run_at_dam(log, list: "tag\nT1\n")
      == refusal(1, "log:3: receiver R9 isn't in the stations file")
    expect saved() == nothing
  })
}

test "a log isn't taken for the list, even if it has no rows or is also a log" with scenarios {
  (rows, logs) = (each("2026-05-01 02:00:00,R2,T1,71\n", ""), each("weir", "weir first"))
  with_tool(() => {
    write_file("first", "Time,Receiver,Tag,signal\n{rows}")
    expect run_command("{setup} --top-speed 2 --tags first {logs}") == refusal(
      1,
      "first: this looks like a log, not a list of tags: it has a receiver and a time column",
    )
    expect saved() == nothing
  })
}
