// A second river, with a station on each side of a dam, and two receivers at its mouth.
import server/scenarios { CommandResult, run_command, write_file }
import ./tool { setup }

const dam_stations = """
  station,km,receiver
  Release,0,R1
  Bend,10,R2
  Forebay,20,R3
  Tailrace,20.4,R4
  Mouth,200,R5
  Mouth,200,R6

  """

// The dam's stations, with these cells under range_m.
pub fn dam_with_ranges(cells: [Str]) -> Text {
  var text = "station,km,receiver,range_m\n"
  for at, line in dam_stations.lines()[1..] { text.add("{line},{cells[at]}\n") }
  text
}

// Every clock was right on the 1st of April and on the 10th of July.
pub fn dam_clocks(receivers: Int = 6) -> Text {
  var text = "receiver,receiver_time,true_time\n"
  for number in 1..=receivers {
    for at in ["2026-04-01 00:00:00", "2026-07-10 00:00:00"] { text.add("R{number},{at},{at}\n") }
  }

  text
}

// Each entry is a receiver, a time of day on the 1st of May, and a tag.
pub fn log_of(entries: [(Str, Str, Str)]) -> Text {
  lines = entries.map(((receiver, at, tag)) => "{receiver},2026-05-01 {at},{tag}\n")
  "receiver,time,tag\n{lines.join("")}"
}

// Runs the command at a top speed of 2 m/s, with these options besides. The other arguments are the
// contents of its files. Without `checks`, each receiver in `moorings` has a clock that's right.
pub fn run_at_dam(
  log: Str,
  options: Str = "",
  moorings: Str = dam_stations,
  checks: Str? = none,
  list: Str? = none,
) -> CommandResult {
  right_clocks = dam_clocks(moorings.lines().size - 1)
  write_file("stations", moorings)
  write_file("clocks", checks else right_clocks)
  write_file("log", log)
  var command = "{setup} --top-speed 2 {options}"
  if list is some(text) {
    write_file("tags", text)
    command.add(" --tags tags")
  }

  run_command("{command} log")
}
