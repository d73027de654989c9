// Runs the real main on a simulated machine that has the files in example/, and reads what it left.
import csv
import server/scenarios { CommandResult, main_host, read_file }
import ../main

pub const stations: [u8] = embed "../../example/stations.csv"
pub const clocks: [u8] = embed "../../example/clocks.csv"
const estuary: [u8] = embed "../../example/logs/estuary.csv"
const bridge: [u8] = embed "../../example/logs/bridge.csv"
const weir: [u8] = embed "../../example/logs/weir.csv"
pub const lake: [u8] = embed "../../example/logs/lake.csv"

pub const setup = "--stations stations --clocks clocks --out out"
pub const example = "{setup} --top-speed 2 estuary bridge weir lake"

pub const headings = "tag,visit,station,km,arrived,departed,detections,speed_m_s,notes\n"

pub fn with_tool(scene: fn()) {
  scenarios.run(
    main.main,
    autostart: false,
    files: [
      ("stations", stations),
      ("clocks", clocks),
      ("estuary", estuary),
      ("bridge", bridge),
      ("weir", weir),
      ("lake", lake),
      ("tags", "tag\nA69-101\n".bytes),
    ],
    scene,
  )
}

// How many tags were listed but not heard, and heard but not listed.
pub data Tags { unheard: Int, unlisted: Int }

// What a run that succeeds prints. It only has a line for `enclosed` if a station has a range, and
// one for `tags` if there's a list.
pub fn summary(
  fish: Int = 1,
  kept: Int = 0,
  discarded: Int = 0,
  repeated: Int = 0,
  visits: Int = 0,
  too_fast: Int = 0,
  disputed: Int = 0,
  estimated: Int = 0,
  enclosed: Int? = none,
  tags: Tags? = none,
) -> CommandResult {
  var stdout = "Fish: {fish}\n"
    + "Detections: {kept} kept, {discarded} discarded, {repeated} repeated\n"
    + "Visits: {visits}, with {too_fast} marked too_fast, {disputed} marked disputed "
    + "and {estimated} marked outside_clock_checks\n"
  if enclosed is some(count) { stdout.add("Enclosed visits: {count}\n") }
  if tags is some(count) {
    stdout.add("Tags: {count.unheard} listed but not heard, ")
    stdout.add("{count.unlisted} heard but not listed\n")
  }

  CommandResult { stdout }
}

pub fn refusal(exit_code: u8, message: Str) -> CommandResult {
  CommandResult { exit_code, stderr: "fish-passage: {message}\n" }
}

// The results in the folder `out`. Each is none if its file is missing.
pub data Saved { histories: Text? = none, unlisted: Text? = none, discards: Text? = none }

pub const nothing = Saved {}

pub fn saved() -> Saved {
  Saved {
    histories: read_file("out/histories.csv"),
    unlisted: read_file("out/unlisted.csv"),
    discards: read_file("out/discards.csv"),
  }
}

// Every file on the machine, with its contents.
pub fn all_files() -> Map<Text, List<u8>> { main_host().edit_disk(disk => copy disk.files) }

fn text_of(name: Str) -> Text {
  read_file("out/{name}.csv") else panic("{name} wasn't saved")
}

// Returns the tag, the station and any notes from each row of a saved file.
pub fn outline(name: Str) -> List<Text> {
  text = text_of(name)
  var reader = csv.named_reader(text, ','), found = List<Text>()
  while reader.next() {
    found.push(
      ["tag", "station", "notes"].filter_map(column => reader.get(column)).join(" ").trim()
    )
  }

  found
}

// Returns the rows of a file of histories, with just the time of day for each time.
pub fn visit_rows(name: Str = "histories") -> List<Text> {
  text_of(name).lines()[1..].map(line => line.replace("2026-05-01T", "").replace(".000Z", ""))
}
