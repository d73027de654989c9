// Saves a report in the output folder.
import cli
import io
import ./report { Report, history_headings }

pub const histories_name = "histories.csv"
pub const unlisted_name = "unlisted.csv"
pub const discards_name = "discards.csv"

fn histories_in(folder: Path) -> Path { "{folder}/{histories_name}" }
fn unlisted_in(folder: Path) -> Path { "{folder}/{unlisted_name}" }
fn discards_in(folder: Path) -> Path { "{folder}/{discards_name}" }

// Whether saving in this folder would replace the file.
pub fn would_replace(folder: Path, file: Path, has_list: Bool) -> Bool {
  claim if succeeds and not result {
    (every output in [histories_in(folder), discards_in(folder)] {
      io.is_same_file(output, file) returned false
    }) and (not has_list or io.is_same_file(unlisted_in(folder), file) returned false)
  }

  io.is_same_file(histories_in(folder), file)
    or io.is_same_file(discards_in(folder), file)
    or (has_list and io.is_same_file(unlisted_in(folder), file))
}

fn is_among(path: Path, inputs: [cli.File]) -> Bool {
  for at, file in inputs {
    invariant every i in 0..at { io.is_same_file(path, inputs[i].path()) returned false }

    if io.is_same_file(path, file.path()) { return true }
  }

  false
}

// What has the name unlisted.csv as a run begins to save. `outdated` has to go.
pub type Unlisted = absent | input | outdated | foreign

// Whether the file was read, and found to begin as a file of histories does.
spec fn had_headings(path: Path) -> Bool {
  any io.File.read_exact(file, at, _) returned start {
    file.name == path.display() and at == 0 and start is some(line) and line == history_headings()
  }
}

fn has_headings(path: Path) -> Bool {
  claim if succeeds and result { had_headings(path) }

  file = io.open(path) catch io.Error { reason: :denied, .. } { return false }
  headings = history_headings()
  file.read_exact(0, headings.size) is some(line) and line == headings
}

// Finds what's there, for a run without a list.
fn examine_unlisted(folder: Path, inputs: [cli.File]) -> Unlisted {
  path = unlisted_in(folder)
  found = io.stat_no_follow(path) else return :absent

  // No run makes a link, and one may lead where this program can't look, so it isn't followed.
  if found.kind is :link {
    is_input = inputs.any(file => io.stat_no_follow(file.path()) == found)
    return if is_input { :input } else { :foreign }
  }

  if is_among(path, inputs) { return :input }
  if found.kind is :file and has_headings(path) { :outdated } else { :foreign }
}

// The old histories go first, listed or not, and the new ones come last. So if a run is cut short,
// any histories in the folder still belong with the discards beside them.
pub fn save(folder: Path, report: Report, inputs: [cli.File]) -> Unlisted {
  claim never uses files except [files.read, io.make_folders, io.lock, io.remove, io.save]
  claim before io.remove(path, durable) {
    durable
      and io.lock returned _
      and if io.remove called {
        path == unlisted_in(folder)
          and (report.unlisted is not none
            or (had_headings(path)
              and every file in inputs { io.is_same_file(path, file.path()) returned false }))
      } else {
        path == histories_in(folder)
      }
  }

  claim before io.save(_, _, durable) {
    durable
      and io.save never failed
      and io.remove(histories_in(folder)) returned _
      and (io.remove(unlisted_in(folder)) returned _
        or (report.unlisted is none and not had_headings(unlisted_in(folder))))
  }

  claim before io.save(path, contents, _) {
    if io.save never called {
      path == discards_in(folder) and contents == report.discards
    } else if report.unlisted is some(unlisted) and io.save.calls.size == 1 {
      path == unlisted_in(folder) and contents == unlisted and io.save returned _
    } else {
      path == histories_in(folder) and contents == report.histories and io.save returned _
    }
  }

  claim if succeeds {
    io.save.calls.size == (if report.unlisted is none { 2 } else { 3 }) and io.save never failed
  }

  io.make_folders(folder)
  _lock = io.lock("{folder}/")

  found = if report.unlisted is none { examine_unlisted(folder, inputs) } else { Unlisted.outdated }
  io.remove(histories_in(folder))
  if found is :outdated { io.remove(unlisted_in(folder)) }
  io.save(discards_in(folder), report.discards)
  if report.unlisted is some(unlisted) { io.save(unlisted_in(folder), unlisted) }
  io.save(histories_in(folder), report.histories)
  found
}
