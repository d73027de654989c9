// Saves a report in the output folder.
import cli
import file_details
import io
import ./report { Report, history_headings }

pub const histories_name = "histories.csv"
pub const unlisted_name = "unlisted.csv"
pub const discards_name = "discards.csv"
const names = [histories_name, unlisted_name, discards_name]

fn histories_in(folder: Path) -> Path { "{folder}/{histories_name}" }
fn unlisted_in(folder: Path) -> Path { "{folder}/{unlisted_name}" }
fn discards_in(folder: Path) -> Path { "{folder}/{discards_name}" }

// Where a result is written before it takes the old one's place.
fn draft_in(folder: Path, name: Str) -> Path { "{folder}/.fish-passage-draft-{name}" }

// Whether saving in this folder would replace the file, or remove it as a draft.
pub fn would_replace(folder: Path, file: Path, has_list: Bool) -> Bool {
  claim if succeeds and not result {
    (every output in [histories_in(folder), discards_in(folder)] {
      io.is_same_file(output, file) returned false
    })
      and (not has_list or io.is_same_file(unlisted_in(folder), file) returned false)
      and every name in names { io.is_same_file(draft_in(folder, name), file) returned false }
  }

  io.is_same_file(histories_in(folder), file)
    or io.is_same_file(discards_in(folder), file)
    or (has_list and io.is_same_file(unlisted_in(folder), file))
    or names.any(name => io.is_same_file(draft_in(folder, name), file))
}

fn is_among(path: Path, inputs: [cli.File]) -> Bool {
  for at, file in inputs {
    invariant every i in 0..at { io.is_same_file(path, inputs[i].path()) returned false }

    if io.is_same_file(path, file.path()) { return true }
  }

  false
}

// What has the name unlisted.csv as a run begins to save. `outdated` has to go.
pub type Unlisted = absent | input | outdated | foreign

// Whether the file was read, and found to begin as a file of histories does.
spec fn had_headings(path: Path) -> Bool {
  any io.File.read_exact(file, at, _) returned start {
    file.name == path.display() and at == 0 and start is some(line) and line == history_headings()
  }
}

fn begins_with_headings(path: Path) -> Bool {
  claim if succeeds and result { had_headings(path) }

  file = io.open(path) catch io.Error { reason: :denied, .. } { return false }
  headings = history_headings()
  file.read_exact(0, headings.size) is some(line) and line == headings
}

// Finds what's there, for a run without a list.
fn examine_unlisted(folder: Path, inputs: [cli.File]) -> Unlisted {
  path = unlisted_in(folder)
  found = io.stat_no_follow(path) else return :absent

  // No run makes a link, and one may lead where this program can't look, so it isn't followed.
  if found.kind is :link {
    is_input = inputs.any(file => io.stat_no_follow(file.path()) == found)
    return if is_input { :input } else { :foreign }
  }

  if is_among(path, inputs) { return :input }
  if found.kind is :file and begins_with_headings(path) { :outdated } else { :foreign }
}

// What has become of the old histories, listed or not, and how a failure's message ends to say so.
pub table Fate | remark: Str {
  kept         | ""
  gone         | ", and the old histories are gone"
  unknown      | ", and the old histories may be gone"
}

// Every result was written, but they couldn't all be put in place.
pub data NotInPlace { cause: io.Error, fate: Fate }

// Nothing old is touched until every new result is on the disk, as a draft.
pub fn save(folder: Path, report: Report, inputs: [cli.File]) -> Unlisted {
  claim never uses files except [
    files.read,
    io.make_folders,
    io.lock,
    remove_drafts,
    write_drafts,
    put_in_place,
  ]

  claim before remove_drafts(from) { from == folder and io.lock returned _ }
  claim before write_drafts(to, _) { to == folder and io.lock returned _ }
  claim before put_in_place(to, has_list, unlisted) {
    to == folder
      and write_drafts(folder, report) returned _
      and has_list == (report.unlisted is not none)
      and if has_list {
        unlisted is :outdated
      } else {
        (unlisted is :outdated) == had_headings(unlisted_in(folder))
          and (unlisted is not :outdated or every file in inputs {
            io.is_same_file(unlisted_in(folder), file.path()) returned false
          })
      }
  }

  claim if succeeds { put_in_place returned _ }

  io.make_folders(folder)
  _lock = io.lock("{folder}/")
  remove_drafts(folder)  // A killed run may have left some.

  has_list = report.unlisted is not none
  {
    write_drafts(folder, report)
    found = if has_list { Unlisted.outdated } else { examine_unlisted(folder, inputs) }
    put_in_place(folder, has_list, found)
    found
  } catch e {
    // The first failure is the one to report, and the next run removes any draft that stays.
    remove_drafts(folder) catch _ {}
    fail e
  }
}

fn remove_drafts(folder: Path) {
  claim never uses files except [io.remove]
  claim before io.remove(path, _) {
    any name in names { path == draft_in(folder, name) }
  }

  for name in names { io.remove(draft_in(folder, name), durable: false) }
}

// Whether the draft of this result has been written in full, and synced.
spec fn is_drafted(folder: Path, name: Str, contents: Str) -> Bool {
  any io.stage(_, written, at, durable) returned _ {
    at == draft_in(folder, name) and written == contents and durable
  }
}

// Each draft has the permissions of the file that it will replace, before anything is written to
// it.
fn write_drafts(folder: Path, report: Report) {
  claim never uses files except [files.read, io.stage, io.open_to_write]
  claim before io.stage(_, _, at, _) {
    any name in names { at == draft_in(folder, name) }
  }

  claim if succeeds {
    is_drafted(folder, discards_name, report.discards)
      and is_drafted(folder, histories_name, report.histories)
      and (if report.unlisted is some(unlisted) { is_drafted(folder, unlisted_name, unlisted) })
      and io.stage.calls.size == (if report.unlisted is none { 2 } else { 3 })
  }

  // discards.csv only replaces a file that the user may write, which a rename doesn't check.
  io.stage(discards_in(folder), report.discards, at: draft_in(folder, discards_name))
  if io.exists(discards_in(folder)) { _ = io.open_to_write(discards_in(folder), durable: false) }

  if report.unlisted is some(unlisted) { draft_histories(folder, unlisted_name, unlisted) }
  draft_histories(folder, histories_name, report.histories)
}

// Histories may replace anything that can be removed. In place of a link, they get the permissions
// of the file that it leads to.
fn draft_histories(folder: Path, name: Str, contents: Str) {
  path: Path = "{folder}/{name}"
  draft = draft_in(folder, name)
  (kind, kind_at_end) = (io.stat_no_follow(path)?.kind, io.stat(path)?.kind)
  if kind == :folder and not io.list_names(path).is_empty() { fail io.error(path, :not_empty) }

  model = if kind_at_end != :file {
    draft  // There's no such file yet, so it gets the usual permissions.
  } else if kind == :link {
    file_details.resolve_inside(folder, name, :follow)
  } else {
    path
  }

  io.stage(model, contents, at: draft)
}

// The old histories go first, listed or not, and the new ones come last. So if a run is cut short,
// any histories in the folder still belong with the discards beside them.
fn put_in_place(folder: Path, has_list: Bool, unlisted: Unlisted) {
  claim never uses files except [io.exists, io.remove, io.rename]
  claim before io.remove(path, durable) {
    durable
      and if io.remove called {
        path == unlisted_in(folder) and unlisted is :outdated
      } else {
        path == histories_in(folder)
      }
  }

  claim before io.rename(_, _, durable) {
    durable
      and io.rename never failed
      and io.remove(histories_in(folder)) returned _
      and (unlisted is not :outdated or io.remove(unlisted_in(folder)) returned _)
  }

  claim before io.rename(from, to, _) {
    if io.rename never called {
      from == draft_in(folder, discards_name) and to == discards_in(folder)
    } else if has_list and io.rename.calls.size == 1 {
      from == draft_in(folder, unlisted_name) and to == unlisted_in(folder) and io.rename returned _
    } else {
      from == draft_in(folder, histories_name)
        and to == histories_in(folder)
        and io.rename returned _
    }
  }

  claim if succeeds {
    io.rename.calls.size == (if has_list { 3 } else { 2 }) and io.rename never failed
  }

  var fate = Fate.kept
  {
    remove_histories(histories_in(folder), edit fate)
    if unlisted is :outdated { remove_histories(unlisted_in(folder), edit fate) }
    io.rename(draft_in(folder, discards_name), discards_in(folder))
    if has_list {
      io.rename(draft_in(folder, unlisted_name), unlisted_in(folder))
    }

    io.rename(draft_in(folder, histories_name), histories_in(folder))
  } catch cause {
    fail NotInPlace { cause, fate }
  }
}

fn remove_histories(path: Path, edit fate: Fate) {
  was_there = io.exists(path)
  io.remove(path) catch e {
    // A removal can fail after the file has gone, while it's being synced.
    if was_there and fate is :kept {
      fate = (if io.exists(path) { Fate.kept } else { Fate.gone }) catch _ { Fate.unknown }
    }

    fail e
  }

  if was_there { fate = :gone }
}
