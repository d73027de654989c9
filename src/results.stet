// Saves a report in the output folder, and words what the user has to be told about that.
import cli
import file_details
import io
import ./report { Report, history_headings }

table Output | file_name: Str {
  histories  | "histories.csv"
  unlisted   | "unlisted.csv"
  discards   | "discards.csv"
}

fn path_of(folder: Path, output: Output) -> Path { "{folder}/{output.file_name}" }

// Where a result is written before it takes the old one's place.
fn draft_of(folder: Path, output: Output) -> Path {
  "{folder}/.fish-passage-draft-{output.file_name}"
}

// Whether saving in this folder would replace the file, or remove it as a draft.
pub fn would_replace(folder: Path, file: Path, has_list: Bool) -> Bool {
  claim if succeeds and not result {
    io.is_same_file(path_of(folder, :histories), file) returned false
      and io.is_same_file(path_of(folder, :discards), file) returned false
      and (not has_list or io.is_same_file(path_of(folder, :unlisted), file) returned false)
      and every output in Output.all {
        io.is_same_file(draft_of(folder, output), file) returned false
      }
  }

  io.is_same_file(path_of(folder, :histories), file)
    or io.is_same_file(path_of(folder, :discards), file)
    or (has_list and io.is_same_file(path_of(folder, :unlisted), file))
    or Output.all.any(output => io.is_same_file(draft_of(folder, output), file))
}

fn is_among(path: Path, inputs: [cli.File]) -> Bool {
  for at, file in inputs {
    invariant every i in 0..at { io.is_same_file(path, inputs[i].path()) returned false }

    if io.is_same_file(path, file.path()) { return true }
  }

  false
}

// What a run does about unlisted.csv.
type UnlistedPlan =
  | write           // There's a list, so it's one of the results, whatever has that name now.
  | remove          // It holds old histories, which wouldn't belong with the new results.
  | ignore          // There's nothing by that name, or it's one of the inputs.
  | leave_and_warn  // It's anything else, which may be the user's own.

// Whether the file was read, and found to begin as a file of histories does.
spec fn had_headings(path: Path) -> Bool {
  any io.File.read_exact(file, at, _) returned start {
    file.name == path.display() and at == 0 and start is some(line) and line == history_headings()
  }
}

fn begins_with_headings(path: Path) -> Bool {
  claim if succeeds and result { had_headings(path) }

  file = io.open(path) catch io.Error { reason: :denied, .. } { return false }
  headings = history_headings()
  file.read_exact(0, headings.size) is some(line) and line == headings
}

fn plan_for_unlisted(folder: Path, report: Report, inputs: [cli.File]) -> UnlistedPlan {
  if report.unlisted is not none { return :write }
  path = path_of(folder, :unlisted)
  found = io.stat_no_follow(path) else return :ignore

  // No run makes a link, and one may lead where this program can't look, so it isn't followed.
  if found.kind is :link {
    is_input = inputs.any(file => io.stat_no_follow(file.path()) == found)
    return if is_input { :ignore } else { :leave_and_warn }
  }

  if is_among(path, inputs) { return :ignore }
  if found.kind is :file and begins_with_headings(path) { :remove } else { :leave_and_warn }
}

// What has become of the old histories, listed or not, and how a failure's message ends to say so.
table Fate | remark: Str {
  kept     | ""
  gone     | ", and the old histories are gone"
  unknown  | ", and the old histories may be gone"
}

pub data NotSaved { message: Text }

// Nothing old is touched until every new result is on the disk, as a draft. Returns a warning if it
// leaves an unlisted.csv that could be taken for a result.
pub fn save(out: cli.File, report: Report, inputs: [cli.File]) -> Text? fails NotSaved {
  claim never uses files except [
    files.read,
    io.make_folders,
    io.lock,
    remove_drafts,
    write_drafts,
    put_in_place,
  ]

  claim before remove_drafts(from) { from == out.path() and io.lock returned _ }
  claim before write_drafts(to, _) { to == out.path() and io.lock returned _ }
  claim before put_in_place(to, plan, _) {
    unlisted = path_of(to, :unlisted)
    to == out.path()
      and write_drafts(to, report) returned _
      and (plan is :write) == (report.unlisted is not none)
      and (plan is :write or (plan is :remove) == had_headings(unlisted))
      and (plan is not :remove
        or every file in inputs { io.is_same_file(unlisted, file.path()) returned false })
  }

  claim if succeeds { put_in_place returned _ }

  var fate = Fate.kept
  plan = replace_results(out.path(), report, inputs, edit fate) catch cause {
    fail NotSaved { message: "the results weren't saved: {cause.unquoted()}{fate.remark}" }
  }

  if plan is not :leave_and_warn { return none }
  "warning: {out.text()}/{Output.unlisted.file_name} was left as it is, "
    + "since it doesn't look like a file of histories"
}

// Returns what it did about unlisted.csv.
fn replace_results(
  folder: Path,
  report: Report,
  inputs: [cli.File],
  edit fate: Fate,
) -> UnlistedPlan {
  io.make_folders(folder)
  _lock = io.lock("{folder}/")
  remove_drafts(folder)  // A killed run may have left some.

  {
    write_drafts(folder, report)
    plan = plan_for_unlisted(folder, report, inputs)
    put_in_place(folder, plan, edit fate)
    plan
  } catch e {
    // The first failure is the one to report, and the next run removes any draft that stays.
    remove_drafts(folder) catch _ {}
    fail e
  }
}

fn remove_drafts(folder: Path) {
  claim never uses files except [io.remove]
  claim before io.remove(path, _) {
    any output in Output.all { path == draft_of(folder, output) }
  }

  for output in Output.all { io.remove(draft_of(folder, output), durable: false) }
}

// Whether the draft of this result has been written in full, and synced.
spec fn is_drafted(folder: Path, output: Output, contents: Str) -> Bool {
  any io.stage(_, written, at, durable) returned _ {
    at == draft_of(folder, output) and written == contents and durable
  }
}

// Each draft has the permissions of the file that it will replace, before anything is written to
// it.
fn write_drafts(folder: Path, report: Report) {
  claim never uses files except [files.read, io.stage, io.open_to_write]
  claim before io.stage(_, _, at, _) {
    any output in Output.all { at == draft_of(folder, output) }
  }

  claim if succeeds {
    is_drafted(folder, :discards, report.discards)
      and is_drafted(folder, :histories, report.histories)
      and (if report.unlisted is some(unlisted) { is_drafted(folder, :unlisted, unlisted) })
      and io.stage.calls.size == (if report.unlisted is none { 2 } else { 3 })
  }

  draft_discards(folder, report.discards)
  if report.unlisted is some(unlisted) { draft_histories(folder, :unlisted, unlisted) }
  draft_histories(folder, :histories, report.histories)
}

// `put_in_place` never removes the old discards, but renames the draft over them, once the old
// histories are gone. So whatever should stop that has to be found here: a folder by that name, or
// a file that the user may not write, which a rename wouldn't check.
fn draft_discards(folder: Path, contents: Str) {
  path = path_of(folder, :discards)
  io.stage(path, contents, at: draft_of(folder, :discards))
  if io.exists(path) { _ = io.open_to_write(path, durable: false) }
}

// `put_in_place` removes the old histories, listed or not, so the new ones may replace anything
// that can be removed, even a read-only file. In place of a link, they get the permissions of the
// file that it leads to.
fn draft_histories(folder: Path, output: Output, contents: Str) {
  (path, draft) = (path_of(folder, output), draft_of(folder, output))
  (kind, kind_at_end) = (io.stat_no_follow(path)?.kind, io.stat(path)?.kind)
  if kind == :folder and not io.list_names(path).is_empty() { fail io.error(path, :not_empty) }

  permissions_from = if kind_at_end != :file {
    draft  // That doesn't exist yet, so the draft gets the usual permissions.
  } else if kind == :link {
    file_details.resolve_inside(folder, output.file_name, :follow)
  } else {
    path
  }

  io.stage(permissions_from, contents, at: draft)
}

// The old histories go first, listed or not, and the new ones come last. So if a run is cut short,
// any histories in the folder still belong with the discards beside them.
fn put_in_place(folder: Path, plan: UnlistedPlan, edit fate: Fate) {
  claim never uses files except [io.exists, io.remove, io.rename]
  claim before io.remove(path, durable) {
    durable
      and if io.remove called {
        path == path_of(folder, :unlisted) and plan is :write | :remove
      } else {
        path == path_of(folder, :histories)
      }
  }

  claim before io.rename(_, _, durable) {
    durable
      and io.rename never failed
      and io.remove(path_of(folder, :histories)) returned _
      and (plan is :ignore | :leave_and_warn or io.remove(path_of(folder, :unlisted)) returned _)
  }

  claim before io.rename(from, to, _) {
    if io.rename never called {
      from == draft_of(folder, :discards) and to == path_of(folder, :discards)
    } else if plan is :write and io.rename.calls.size == 1 {
      from == draft_of(folder, :unlisted)
        and to == path_of(folder, :unlisted)
        and io.rename returned _
    } else {
      from == draft_of(folder, :histories)
        and to == path_of(folder, :histories)
        and io.rename returned _
    }
  }

  claim if succeeds {
    io.rename.calls.size == (if plan is :write { 3 } else { 2 }) and io.rename never failed
  }

  remove_histories(path_of(folder, :histories), edit fate)
  if plan is :write | :remove { remove_histories(path_of(folder, :unlisted), edit fate) }
  io.rename(draft_of(folder, :discards), path_of(folder, :discards))
  if plan is :write {
    io.rename(draft_of(folder, :unlisted), path_of(folder, :unlisted))
  }

  io.rename(draft_of(folder, :histories), path_of(folder, :histories))
}

fn remove_histories(path: Path, edit fate: Fate) {
  was_there = io.exists(path)
  io.remove(path) catch e {
    // A removal can fail after the file has gone, while it's being synced.
    if was_there and fate is :kept {
      fate = (if io.exists(path) { Fate.kept } else { Fate.gone }) catch _ { Fate.unknown }
    }

    fail e
  }

  if was_there { fate = :gone }
}
