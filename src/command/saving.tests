// What a run does to the `--out` folder, whatever it finds there and whatever goes wrong.
import file_details
import io
import server/scenarios {
  CommandResult, check_concurrent, main_host, read_file, run_command, write_file,
}
import ./dam { log_of, run_at_dam }
import ./tool {
  Saved, Tags, all_files, clocks, example, headings, lake, outline, refusal, saved, setup, stations,
  summary, with_tool,
}

const result_names = ["histories.csv", "unlisted.csv", "discards.csv"]

const earlier_run = "{setup} --top-speed 2 --tags tags lake"

const left_alone =
  "warning: out/unlisted.csv was left as it is, since it doesn't look like a file of histories\n"

// How many bytes are missing from the end of the histories' heading line.
type Lost = Int where 0 <= it <= headings.size

// What may have the name unlisted.csv, other than a file that can be read.
type Oddity = folder | pipe | link | broken_link | looped_link | unreadable

// The bits of a mode that are for everyone but the owner.
type Others = Int where 0 <= it <= 0o77

fn mode_of(name: Str) -> Int? { file_details.metadata("out/{name}", follow: false)?.mode }

// Leaves the results of `earlier_run`, and returns the files that `command` should turn them into.
fn prepare_for(command: Str) -> Map<Text, List<u8>> {
  expect run_command(command).exit_code == 0
  new = all_files()
  expect run_command(earlier_run).exit_code == 0
  new
}

// No input is harmed.

test "an input is never overwritten" with scenarios {
  name = each("histories.csv", "discards.csv")
  (inputs, contents) = each(
    ("--stations ./{name} --clocks clocks lake", stations),
    ("--stations stations --clocks ./{name} lake", clocks),
    ("--stations stations --clocks clocks weir ./{name}", lake),
    ("--stations stations --clocks clocks --tags ./{name} weir", lake),
  )
  with_tool(() => {
    write_file(name, contents)
    expect run_command("{inputs} --top-speed 2 --out .")
      == refusal(2, "./{name} is an input, and the results would replace it: choose another --out")
    expect read_file(name) == contents.utf8_lossy()
  })
}

test "unlisted.csv never replaces an input" with scenarios {
  inputs = each("--tags unlisted.csv lake", "--tags tags unlisted.csv")
  with_tool(() => {
    write_file("unlisted.csv", lake)
    expect run_command("--stations stations --clocks clocks --top-speed 2 --out . {inputs}")
      == refusal(
        2,
        "unlisted.csv is an input, and the results would replace it: choose another --out",
      )
    expect read_file("unlisted.csv") == lake.utf8_lossy()
  })
}

test "a draft that a killed run left isn't removed if it's an input" with scenarios {
  draft = "out/.fish-passage-draft-{each(result_names)}"
  with_tool(() => {
    write_file(draft, lake)
    expect run_command("{example} {draft}")
      == refusal(2, "{draft} is an input, and the results would replace it: choose another --out")
    expect read_file(draft) == lake.utf8_lossy()
  })
}

// A run without a list only removes an unlisted.csv that holds histories.

test "a run without a list removes the last unlisted.csv, but not an input by that name"
    with scenarios {
  with_tool(() => {
    expect run_command("{example} --tags tags").exit_code == 0
    expect outline("unlisted") == ["A69-102 Estuary"]
    outcome = run_command(example)
    expect outcome.exit_code == 0 and outcome.stderr == ""
    expect read_file("out/unlisted.csv") is none
    write_file("out/unlisted.csv", lake)
    with_input = run_command("{example} out/unlisted.csv")
    expect with_input.exit_code == 0 and with_input.stderr == ""
    expect read_file("out/unlisted.csv") == lake.utf8_lossy()
  })
}

test "a run without a list leaves the user's own unlisted.csv, and says so" with scenarios {
  notes = "tag,owner\nX9,hatchery\n"
  with_tool(() => {
    usual = run_command(example)
    results = saved()
    write_file("out/unlisted.csv", notes)
    outcome = run_command(example)
    expect read_file("out/unlisted.csv") == notes
    expect outcome == CommandResult { ..usual, stderr: left_alone }
    expect saved() == Saved { ..results, unlisted: notes }

    // Its tags can still be a list, and a run with a list still replaces it.
    elsewhere = example.replace("--out out", "--out second")
    expect run_command("{elsewhere} --tags out/unlisted.csv").stdout
      .ends_with("Tags: 1 listed but not heard, 2 heard but not listed\n")
    expect run_command("{example} --tags tags").stderr == ""
    expect outline("unlisted") == ["A69-102 Estuary"]
  })
}

test "a run without a list only removes an unlisted.csv that begins with the headings" (
  lost: Lost,
  rest: List<u8>,
) with scenarios {
  start = each(
    headings,
    headings[..headings.size - lost],
    "\u{feff}{headings}",
    headings.replace("\n", "\r\n"),
  )
  contents = concat([start, rest])
  with_tool(() => {
    usual = run_command(example)
    for name in ["unlisted.csv", "unlisted.csv.bak", "histories.csv.new", ".histories.csv.tmp"] {
      write_file("out/{name}", contents)
    }

    var expected = all_files()
    is_histories = contents.starts_with(headings)
    if is_histories { _ = expected.swap_remove("out/unlisted.csv") }
    outcome = run_command(example)
    expect all_files() == expected
    expect outcome == CommandResult { ..usual, stderr: if is_histories { "" } else { left_alone } }
  })
}

test "a run without a list leaves anything by that name that isn't a file it can read"
    with scenarios {
  oddity = each(Oddity.all)
  with_tool(() => {
    usual = run_command(example)
    path: Path = "out/unlisted.csv"
    match oddity {
      :folder => io.make_folders(path)
      :pipe => file_details.make_pipe(path, 0o644)
      :link => file_details.make_symlink("histories.csv", path)
      :broken_link => file_details.make_symlink("lost", path)
      :looped_link => file_details.make_symlink("unlisted.csv", path)
      :unreadable => {
        write_file("out/unlisted.csv", headings)
        file_details.chmod(path, 0o200)
      }
    }

    before = io.stat_no_follow(path)
    expect run_command(example) == CommandResult { ..usual, stderr: left_alone }
    expect io.stat_no_follow(path) == before
  })
}

// Two runs overlap.

test "two runs at once don't mix their results" with scenarios {
  with_tool(() => check_concurrent(example, "{setup} --top-speed 2 lake"))
}

test "two runs at once don't mix their unlisted tags" with scenarios {
  (listed, unlisted) = ("{example} --tags tags", "{setup} --top-speed 2 lake")
  (first, second) = each((listed, unlisted), (unlisted, listed))
  with_tool(() => check_concurrent(first, second))
}

// A run is killed, or the disk fails.

test "whatever fails, histories are only found beside their own discards" with scenarios {
  with_tool(() => {
    expect run_command(example).exit_code == 0
    new = saved()
    expect run_command("{setup} --top-speed 2 lake").exit_code == 0
    earlier = saved()
    var exit_code = 0
    simulate(() => { exit_code = run_command(example).exit_code })
    expect saved() == new or (exit_code != 0 and (saved() == earlier or saved().histories is none))
  })
}

test "whatever fails, unlisted tags are only found beside their own discards" with scenarios {
  command = "{example}{each("", " --tags tags")}"
  with_tool(() => {
    expect run_command(command).exit_code == 0
    new = saved()
    expect run_command("{setup} --top-speed 2 --tags tags lake").exit_code == 0
    earlier = saved()
    var exit_code = 0
    simulate(() => { exit_code = run_command(command).exit_code })
    unfinished = [
      earlier,
      Saved { unlisted: earlier.unlisted, discards: earlier.discards },
      Saved { discards: earlier.discards },
      Saved { discards: new.discards },
      Saved { unlisted: new.unlisted, discards: new.discards },
    ]
    expect saved() == new or (exit_code != 0 and unfinished.has(saved()))
  })
}

test "however little room there is, a run saves every result or changes nothing" with scenarios {
  command = "{example}{each("", " --tags tags")}"
  with_tool(() => {
    new = prepare_for(command)
    earlier = all_files()
    for room in 0..1000 by 50 {
      main_host().edit_disk(disk => { disk.free_bytes = room })
      outcome = run_command(command)
      if outcome.exit_code == 0 { break }
      expect all_files() == earlier
      expect outcome.exit_code == 3 and not outcome.stderr.contains("gone")
    }

    expect all_files() == new
  })
}

test "whichever change to the disk fails, nothing is left over, and any loss is reported"
    with scenarios {
  (command, passing) = ("{example}{each("", " --tags tags")}", each(0..40))
  with_tool(() => {
    new = prepare_for(command)
    earlier = all_files()
    main_host().edit_disk(disk => { disk.failing_changes = [passing] })
    outcome = run_command(command)
    if outcome.exit_code == 0 {
      expect all_files() == new
    } else {
      expect outcome.exit_code == 3
      expect all_files().all((name, _) => earlier.has(name))
      expect outcome.stderr.contains("the old histories are gone") == (all_files() != earlier)
    }

    // The last choice is past the end, so every change has had its turn.
    if passing == 39 {
      expect main_host().edit_disk(disk => disk.failing_changes.size) == 1
    }
  })
}

test "whatever stops a run, the next one saves its results and leaves nothing else" with scenarios {
  command = "{example}{each("", " --tags tags")}"
  with_tool(() => {
    new = prepare_for(command)
    simulate(() => { _ = run_command("{example} --tags tags") })
    outcome = run_command(command)
    expect outcome.exit_code == 0 and outcome.stderr == ""
    expect all_files() == new
  })
}

test "a failure doesn't speak of old histories if there were none" with scenarios {
  passing = each(0..30)
  with_tool(() => {
    main_host().edit_disk(disk => { disk.failing_changes = [passing] })
    expect not run_command("{example} --tags tags").stderr.contains("old histories")
  })
}

test "if the disk stops answering, the message never hides that the histories are gone"
    with scenarios {
  with_tool(() => {
    var has_been_unsure = false
    for passing in 0..400 {
      expect run_command(earlier_run).exit_code == 0
      earlier = saved()
      main_host().edit_disk(disk => { disk.failing_calls = [passing] + List.filled(50, 0) })
      outcome = run_command("{example} --tags tags")
      main_host().edit_disk(disk => { disk.failing_calls = [] })
      if outcome.exit_code == 0 { break }
      if outcome.stderr.ends_with("the old histories may be gone\n") {
        has_been_unsure = true
      } else {
        expect outcome.stderr.ends_with("the old histories are gone\n") == (saved() != earlier)
      }
    }

    expect has_been_unsure
  })
}

// An old result isn't a plain file that may be written.

test "an old result that can't be replaced is found before any other is touched" with scenarios {
  (name, reason) = each(
    ("discards.csv", "it's a folder"),
    ("unlisted.csv", "the folder isn't empty"),
    ("histories.csv", "the folder isn't empty"),
  )
  with_tool(() => {
    expect run_command(earlier_run).exit_code == 0
    io.remove("out/{name}")
    write_file("out/{name}/notes", "mine")
    earlier = all_files()
    expect run_command("{example} --tags tags")
      == refusal(3, "the results weren't saved: out/{name}: {reason}")
    expect all_files() == earlier
  })
}

test "old unlisted histories outlast a refused save, and will still do as a list" with scenarios {
  with_tool(() => {
    write_file("out/histories.csv/notes.txt", "mine\n")
    write_file(
      "out/unlisted.csv",
      "{headings}X9,1,Bend,10,2026-05-01T02:00:00.000Z,2026-05-01T02:00:00.000Z,1,,\n",
    )
    earlier = saved()
    expect run_at_dam(log_of([("R1", "00:00:00", "T1")]))
      == refusal(3, "the results weren't saved: out/histories.csv: the folder isn't empty")
    expect saved() == earlier

    elsewhere = setup.replace("--out out", "--out second")
    expect run_command("{elsewhere} --top-speed 2 --tags out/unlisted.csv log")
      == summary(fish: 0, kept: 1, tags: Tags { unheard: 1, unlisted: 1 })
  })
}

test "read-only histories are replaced and stay so, but read-only discards stop the run"
    with scenarios {
  with_tool(() => {
    new = prepare_for("{example} --tags tags")
    earlier = all_files()
    for name in result_names { file_details.chmod("out/{name}", 0o400) }
    expect run_command("{example} --tags tags")
      == refusal(3, "the results weren't saved: out/discards.csv: access is denied")
    expect all_files() == earlier

    file_details.chmod("out/discards.csv", 0o600)
    expect run_command("{example} --tags tags").exit_code == 0
    expect all_files() == new and mode_of("histories.csv") == 0o400
  })
}

test "histories take a link's place, with the mode of the file that it led to" with scenarios {
  with_tool(() => {
    write_file("out/autumn.csv", "mine")
    file_details.chmod("out/autumn.csv", 0o640)
    file_details.make_symlink("autumn.csv", "out/histories.csv")
    file_details.make_symlink("lost", "out/unlisted.csv")
    expect run_command("{example} --tags tags").exit_code == 0
    expect mode_of("histories.csv") == 0o640 and mode_of("unlisted.csv") == 0o644
    expect read_file("out/autumn.csv") == "mine"
  })
}

// The results keep their permissions.

test "running again keeps private results private" with scenarios {
  with_tool(() => {
    expect run_command("{example} --tags tags").exit_code == 0
    for name in result_names { file_details.chmod("out/{name}", 0o600) }
    expect run_command("{example} --tags tags").exit_code == 0
    expect result_names.all(name => mode_of(name) == 0o600)
  })
}

test "each result has the old one's mode, or else the usual one" (old_modes: [Others?; 3])
    with scenarios {
  with_tool(() => {
    expect run_command(earlier_run).exit_code == 0
    for at, name in result_names {
      if old_modes[at] is some(others) {
        file_details.chmod("out/{name}", 0o600 + others)
      } else {
        io.remove("out/{name}")
      }
    }

    expect run_command("{example} --tags tags").exit_code == 0
    for at, name in result_names { expect mode_of(name) == 0o600 + (old_modes[at] else 0o44) }
  })
}

test "wherever a run stops, no file in a folder of private results is open to others"
    with scenarios {
  with_tool(() => {
    expect run_command(earlier_run).exit_code == 0
    for name in result_names {
      file_details.chmod("out/{name}", 0o600)
      io.sync("out/{name}")  // Or a power cut could undo that.
    }

    simulate(() => { _ = run_command("{example} --tags tags") })
    for name in io.list_names("out") { expect mode_of(name) == 0o600 }
  })
}
