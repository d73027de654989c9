// The command: it reads the files that it's given, and saves the report.
import cli
import io
import system
import ./detections { Limits, Range }
import ./report
import ./results
import ./river { River }
import ./rows { Problem }
import ./season { Season }
import ./tags

type Speed = Decimal(3) where it > 0, "has to be above 0"
type Gap = Duration where it >= 0s, "can't be negative"
type Logs = List<cli.File> where it.size > 0

// Merges river receiver logs into a travel history for each tagged fish.
data Options {
  logs: Logs,           // CSV with the columns receiver, time and tag
  stations: cli.File,   // CSV with the columns station, km, receiver and, if you like, range_m
  clocks: cli.File,     // CSV with the columns receiver, receiver_time and true_time
  top_speed: Speed,     // the fastest that a fish can travel, in meters per second
  visit_gap: Gap = 1h,  // a longer silence ends a visit
  range: Range = 0,     // how far a station hears, unless it has a range_m
  tags: cli.File?,      // CSV with the column tag. Other tags' histories go in unlisted.csv
  out: cli.File,        // the folder for histories.csv and discards.csv
}

Options is cli.Cli {
  logs as "LOG", top_speed as "--top-speed M/S", range as "--range METERS", out as "--out FOLDER"
}

fn Options.inputs(self) -> List<cli.File> {
  var inputs = [@stations, @clocks] + @logs
  if @tags is some(file) { inputs.push(file) }
  inputs
}

fn Options.limits(self) -> Limits {
  Limits { top_speed: @top_speed.units, visit_gap: @visit_gap.ms() }
}

data BadInput { message: Text }
data InputAtRisk { message: Text }

claim never uses files except [io.read_text, io.is_same_file, results.save]
claim never uses results.save except [run]

spec fn was_read(file: cli.File, contents: Text) -> Bool {
  any io.read_text(path, _) returned text { path == file.path() and text == contents }
}

// Returns the summary. Nothing is saved unless every input is sound.
fn run(options: Options) -> Text {
  // The report is written from the stations and the clock checks that were named, and from every
  // log.
  claim before report.write(heard, _, _) {
    heard.is_whole
      and heard.logs.size == options.logs.size
      and (every i, log in options.logs { was_read(log, heard.logs[i]) })
      and (any io.read_text(path, _) returned text {
        path == options.stations.path() and heard.river.has_moorings(text, options.range)
      })
      and any io.read_text(path, _) returned text {
        path == options.clocks.path()
          and every receiver in heard.river.receivers { receiver.is_checked_by(text) }
      }
  }

  // No file that was read has a line break in a cell, which could hide rows or join two.
  claim before report.write(_, _, _) {
    every io.read_text(_, _) returned text { rows.has_one_line_rows(text) }
  }

  // The histories are divided just if a list was named, and then by what's in that file.
  claim before report.write(_, _, list) {
    if options.tags is some(file) {
      list is some(listed) and any io.read_text(path, _) returned text {
        path == file.path() and listed.is_read_from(text)
      }
    } else {
      list is none
    }
  }

  // Nothing is saved until each input has been found not to be one of the results.
  claim before results.save(out, finished, protected) {
    report.write returned finished
      and protected
        == [options.stations, options.clocks]
          + options.logs
          + (if options.tags is some(file) { [file] } else { [] })
      and every file in protected {
        results.would_replace(out.path(), file.path(), finished.unlisted is not none) returned false
      }
  }

  inputs = options.inputs()
  protect(inputs, options.out, has_list: options.tags is not none)

  var surveyed = read(options.stations, text => river.read_stations(text, options.range))
  read(options.clocks, text => surveyed.read_clocks(text))

  // These come before the logs are read, since a wrong check can be why a log is refused.
  for warning in report.clock_warnings(surveyed) { warn(warning) }

  list = if options.tags is some(file) { read(file, text => tags.read_list(text)) } else { none }
  heard = read_logs(surveyed, options.logs)

  finished = report.write(heard, options.limits(), list)
  if results.save(options.out, finished, inputs) is some(warning) { warn(warning) }
  finished.summary
}

// Fails if the results would replace any of the inputs.
fn protect(inputs: [cli.File], out: cli.File, has_list: Bool) {
  for at, file in inputs {
    invariant every i in 0..at {
      results.would_replace(out.path(), inputs[i].path(), has_list) returned false
    }

    if results.would_replace(out.path(), file.path(), has_list) {
      message = "{file.text()} is an input, and the results would replace it: choose another --out"
      fail InputAtRisk { message }
    }
  }
}

fn read_logs(take surveyed: River, logs: [cli.File]) -> Season {
  spec checked = surveyed
  var heard = Season(surveyed)
  for at, log in logs {
    invariant heard.is_whole and identical(heard.river, checked) and heard.logs.size == at
    invariant every i in 0..at { was_read(logs[i], heard.logs[i]) }

    read(log, text => heard.read_log(text))
  }

  heard
}

// Passes a file's text to `parse`, and adds the file's name to any problem that it finds.
fn read<T: Owned>(file: cli.File, parse: fn(Str) -> T fails Problem) -> T {
  text = io.read_text(file.path())
  parse(text) catch problem {
    place = if problem.line is some(line) { "{file.text()}:{line}" } else { "{file.text()}" }
    fail BadInput { message: "{place}: {problem.message}" }
  }
}

fn warn(warning: Str) { Log.line(system.unquoted_line(warning)) }

fn stop(exit_code: u8, message: Str) -> u8 {
  io.report(exit_code, "fish-passage: {system.unquoted_line(message)}")
}

fn main() -> u8 {
  options = cli.read<Options>("fish-passage", reject_repeats: true) catch e { return cli.report(e) }
  summary = run(options) catch e {
    return match e {
      BadInput(mistake) => stop(1, mistake.message)
      InputAtRisk(clash) => stop(2, clash.message)
      io.Error(unreadable) => stop(2, unreadable.unquoted())
      results.NotSaved(failure) => stop(3, failure.message)
    }
  }

  Console.print(summary.trim_end())
  0
}
