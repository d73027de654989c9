// Saves a report in the output folder.
import io
import ./report { Report }

pub const histories_name = "histories.csv"
pub const discards_name = "discards.csv"

fn histories_in(folder: Path) -> Path { "{folder}/{histories_name}" }
fn discards_in(folder: Path) -> Path { "{folder}/{discards_name}" }

// Whether saving in this folder would replace the file.
pub fn would_replace(folder: Path, file: Path) -> Bool {
  claim if succeeds and not result {
    every output in [histories_in(folder), discards_in(folder)] {
      io.is_same_file(output, file) returned false
    }
  }

  io.is_same_file(histories_in(folder), file) or io.is_same_file(discards_in(folder), file)
}

// The old histories go first and the new ones come last. So if a run is cut short, any histories in
// the folder still belong with the discards beside them.
pub fn save(folder: Path, report: Report) {
  claim never uses files except [io.make_folders, io.lock, io.remove, io.save]
  claim before io.remove(path, _) { path == histories_in(folder) and io.lock returned _ }
  claim before io.save(path, contents, durable) {
    durable
      and if io.save called {
        path == histories_in(folder) and contents == report.histories and io.save returned _
      } else {
        path == discards_in(folder)
          and contents == report.discards
          and io.remove(durable: true) returned _
      }
  }

  claim if succeeds { io.save.calls.size == 2 and io.save never failed }

  io.make_folders(folder)
  _lock = io.lock("{folder}/")
  io.remove(histories_in(folder))
  io.save(discards_in(folder), report.discards)
  io.save(histories_in(folder), report.histories)
}
