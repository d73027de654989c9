// Saves a report in the output folder.
import io
import ./report { Report }

pub const histories_name = "histories.csv"
pub const discards_name = "discards.csv"

// Whether saving in this folder would replace the file.
pub fn would_replace(folder: Path, file: Path) -> Bool {
  io.is_same_file("{folder}/{histories_name}", file)
    or io.is_same_file("{folder}/{discards_name}", file)
}

// The old histories go first and the new ones come last. So if a run is cut short, any histories in
// the folder still belong with the discards beside them.
pub fn save(folder: Path, report: Report) {
  io.make_folders(folder)
  _lock = io.lock("{folder}/")
  io.remove("{folder}/{histories_name}")
  io.save("{folder}/{discards_name}", report.discards)
  io.save("{folder}/{histories_name}", report.histories)
}
