// Gathers the detections from all of a season's logs, by tag.
import ./detections { Detection }
import ./river { River }
import ./rows

pub type Season { pub readonly river: River, by_tag: Map<Text, List<Detection>> }

pub fn Season.new(take river: River) -> Season { Season { river, by_tag: Map() } }

// A log may hold the detections of any receivers, in any order.
pub fn Season.read_log(edit self, text: Str) {
  var row = rows.Cursor(text, ["receiver", "time", "tag"])
  while row.next() {
    detection = @river.locate(row, row.text(0), row.time(1))
    @by_tag.get_or_insert(row.text(2), []).push(detection)
  }
}

// Visits the tags in order of name, so that it doesn't matter which was heard first.
pub fn Season.each_fish(self, handle: fn(Str, [Detection])) {
  for tag in @by_tag.keys().sorted() { handle(tag, @by_tag[tag]) }
}
