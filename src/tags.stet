// The list of a study's own tags.
import csv
import ./rows

pub type TagList { cells: Set<Text> }

pub fn read_list(text: Str) -> TagList {
  var cells = Set<Text>(), row = rows.Cursor(text, ["tag"])
  while row.next() { cells.add(row.text(0)) }
  TagList { cells }
}

// Old histories may be the list, so it may have a tag the way that they write it.
pub fn TagList.has(self, tag: Str) -> Bool { @cells.has(tag) or @cells.has(as_written(tag)) }

pub fn TagList.count_unheard(self, heard: [Text]) -> Int {
  var unheard = copy @cells
  for tag in heard {
    unheard.swap_remove(tag)
    unheard.swap_remove(as_written(tag))
  }

  unheard.size
}

// A tag's cell in the results, which has a ' in it if a spreadsheet would run the tag as a formula.
fn as_written(tag: Str) -> Text {
  var writer = csv.Writer.for_people(',')
  writer.write_cell(tag)
  written = csv.rows(writer.take_text(), ',') catch _ { panic("a Writer only writes valid CSV") }
  written[0][0]
}
