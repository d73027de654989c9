// The list of a study's own tags.
import csv
import ./rows { Problem, cell }
import ./season { looks_like_log }

pub type TagList { cells: Set<Text> }

// Whether the list has the tag in each of the file's rows, and nothing else.
pub spec fn TagList.is_read_from(self, text: Str) -> Bool {
  are_tags_of(@cells, text, rows.count(text))
}

spec fn are_tags_of(cells: Set<Text>, text: Str, end: Int) -> Bool {
  every tag: Text {
    cells.has(tag) == any at in 0..end { cell(text, at, "tag") == tag }
  }
}

spec fn has_no_blank(text: Str, end: Int) -> Bool {
  every at in 0..end { cell(text, at, "tag") != "" }
}

pub fn read_list(text: Str) -> TagList {
  claim if succeeds { result.is_read_from(text) }
  claim if looks_like_log(text) { fails }
  claim if succeeds {
    rows.has_one_line_rows(text) and has_no_blank(text, rows.count(text))
  }

  claim if rows.is_well_formed_with(text, ["tag"])
      and not looks_like_log(text)
      and rows.has_one_line_rows(text)
      and has_no_blank(text, rows.count(text)) {
    succeeds
  }

  if rows.peek_for_headings(text, ["receiver", "time"]) {
    message = "this looks like a log, not a list of tags: it has a receiver and a time column"
    fail Problem { line: none, message }
  }

  var cells = Set<Text>(), row = rows.Cursor(text, ["tag"])
  while row.next() {
    invariant row.source == text and row.columns == ["tag"]
    invariant are_tags_of(cells, text, row.done) and has_no_blank(text, row.done)

    cells.add(row.text(0))
  }

  TagList { cells }
}

// Old histories may be the list, so it may have a tag the way that they write it.
pub fn TagList.has(self, tag: Str) -> Bool { @cells.has(tag) or @cells.has(as_written(tag)) }

// A tag is listed just if some row of the file has it.
pub proof fn listed_means_in_the_file(text: Str, tag: Text) {
  claim if read_list(text) returns list and as_written(tag) returns written {
    list.has(tag) == any at in 0..rows.count(text) {
      cell(text, at, "tag") == tag or cell(text, at, "tag") == written
    }
  }
}

pub fn TagList.count_unheard(self, heard: [Text]) -> Int {
  var unheard = copy @cells
  for tag in heard {
    unheard.swap_remove(tag)
    unheard.swap_remove(as_written(tag))
  }

  unheard.size
}

// A tag's cell in the results, which has a ' in it if a spreadsheet would run the tag as a formula.
fn as_written(tag: Str) -> Text {
  var writer = csv.Writer.for_people(',')
  writer.write_cell(tag)
  written = csv.rows(writer.take_text(), ',') catch _ { panic("a Writer only writes valid CSV") }
  written[0][0]
}
