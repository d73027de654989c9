fn read(text: Str) -> List<(Text, Int)> {
  var found = List<(Text, Int)>()
  var row = Cursor(text, ["tag", "time"])
  while row.next() { found.push((row.text(0), row.time(1))) }
  found
}

test "columns are found by heading, in a file as a spreadsheet saves it" {
  expect read("\u{feff}Time,depth, TAG \r\n\r\n1970-01-01 00:00:01,3,\" a,b \"\r\n")
    == [("a,b", 1000)]
}

test "other columns are ignored, even if they share a heading" {
  expect read("time,tag,value,unit,value,unit\n1970-01-01 00:00:01,a,3,m,12,C\n") == [("a", 1000)]
}

test "a file may have headings and no rows" { expect read("tag,time\n").is_empty() }

test "a missing or repeated column is refused" {
  expect read("") fails Problem { line: none, message: "there's no column called tag" }
  expect read("tag,when\n") fails Problem { line: none, message: "there's no column called time" }
  expect read(each("tag,time,tag\n", "tag,time,Tag\n")) fails Problem {
    line: none,
    message: "there's more than one column called tag",
  }
}

test "a bad row is refused with its line" {
  expect read("tag,time\n\n ,x\n") fails Problem { line: 3, message: "tag is blank" }
  expect read("tag,time\na,noon\n") fails Problem {
    line: 2,
    message: "time should be like 2026-05-01 06:30:00, but is \"noon\"",
  }

  expect read("tag,time\na,1970-01-01 00:00:01\nb") fails Problem { line: 3, .. }
}

test "a row with too few or too many cells is refused" {
  expect read("tag,time,depth\na,1970-01-01 00:00:01{each("", ",3,4")}\n") fails Problem {
    line: 2,
    message: "a row has a different number of cells than the header",
  }
}

const sound = "a,1970-01-01 00:00:01"

fn refusal_of(text: Str) -> Problem? {
  _ = read(text) catch problem { return problem }
  none
}

test "a line break in any cell is refused, with the line where its row begins" {
  end = each("\n", "\r\n", "\r")
  row = each(
    "{sound},\"{end}{sound},\"",                // Two ditto marks.
    "{sound},\"{end}\",1970-01-01 00:00:01,x",  // In different columns, they add cells to the row.
    "\"a{end}\",1970-01-01 00:00:01,x",         // Trimming the tag would hide this one.
  )
  expect refusal_of("tag,time,note\n{sound},x\n\n{row}\n") == line_break_in(4)
  expect refusal_of("\ntag,time,\"{end}{sound},\"\n") == line_break_in(2)
}

test "a stray quote is found where it opens, even if the CSV only goes wrong further down" {
  below = "{sound},x\n{sound},{each("\"high, cold\"", "\",\"", "\" ")}\n"
  expect refusal_of("tag,time,note\n\n{sound},\"\n{below}") == line_break_in(3)
  expect refusal_of("tag,time,\"\n{below}") == line_break_in(1)
}

test "a single ditto mark is refused too" {
  expect read("tag,time,note\n{sound},\"{each("", "\n{sound},x\n")}") fails Problem {
    line: 2,
    message: "a quote isn't closed: look for a stray quote, such as a ditto mark",
  }
}

test "a quoted cell within one line may have commas and quotes" {
  expect read("tag,time,note\r\n{sound},\"6\"\", cold\"\r\n{sound},\"\"\"\"\r\n").size == 2
}
