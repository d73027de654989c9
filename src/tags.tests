import ./rows { Problem }

test "a list's tags are compared exactly, apart from spaces, and each counts once" {
  list = read_list("\u{feff}species, TAG \r\ncoho,T1\r\ncoho, T2 \r\nchum,T1\r\n,T3\r\n")
  expect ["T1", "T2", "t3", "T", "coho", "TAG"].map(tag => list.has(tag))
    == [true, true, false, false, false, false]
  expect list.count_unheard([]) == 3
  expect list.count_unheard(["T2", "t3"]) == 2
}

test "a list may have no rows, and an empty line isn't one" {
  expect read_list(each("tag", "tag\n", "tag\n\n\n")).count_unheard([]) == 0
}

test "a blank tag is refused with its line" {
  expect read_list("tag\nT1\n\n{each(" ", "\"\"")}\n") fails Problem {
    line: 4,
    message: "tag is blank",
  }
}

test "a list's headings and rows have to be as sound as a log's" {
  expect read_list(each("", "T1\nT2\n", "tag,Tag\n")) fails Problem { line: none, .. }
  expect read_list("tag,species\n{each("T1", "T1,coho,98", "T1,\"\nT2,\"")}\n") fails Problem {
    line: 2,
    ..,
  }
}

test "a file with a receiver and a time column is called a log, whatever else it has" {
  text = each(
    "\u{feff}\r\n\" TIME \",tag,Receiver\r\n",
    "receiver,time,tag,time\nR1,noon,T1,noon\n",
    "receiver,time,code\nR1\n",
  )
  expect read_list(text) fails Problem {
    line: none,
    message: "this looks like a log, not a list of tags: it has a receiver and a time column",
  }
}

test "a list may have one of a log's other columns, even twice" {
  others = each("time,time", "receiver,Receiver", "receiver,receiver_time")
  expect read_list("tag,{others}\nT1,receiver,time\n").has("T1")
}

test "a cell with a spreadsheet's mark names its tag with the mark or without" {
  list = read_list("tag\n'-A1\n'B2\n")
  tag: Text = each("-A1", "'-A1")
  expect list.has(tag) and not list.has("B2")
  expect list.count_unheard([tag, "B2"]) == 1
}

test "a list only has a tag that it names, however garbled that is" (tag: Text) {
  expect read_list("tag\nT1\n").has(tag) == (tag == "T1")
}
