// Reads the rows of an input file, and says where it's wrong.
import csv
import ./times { Time }

// A mistake in an input file. `line` is none if it isn't on any one line.
pub data Problem { line: Int?, message: Text }

// A file's rows as the CSV library defines them, with the headings first.
spec fn table(text: Str) -> List<List<List<u8>>> { csv.table_of(csv.without_bom(text, true), ',') }

// The number of rows below the headings.
pub spec fn count(text: Str) -> Int { max(table(text).size - 1, 0) }

spec fn is_called(heading: [u8], column: Str) -> Bool {
  heading.trim().map(c => c.lower_ascii()) == column
}

spec fn position(text: Str, column: Str) -> Int {
  headings = table(text).first() else return -1
  headings.find_where(heading => is_called(heading, column)) else -1
}

// Whether at least one heading names this column. It says nothing of the rows.
pub spec fn has_heading(text: Str, column: Str) -> Bool { position(text, column) >= 0 }

// Whether the file is CSV, with a cell in every row for each heading.
pub spec fn is_well_formed(text: Str) -> Bool {
  headings = table(text).first() else return false
  headings.size <= Size.max_items()
    and csv.is_table(csv.without_bom(text, true), ',', headings.size)
    and (every cells in table(text) { cells.size == headings.size })
}

// Whether the file is well formed, and has just one heading for each of these columns.
pub spec fn is_well_formed_with(text: Str, columns: [Str]) -> Bool {
  headings = table(text).first() else return false
  is_well_formed(text) and every column in columns {
    position(text, column) >= 0 and every i in 0..headings.size {
      is_called(headings[i], column) == (i == position(text, column))
    }
  }
}

// Whether each row is on one line, so that no cell can hide other rows. The headings count too.
pub spec fn has_one_line_rows(text: Str) -> Bool { are_one_line(text, count(text)) }

// The same, of just the headings and the rows before `end`.
pub spec fn are_one_line(text: Str, end: Int) -> Bool {
  every at, cells in table(text) { at > end or is_one_line(cells) }
}

spec fn is_one_line(cells: [List<u8>]) -> Bool {
  every value in cells { not value.has('\n') and not value.has('\r') }
}

// What a row has under this heading, without the spaces around it. The rows count from 0.
pub spec fn cell(text: Str, at: Int, column: Str) -> [u8] {
  cells = table(text).get(at + 1) else return []
  value = cells.get(position(text, column)) else return []
  value.trim()
}

// The same cell as a string that a parser can be given.
pub spec fn text_in(text: Str, at: Int, column: Str) -> Str? {
  value = cell(text, at, column)
  if value.size <= Size.max_items() { value.utf8() } else { none }
}

pub spec fn time_in(text: Str, at: Int, column: Str) -> Time? {
  times.parse(try text_in(text, at, column))
}

// Steps through a file's rows. Its methods number the columns in the order that they were asked
// for.
pub type Cursor {
  pub readonly source: Str,
  pub readonly columns: [Str],
  pub readonly done: Size,  // How many rows have been read, counting the current one.
  reader: csv.Reader,
  width: Size,           // The number of headings.
  positions: List<Int>,  // -1 for an optional column that the file doesn't have.
}
  claim @positions.size == @columns.size and every i in 0..@columns.size {
    -1 <= @positions[i] < @width and @positions[i] == position(@source, @columns[i])
  }

  claim @reader.has_failed() or is_after(@reader, @source, @done)
  claim if is_well_formed(@source) {
    not @reader.has_failed()
      and @width == table(@source)[0].size
      and csv.is_table(@reader.remaining(), ',', @width)
  }

// Whether the reader has just the file's rows after the first `done` left to read.
spec fn is_after(reader: csv.Reader, text: Str, done: Int) -> Bool {
  reader.names.size == 0
    and reader.max_cells == Size.largest()
    and not reader.is_exact()
    and reader.separator_byte() == ','
    and 0 <= done < table(text).size
    and csv.table_of(reader.remaining(), ',') == table(text)[done + 1..]
}

// Whether the cursor holds the cells of the last row that it counted.
pub spec fn Cursor.is_on_row(self) -> Bool {
  @done > 0 and @reader.row.size == @width and every i in 0..@columns.size {
    @positions[i] < 0
      or @reader.row[@positions[i]].bytes.trim() == cell(@source, @done - 1, @columns[i])
  }
}

// Returns a reader that's at the first row, and the headings as columns are matched to them.
fn read_headings(source: Str) -> (csv.Reader, List<Text>) fails Problem {
  // A reader that took the headings as its names would refuse two ignored columns with one name.
  var reader = csv.reader(source, ',')
  _ = reader.next() catch e { fail problem_of(e, reader.line) }
  proof csv.table_splits_at_first_record(reader.row, csv.without_bom(source, true), ',')
  if has_line_break(reader.row) { fail line_break_in(reader.line) }
  headings = reader.row.map(name => name.trim().lower_ascii())
  prove if headings.size > 0 {
    table(source).size > 0 and headings.size == table(source)[0].size
  }

  prove every i in 0..headings.size {
    headings[i] == table(source)[0][i].trim().map(c => c.lower_ascii())
  }

  (reader, headings)
}

// Reads just the first row, and returns whether each of these columns has a heading there.
pub fn peek_for_headings(source: Str, columns: [Str]) -> Bool fails Problem {
  claim if succeeds {
    result == every column in columns { has_heading(source, column) }
  }

  claim if is_well_formed(source) and has_one_line_rows(source) { succeeds }

  (_, headings) = read_headings(source)
  columns.all(column => headings.any(heading => heading == column))
}

// Finds the columns by their headings, in any order and any case, and ignores the other columns.
// Those that are also in `optional` may be missing, and their cells are then blank.
pub fn Cursor.new(source: Str, columns: [Str], optional: [Str] = []) -> Cursor fails Problem {
  require columns.size > 0, not optional.has(columns[0])
  claim if succeeds {
    result.source == source
      and result.columns == columns
      and result.done == 0
      and are_one_line(source, 0)
  }

  claim if succeeds {
    every column in columns { optional.has(column) or has_heading(source, column) }
  }

  claim if is_well_formed_with(source, columns) and has_one_line_rows(source) { succeeds }

  (reader, headings) = read_headings(source)
  var positions = List<Int>()
  for at, column in columns {
    invariant positions.size == at and every i in 0..at {
      -1 <= positions[i] < headings.size
        and positions[i] == position(source, columns[i])
        and (positions[i] >= 0 or optional.has(columns[i]))
    }

    is_left_out = optional.has(column) and not headings.any(heading => heading == column)
    positions.push(if is_left_out { -1 } else { position_of(column, headings) })
  }

  Cursor { source, columns, done: 0, reader, width: headings.size, positions }
}

// Moves to the next row, or returns false if there's none.
pub fn Cursor.next(edit self) -> Bool fails Problem {
  claim @source == old @source and @columns == old @columns
  claim if succeeds and result {
    @done == old @done + 1 and @done <= count(@source) and @is_on_row()
  }

  claim if succeeds and not result { @done == old @done and @done == count(@source) }
  claim if succeeds and are_one_line(@source, old @done) { are_one_line(@source, @done) }
  claim if is_well_formed(@source) and has_one_line_rows(@source) { succeeds }

  has_row = @reader.next() catch e { fail problem_of(e, @reader.line) }
  if not has_row { return false }
  @done += 1
  if has_line_break(@reader.row) { fail line_break_in(@reader.line) }
  if @reader.row.size != @width { fail @problem("{csv.ErrorKind.wrong_cell_count.message()}") }

  true
}

const line_ends = ascii_set("\r\n")

fn has_line_break(cells: [Text]) -> Bool {
  cells.any(value => value.find_in(line_ends) is not none)
}

const quote_hint = "look for a stray quote, such as a ditto mark"

fn line_break_in(row_line: Int) -> Problem {
  Problem { line: row_line, message: "a cell has a line break in it: {quote_hint}" }
}

// A stray quote's cell runs on to the next quote, so the CSV may only go wrong far below the line
// where its row began.
fn problem_of(e: csv.ParseError, row_line: Int) -> Problem {
  if e.line > row_line { return line_break_in(row_line) }
  var message = "{e.kind.message()}"
  if e.kind is :unclosed_quote { message.add(": {quote_hint}") }
  Problem { line: e.line, message }
}

fn position_of(column: Str, headings: [Text]) -> Int {
  claim if succeeds { headings.find_where(heading => heading == column) == result }
  claim every at in 0..headings.size {
    if every i in 0..headings.size { (headings[i] == column) == (i == at) } { succeeds }
  }

  if headings.count(heading => heading == column) > 1 {
    fail Problem { line: none, message: "there's more than one column called {column}" }
  }

  headings.find_where(heading => heading == column)
    else fail Problem { line: none, message: "there's no column called {column}" }
}

pub fn Cursor.problem(self, take message: Text) -> Problem {
  Problem { line: @reader.line, message }
}

pub fn Cursor.text_or_blank(self, column: Int) -> Str {
  require 0 <= column < @columns.size
  claim if @is_on_row() { result == cell(@source, @done - 1, @columns[column]) }

  if @positions[column] < 0 { "" } else { @reader.row[@positions[column]].trim() }
}

pub fn Cursor.text(self, column: Int) -> Str {
  require 0 <= column < @columns.size
  claim if @is_on_row() {
    value = cell(@source, @done - 1, @columns[column])
    if value == "" { fails } else { succeeds and result == value }
  }

  value = @text_or_blank(column)
  if value.is_empty() { fail @problem("{@columns[column]} is blank") }
  value
}

pub fn Cursor.time(self, column: Int) -> Time {
  require 0 <= column < @columns.size
  claim if @is_on_row() {
    if time_in(@source, @done - 1, @columns[column]) is some(at) {
      succeeds and result == at
    } else {
      fails
    }
  }

  value = @text(column)
  times.parse(value)
    else fail @problem("{@columns[column]} should be like 2026-05-01 06:30:00, but is \"{value}\"")
}
