// Reads the rows of an input file, and says where it's wrong.
import csv
import ./times { Time }

// A mistake in an input file. `line` is none if it isn't on any one line.
pub data Problem { line: Int?, message: Text }

// The cells of one row, for the columns that were asked for and in that order.
pub type Row { pub readonly line: Int, cells: [Text], columns: [Str], positions: [Int] }

// Finds the columns by their headings, in any order and any case, and ignores the other columns.
pub fn each_row(text: Str, columns: [Str], handle: fn(Row) fails Problem) fails Problem {
  {
    var reader = csv.named_reader(text, ',')
    headings = reader.names.map(name => name.trim().lower_ascii())
    positions = columns.map(column => position_of(column, headings))
    while reader.next() {
      handle(Row { line: reader.line, cells: reader.row, columns, positions })
    }
  } catch csv.ParseError(e) {
    fail Problem { line: e.line, message: "{e.kind.message()}" }
  }
}

fn position_of(column: Str, headings: [Text]) -> Int {
  if headings.count(heading => heading == column) > 1 {
    fail Problem { line: none, message: "there's more than one column called {column}" }
  }

  headings.find_where(heading => heading == column)
    else fail Problem { line: none, message: "there's no column called {column}" }
}

pub fn Row.problem(self, take message: Text) -> Problem { Problem { line: @line, message } }

pub fn Row.text(self, column: Int) -> Str {
  cell = @cells[@positions[column]].trim()
  if cell.is_empty() { fail @problem("{@columns[column]} is blank") }
  cell
}

pub fn Row.time(self, column: Int) -> Time {
  cell = @text(column)
  times.parse(cell)
    else fail @problem("{@columns[column]} should be like 2026-05-01 06:30:00, but is \"{cell}\"")
}
