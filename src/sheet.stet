// Reads a CSV file a row at a time, and finds each cell by its column's name.
import csv
import ./ditto
import ./spaces { trim }

pub data Problem { line: Size, message: Text }

// `ditto_line` begins the first row that has a ditto mark. That's only reported once the row is
// reached, so that a mistake in an earlier one comes first.
pub type Sheet { reader: csv.Reader, columns: List<Text>, ditto_line: Size? }

// Reads the header. Only the columns that are wanted or optional have to differ.
pub fn Sheet.open(text: Str, wanted: [Str], optional: [Str]) -> Sheet {
  from text

  var sheet = Sheet {
    reader: csv.reader(text, ','),
    columns: [],
    ditto_line: ditto.first_line(text),
  }

  if sheet.read_cells() { sheet.columns = sheet.reader.row.map(column_name) }
  for column in wanted {
    match sheet.columns.count(name => name == column) {
      0 => fail sheet.problem("there's no column called {column}")
      1 => {}
      else => fail sheet.csv_problem(:duplicate_column)
    }
  }

  for column in optional {
    if sheet.columns.count(name => name == column) > 1 {
      fail sheet.problem("there's more than one column called {column}")
    }
  }

  sheet
}

pub fn column_name(heading: Str) -> Text { trim(heading).lower_ascii() }

pub fn Sheet.has(self, column: Str) -> Bool { @columns.any(name => name == column) }

// Moves to the next row. Returns false if there's none.
pub fn Sheet.next_row(edit self) -> Bool {
  if not @read_cells() { return false }
  if @reader.row.size != @columns.size { fail @csv_problem(:wrong_cell_count) }
  true
}

// Reads the header or a row. A ditto mark is to blame for whatever is wrong with its own.
fn Sheet.read_cells(edit self) -> Bool {
  has_row = @reader.next() catch e {
    if @ditto_line is some(line) and e.line >= line { fail ditto_problem(line) }
    fail Problem { line: e.line, message: "{e.kind.message()}" }
  }

  if @ditto_line == @reader.line { fail ditto_problem(@reader.line) }
  has_row
}

fn ditto_problem(line: Size) -> Problem {
  message = "a quote runs on into the next line; if it's a ditto mark, write the cell out"
  Problem { line, message }
}

// The current row's cell, without the spaces around it.
pub fn Sheet.cell(self, column: Str) -> Str {
  from self

  at = @columns.find_where(name => name == column)
    else panic("the header was checked for every column")
  trim(@reader.row[at])
}

// These three are about the current row.
pub fn Sheet.problem(self, message: Str) -> Problem { Problem { line: @reader.line, message } }

pub fn Sheet.bad_cell(self, column: Str, rule: Str) -> Problem {
  @problem("{column} must be {rule}")
}

fn Sheet.csv_problem(self, kind: csv.ErrorKind) -> Problem { @problem("{kind.message()}") }
