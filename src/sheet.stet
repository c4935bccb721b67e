// Reads the rows and cells of one CSV file, as a spreadsheet or a person would write it.
import csv
import time
import unicode

// A row of runs.csv, the narrowest file, has this many cells.
const min_row_cells = 3

pub type File = transfers | runs | inspections

pub fn File.file_name(self) -> Text { "{@name}.csv" }

pub data Problem { file: File, line: Int, message: Text }

pub fn Problem.describe(self) -> Text { "{@file.file_name()}:{@line}: {@message}" }

pub type Row { file: File, pub readonly line: Int, cells: Map<Text, Text> }

// Passes each row to `handle`, and returns all the problems: those of the file, and those that
// `handle` failed with. Columns are found by name, and any others are ignored.
pub fn each_row(
  file: File,
  text: Str,
  columns: [Str],
  handle: fn(Row) fails Problem,
) -> List<Problem> {
  separator = csv.guess_separator(text)
  var reader = csv.reader(text, separator)
  header = read_header(file, edit reader, separator, columns) catch problem { return [problem] }
  var problems = List<Problem>()

  // After a stray quote there's no telling where the next row starts, so that ends the file.
  while (next_row(file, edit reader, separator) catch problem { return problems + [problem] }) {
    handle(make_row(file, reader, header)) catch problem { problems.push(problem) }
  }

  problems
}

// Moves to the next row that isn't blank, or returns false at the end of the file.
fn next_row(file: File, edit reader: csv.Reader, separator: csv.Separator) -> Bool {
  loop {
    has_row = reader.next() catch e {
      fail Problem { file, line: e.line, message: "{e.kind.message()}" }
    }

    if not has_row { return false }
    if reader.row.any(cell => hides_a_row(cell, separator)) {
      message = "a quote joins this row to a later one"
      fail Problem { file, line: reader.line, message }
    }

    if not reader.row.all(cell => unicode.trim(cell).is_empty()) { return true }
  }
}

// Two stray quotes, such as ditto marks, are valid CSV for one cell that holds all that's between
// them. A note can have several lines too, but it's unlikely to have a date among separate cells.
fn hides_a_row(cell: Str, separator: csv.Separator) -> Bool {
  if not cell.has('\n') { return false }
  cell.split(separator).count() >= min_row_cells and cell.lines().any(line => {
    line.split(separator).any(piece => time.Date.parse(unicode.trim(piece)) is not none)
  })
}

fn read_header(
  file: File,
  edit reader: csv.Reader,
  separator: csv.Separator,
  columns: [Str],
) -> List<Text> {
  has_header = next_row(file, edit reader, separator)
  header: List<Text> = if has_header { reader.row.map(cell => unicode.name_key(cell)) } else { [] }
  if not columns.all(column => header.count(name => name == column) == 1) {
    message = "the first row has to name each of these columns once: {columns.join(", ")}"
    fail Problem { file, line: reader.line, message }
  }

  header
}

fn make_row(file: File, reader: csv.Reader, header: [Text]) -> Row {
  var row = Row { file, line: reader.line, cells: Map() }
  for at, cell in reader.row {
    value = unicode.trim(cell)
    if at < header.size {
      row.cells[header[at]] = value
    } else if not value.is_empty() {
      fail row.problem("this row has more cells than the first row has columns")
    }
  }

  row
}

pub fn Row.problem(self, message: Str) -> Problem { Problem { file: @file, line: @line, message } }

// A row may leave off its last cells, which are then empty.
pub fn Row.cell(self, column: Str) -> Text { @cells.get(column) else "" }

pub fn Row.name(self, column: Str) -> Text {
  name = @cell(column)
  if name.is_empty() or name.chars.any(c => c.is_unsafe_to_print()) {
    fail @unexpected(column, "a name")
  }

  name
}

pub fn Row.date(self) -> time.Date {
  time.Date.parse(@cell("date")) else fail @unexpected("date", "a date such as 2026-03-31")
}

pub fn Row.count(self, column: Str) -> u32 {
  number = @cell(column).to_u64() else fail @unexpected(column, "a number of bags")
  u32.of(number) else fail @problem("{number} is too many bags")
}

pub fn Row.unexpected(self, column: Str, expected: Str) -> Problem {
  cell = @cell(column)
  found = if cell.is_empty() { "is empty" } else { "is \"{cell}\"" }
  @problem("\"{column}\" should be {expected}, but {found}")
}
