// Reads the rows and cells of one CSV file, as a spreadsheet or a person would write it.
import csv
import time
import unicode

// How the csv library says that a row may have any number of cells.
const no_cell_limit = 1 << 56

pub type File = transfers | runs | inspections

pub fn File.file_name(self) -> Text { "{@name}.csv" }

pub data Problem { file: File, line: Int, message: Text }

pub fn Problem.describe(self) -> Text { "{@file.file_name()}:{@line}: {@message}" }

pub type Row { file: File, pub readonly line: Int, cells: Map<Text, Text> }

// What became of a file's rows.
pub data Sheet<T> { records: List<T> = [], problems: List<Problem> = [] }

// Makes a record of each row with `parse`, and collects all the problems: those of the file, and
// those that `parse` failed with. Columns are found by name, and any others are ignored.
pub fn read<T: Owned>(
  file: File,
  text: Str,
  columns: [Str],
  parse: fn(Row) -> T fails Problem,
) -> Sheet<T> {
  // If no problem is reported, there's a record for each row.
  claim if result.problems.is_empty() { has_rows(text, result.records.size) }

  Lines { lines, stray_quote } = split_lines(file, text)
  if lines.is_empty() and stray_quote is some(problem) { return Sheet { problems: [problem] } }
  header = read_header(file, lines, columns) catch problem { return Sheet { problems: [problem] } }
  var sheet = parse_lines(file, header, lines[1..], parse)
  if stray_quote is some(problem) { sheet.problems.push(problem) }
  prove if sheet.problems.is_empty() {
    every cells in lines.map(line => line.cells) { is_one_line(cells) }
  }

  sheet
}

// Whether the text is valid CSV with a header and this many more rows, not counting blank ones, and
// no row runs on to a second line.
pub spec fn has_rows(text: Str, count: Int) -> Bool {
  is_csv(text)
    and if csv.rows(text, csv.guess_separator(text)) returns table {
      table.count(cells => not is_blank(cells)) == count + 1
        and every cells in table { is_one_line(cells) }
    }
}

spec fn is_one_line(cells: [Text]) -> Bool {
  every cell in cells { not cell.has('\n') and not cell.has('\r') }
}

spec fn is_csv(text: Str) -> Bool {
  csv.is_table(csv.without_bom(text, true), csv.guess_separator(text), no_cell_limit)
}

fn parse_lines<T: Owned>(
  file: File,
  header: [Text],
  lines: [Line],
  parse: fn(Row) -> T fails Problem,
) -> Sheet<T> {
  // Each row is either used or reported.
  claim result.records.size + result.problems.size == lines.size
  claim if result.problems.is_empty() {
    every line in lines { is_one_line(line.cells) }
  }

  var sheet = Sheet<T> {}
  for line in lines {
    record = parse(make_row(file, line, header)) catch problem {
      sheet.problems.push(problem)
      continue
    }

    sheet.records.push(record)
  }

  sheet
}

// A row of the file, and the number of the line that it starts on.
data Line { number: Int, cells: List<Text> }

// After a stray quote there's no telling where the next row starts, so that ends the file.
data Lines { lines: List<Line>, stray_quote: Problem? = none }

fn split_lines(file: File, text: Str) -> Lines {
  // Only blank rows are left out without a word.
  claim if result.stray_quote is none { is_csv(text) }
  claim if result.stray_quote is none {
    if csv.rows(text, csv.guess_separator(text)) returns table {
      result.lines.map(line => line.cells) == table.filter(cells => not is_blank(cells))
    }
  }

  separator = csv.guess_separator(text)
  var reader = csv.reader(text, separator), lines = List<Line>()

  // The rows that were seen so far, and those that the reader has left, make up the whole table.
  spec whole = csv.table_of(csv.without_bom(text, true), separator)
  spec var seen: List<List<Text>> = []
  loop {
    invariant reader.separator_byte() == separator and not reader.is_exact()
    invariant is_csv(text) == csv.is_table(reader.remaining(), separator, no_cell_limit)
    invariant seen.size <= whole.size and csv.has_same_cells(seen, whole[..seen.size])
    invariant csv.table_of(reader.remaining(), separator) == whole[seen.size..]
    invariant lines.map(line => line.cells) == seen.filter(cells => not is_blank(cells))

    has_row = reader.next() catch e {
      // If the row went wrong below its first line, a line break in a cell came before that.
      stray_quote = if e.line > reader.line {
        line_break_problem(file, reader.line)
      } else {
        Problem { file, line: e.line, message: "{e.kind.message()}" }
      }

      return Lines { lines, stray_quote }
    }

    if not has_row {
      prove csv.has_same_cells(seen, whole)
      prove if csv.rows(text, separator) returns table { table == seen }
      return Lines { lines }
    }

    spec seen = seen + [reader.row]
    if not is_blank(reader.row) { lines.push(Line { number: reader.line, cells: reader.row }) }
  }
}

fn is_blank(cells: [Text]) -> Bool {
  cells.all(cell => unicode.trim(cell).is_empty()) and not has_line_break(cells)
}

// Two stray quotes are valid CSV for one cell that holds all the rows between them. That can't be
// told from a note of several lines, so both are refused.
fn has_line_break(cells: [Text]) -> Bool {
  claim result == not is_one_line(cells)

  cells.any(cell => cell.has('\n') or cell.has('\r'))
}

fn line_break_problem(file: File, line: Int) -> Problem {
  Problem { file, line, message: "a quoted cell holds a line break; keep each row on one line" }
}

fn read_header(file: File, lines: [Line], columns: [Str]) -> List<Text> {
  message = "the first row has to name each of these columns once: {columns.join(", ")}"
  first = lines.first() else fail Problem { file, line: 1, message }
  if has_line_break(first.cells) { fail line_break_problem(file, first.number) }
  header = first.cells.map(cell => unicode.name_key(cell))
  if not columns.all(column => header.count(name => name == column) == 1) {
    fail Problem { file, line: first.number, message }
  }

  header
}

fn make_row(file: File, line: Line, header: [Text]) -> Row {
  if has_line_break(line.cells) { fail line_break_problem(file, line.number) }
  var row = Row { file, line: line.number, cells: Map() }
  for at, cell in line.cells {
    value = unicode.trim(cell)
    if at < header.size {
      row.cells[header[at]] = value
    } else if not value.is_empty() {
      fail row.problem("this row has more cells than the first row has columns")
    }
  }

  row
}

pub fn Row.problem(self, message: Str) -> Problem { Problem { file: @file, line: @line, message } }

// A row may leave off its last cells, which are then empty.
pub fn Row.cell(self, column: Str) -> Text { @cells.get(column) else "" }

pub fn Row.name(self, column: Str) -> Text {
  name = @cell(column)
  if name.is_empty() or name.chars.any(c => c.is_unsafe_to_print()) {
    fail @unexpected(column, "a name")
  }

  name
}

pub fn Row.date(self) -> time.Date {
  time.Date.parse(@cell("date")) else fail @unexpected("date", "a date such as 2026-03-31")
}

pub fn Row.count(self, column: Str) -> u32 {
  number = @cell(column).to_u64() else fail @unexpected(column, "a number of bags")
  u32.of(number) else fail @problem("{number} is too many bags")
}

pub fn Row.unexpected(self, column: Str, expected: Str) -> Problem {
  cell = @cell(column)
  found = if cell.is_empty() { "is empty" } else { "is \"{cell}\"" }
  @problem("\"{column}\" should be {expected}, but {found}")
}
