// Returns a line for each good row, and then one for each problem.
fn read_all(text: Str) -> List<Text> {
  sheet = read(:inspections, text, ["date", "batch", "healthy"], row => {
    "{row.line} {row.date()} {row.name("batch")} {row.count("healthy")}"
  })

  sheet.records + sheet.problems.map(problem => problem.describe())
}

fn line_break_on(line: Int) -> Text {
  "inspections.csv:{line}: a quoted cell holds a line break; keep each row on one line"
}

test "columns are found by name, in any order and case, and others are ignored" {
  expect read_all("Healthy, Batch ,notes,DATE\n3, B 1 ,\"wet, green\",2026-03-01\n")
    == ["2 2026-03-01 B 1 3"]
}

test "a spreadsheet's semicolons, byte-order mark and blank rows are understood" {
  expect read_all("\u{feff}date;batch;healthy\r\n;;\r\n\r\n2026-03-01;B1;3;\r\n")
    == ["4 2026-03-01 B1 3"]
}

test "each bad row is reported with its line" {
  text = """
    date,batch,healthy
    2026-02-30,B1,3
    2026-03-01,,3
    2026-03-01,B1,-3
    2026-03-01,B1
    2026-03-01,B1,5000000000
    2026-03-01,B1,1,000
    """
  expect read_all(text) == [
    `inspections.csv:2: "date" should be a date such as 2026-03-31, but is "2026-02-30"`,
    `inspections.csv:3: "batch" should be a name, but is empty`,
    `inspections.csv:4: "healthy" should be a number of bags, but is "-3"`,
    `inspections.csv:5: "healthy" should be a number of bags, but is empty`,
    "inspections.csv:6: 5000000000 is too many bags",
    "inspections.csv:7: this row has more cells than the first row has columns",
  ]
}

test "a missing or repeated column is reported" {
  expect read_all(each("", "date,batch\n", "date,batch,healthy,Batch\n")) == [
    "inspections.csv:1: the first row has to name each of these columns once: date, batch, healthy",
  ]
}

test "a quote that swallows later rows is reported" {
  expect read_all("date,batch,healthy\n2026-03-01,\"B1,3\n2026-03-01,B2,3\n")
    == ["inspections.csv:2: a quote isn't closed"]
}

test "ditto marks that join two rows are reported, whichever column has them" {
  text = each(
    "date,batch,healthy,notes\n2026-03-01,B1,3,\"\n2026-03-01,B2,3,\"\n",
    "notes,date,batch,healthy\n\",2026-03-01,B1,3\n\",2026-03-01,B2,3\n",
    "date;notes;batch;healthy\r\n2026-03-01;\";B1;3\r\n2026-03-01;\";B2;3\r\n",
  )
  expect read_all(text) == [line_break_on(2)]
}

test "ditto marks are reported even if the row that they hide has a broken date" {
  date = each("1/3/2026", "")
  expect read_all("date,batch,healthy,notes\n2026-03-01,B1,3,\"\n{date},B2,3,\"\n")
    == [line_break_on(2)]
}

// The three columns that are read, in every order, with the others before, among or after them.
fn layouts() -> List<List<Text>> {
  var found = List<List<Text>>()
  needed: List<Text> = ["date", "batch", "healthy"]
  for first in needed {
    for second in needed.filter(name => name != first) {
      order = [first, second] + needed.filter(name => name != first and name != second)
      for at in 0..=3 {
        for count in 1..=3 {
          found.push(order[..at] + List.filled_by(count, n => "notes{n}") + order[at..])
        }
      }
    }
  }

  found
}

fn cells_under(header: [Text], date: Str) -> List<Text> {
  header.map(column => match column {
    "date" => "{date}"
    "batch" => "B1"
    "healthy" => "3"
    else => ""
  })
}

fn is_lost_in_silence(table: [List<Text>], separator: Str) -> Bool {
  lines = read_all(table.map(cells => cells.join(separator)).join("\n"))
  lines.size < table.size - 1 and not lines.any(line => line.starts_with("inspections.csv:"))
}

test "wherever two ditto marks stand, and whatever else is wrong, no row is lost in silence" {
  separator = each(",", ", ", ";", "\t")
  date = each("2026-03-01", "1/3/2026", "")
  for header in layouts() {
    for above in 0..header.size {
      for below in 0..header.size {
        var table = [header, cells_under(header, "2026-03-01"), cells_under(header, date)]
        table[1][above] = "\""
        table[2][below] = "\""
        expect not is_lost_in_silence(table, separator)
      }
    }
  }
}

test "a quote that one note opens and a later one closes loses no row in silence" {
  separator = each(",", ";", "\t")
  date = each("2026-03-01", "1/3/2026", "")
  opening = each("\"", "\"wet")
  closing = each("\"", "spots of 2\"")
  for header in layouts() {
    notes = header.find("notes0") else panic("each layout has notes")
    var table = [header, cells_under(header, "2026-03-01"), cells_under(header, date)]
    table[1][notes] = opening
    table[2][notes] = closing
    expect not is_lost_in_silence(table, separator)
  }
}

// The pieces that decide where a file's cells and rows end.
table Piece     | text: Str {
  word          | "wet"
  space         | " "
  comma         | ","
  quote         | "\""
  opening_quote | ",\""
  closing_quote | "\"\n"
  lf            | "\n"
  crlf          | "\r\n"
  cr            | "\r"
}

// Tries the text with every way of adding up to this many pieces. Any row is taken as a record, so
// that a bad cell can't be what gets the file refused.
fn check_no_line_is_hidden(text: Str, more_pieces: Int) {
  sheet = read(:runs, text, ["run"], row => row.line)
  if sheet.problems.is_empty() {
    var filled = List<Int>()
    for at, line in text.replace("\r\n", "\n").replace("\r", "\n").lines() {
      is_empty = line.replace(" ", "").split(',').all(cell => cell is "" | `""`)
      if at > 0 and not is_empty { filled.push(at + 1) }
    }

    expect (text, sheet.records) == (text, filled)
  }

  if more_pieces == 0 { return }
  for piece in Piece.all { check_no_line_is_hidden(text + piece.text, more_pieces - 1) }
}

test "if a file is accepted, each line that isn't blank is a record of its own" {
  check_no_line_is_hidden("run,a,b,c{each("", "\n", "\nR1")}", 5)
}

test "each note of several lines is reported where its row starts, and later rows are still read" {
  note = each("wet,\ngreen, and sour, too", "moved on\n2026-03-02, by Ann")
  row = "2026-03-01,B1,3,\"{note}\"\n"
  expect read_all("date,batch,healthy,notes\n{row}2026-03-01,B2,3\n\n{row}")
    == ["4 2026-03-01 B2 3", line_break_on(2), line_break_on(6)]
}

test "a line break is refused in any cell, even in the header or in a row that has nothing else" {
  separator = each(",", ";", "\t", "|")
  line_break = each("\n", "\r\n", "\r")
  (row, column) = (each(0..3), each(0..4))
  var table: List<List<Text>> = [
    ["date", "batch", "healthy", "notes"],
    ["2026-03-01", "B1", "3", "wet"],
    ["", "", "", ""],
  ]
  table[row][column] = "\"{table[row][column]}{line_break}\""
  lines = read_all(table.map(cells => cells.join(separator)).join("\n"))
  expect lines.filter(line => line.starts_with("inspections.csv:")) == [line_break_on(row + 1)]
}

test "a row of several lines is reported where it starts, even if a later line isn't valid CSV" {
  rest = each(`patch of 2" wide`, `2026-03-01,B2,3,"green"`, `ok",2" wide`, `ok","wide`)
  expect read_all("date,batch,healthy,notes\n\n2026-03-01,B1,3,\"fine\n{rest}\n")
    == [line_break_on(3)]
}

test "a stray quote in a row of one line isn't called a line break" {
  expect read_all("date,batch,healthy,notes\n\n2026-03-01,B1,3,2\" wide\n")
    == ["inspections.csv:3: an unquoted cell contains a quote"]
}

test "a name can't hold a terminal's control codes" {
  expect read_all("date,batch,healthy\n2026-03-01,B\u{1b}[2J,3\n")[0].contains("should be a name")
}

type Cell = good | bad | empty | spaces

fn Cell.written(self, good: Str) -> Text {
  match self {
    :good => good
    :bad => "\u{7}"
    :empty => ""
    :spaces => "  "
  }
}

test "each row is read, reported by its line, or blank" (drawn: List<[Cell; 3]>) {
  separator = each(",", ";", "\t", "|")
  var text = ["healthy", "date", "batch"].join(separator)
  var used = List<Text>(), reported = List<Int>()
  for at, cells in drawn {
    line = at + 2
    written = [cells[0].written("{at}"), cells[1].written("2026-03-01"), cells[2].written("B{at}")]
    text += "\n{written.join(separator)}"
    if cells.all(cell => cell is :good) {
      used.push("{line} 2026-03-01 B{at} {at}")
    } else if cells.any(cell => cell is :good | :bad) {
      reported.push(line)
    }
  }

  lines = read_all(text)
  expect lines.size == used.size + reported.size and lines[..used.size] == used
  for at, line in reported {
    expect lines[used.size + at].starts_with("inspections.csv:{line}: ")
  }
}

test "a stray quote is reported after the problems above it, or in place of the header's" {
  expect read_all("date,batch,healthy\n2026-03-01,,3\n2026-03-01,B\"2,3\n").size == 2
  expect read_all("date,\"batch,healthy\n") == ["inspections.csv:1: a quote isn't closed"]
}
