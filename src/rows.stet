// The rows of the three files, each read by itself. The records module checks them against each
// other.
import time
import unicode
import ./bags { Inspection }
import ./farm { Kind }
import ./sheet { Problem, Row }

// What the three files hold.
pub data Texts { transfers: Text, runs: Text, inspections: Text }

// `count` is the size of the whole batch if it's bags, and otherwise 0.
pub data Transfer { line: Int, date: time.Date, parent: Text?, batch: Text, kind: Kind, count: u32 }

pub data Sterilization { line: Int, date: time.Date, run: Text, batch: Text }

pub data Finding { batch: Text, inspection: Inspection }

pub data Rows {
  transfers: List<Transfer> = [],
  sterilizations: List<Sterilization> = [],
  findings: List<Finding> = [],
}

pub data Broken { problems: List<Problem> }

pub fn parse(texts: Texts) -> Rows {
  // Unless the files are refused, each of their rows is there.
  claim if succeeds {
    sheet.has_rows(texts.transfers, result.transfers.size)
      and sheet.has_rows(texts.runs, result.sterilizations.size)
      and sheet.has_rows(texts.inspections, result.findings.size)
  }

  transfers =
    sheet.read(:transfers, texts.transfers, ["date", "from", "to", "kind", "count"], transfer)
  runs = sheet.read(:runs, texts.runs, ["date", "run", "batch"], sterilization)
  inspections =
    sheet.read(:inspections, texts.inspections, ["date", "batch", "healthy", "spoiled"], finding)
  problems = transfers.problems + runs.problems + inspections.problems
  if not problems.is_empty() { fail Broken { problems } }
  Rows { transfers: transfers.records, sterilizations: runs.records, findings: inspections.records }
}

fn transfer(row: Row) -> Transfer {
  date = row.date()
  parent: Text? = if row.cell("from").is_empty() { none } else { row.name("from") }
  batch = row.name("to")
  kind = Kind.from_name(unicode.lower(row.cell("kind")))
    else fail row.unexpected("kind", "culture, grain or bags")
  count: u32 = if kind is :bags { row.count("count") } else { 0 }
  if kind is :bags and count == 0 { fail row.unexpected("count", "at least 1") }
  Transfer { line: row.line, date, parent, batch, kind, count }
}

fn sterilization(row: Row) -> Sterilization {
  Sterilization { line: row.line, date: row.date(), run: row.name("run"), batch: row.name("batch") }
}

fn finding(row: Row) -> Finding {
  date = row.date()
  batch = row.name("batch")
  inspection = Inspection {
    line: row.line,
    date,
    healthy: row.count("healthy"),
    spoiled: row.count("spoiled"),
  }

  Finding { batch, inspection }
}
