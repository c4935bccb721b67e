// Joins the rows of the three files into a farm. If any row is broken there's no farm, because
// carrying on without it could leave bags off an exposure list.
import graph
import unicode
import ./bags { Inspection }
import ./farm { Batch, Farm, Run }
import ./rows { Broken, Finding, Rows, Sterilization, Transfer }
import ./sheet { File, Problem }

pub fn link(parsed: Rows) -> Farm {
  var builder = Builder {}
  builder.add_batches(parsed.transfers)
  builder.link_batches(parsed.transfers)
  builder.check_for_loops()
  builder.add_runs(parsed.sterilizations)
  builder.add_inspections(parsed.findings)
  if not builder.problems.is_empty() {
    fail Broken {
      problems: builder.problems.sorted_by(problem => (Int(problem.file), problem.line)),
    }
  }

  Farm { batches: builder.batches, runs: builder.runs }
}

type Builder {
  batches: List<Batch> = [],
  runs: List<Run> = [],
  // The earliest transfer into each batch.
  first_transfers: List<Transfer> = [],
  positions: Map<Text, Size> = Map(),
  problems: List<Problem> = [],
}

fn Builder.refuse(edit self, file: File, line: Int, message: Str) {
  @problems.push(Problem { file, line, message })
}

// Returns the position of the batch with this name, or reports that there's none.
fn Builder.find(edit self, name: Str, file: File, line: Int) -> Size? {
  if @positions.get(unicode.name_key(name)) is some(at) { return at }
  @refuse(file, line, "no row of transfers.csv has {name} under \"to\"")
  none
}

// Batches and runs are put in order of date and name, so the order of the rows changes nothing.
fn Builder.add_batches(edit self, transfers: [Transfer]) {
  for transfer in transfers.sorted_by(row => (row.date, row.batch[..])) {
    at = @positions.get_or_insert(unicode.name_key(transfer.batch), @batches.size)
    if at == @batches.size {
      @batches.push(Batch { name: transfer.batch, kind: transfer.kind, date: transfer.date })
      @first_transfers.push(transfer)
    }

    first = @first_transfers[at]
    if transfer.kind != first.kind or transfer.count != first.count {
      message = "{transfer.batch} has a different kind or count on line {first.line}"
      @refuse(:transfers, transfer.line, message)
    }
  }
}

fn Builder.link_batches(edit self, transfers: [Transfer]) {
  for transfer in transfers {
    name = transfer.parent else continue
    parent = @find(name, :transfers, transfer.line) else continue
    child = @positions.get(unicode.name_key(transfer.batch)) else panic("every batch was added")
    @batches[parent].seeded.push(child)
  }

  for edit batch in @batches {
    batch.seeded.sort()
    batch.seeded.dedup()
  }
}

fn Builder.check_for_loops(edit self) {
  lineage = graph.Graph.of(@batches, (edges, batch) => {
    for child in batch.seeded { edges.add(child) }
  })

  for at, cycle in lineage.cycles() {
    if cycle is none { continue }
    @refuse(:transfers, @first_transfers[at].line, "{@batches[at].name} descends from itself")
  }
}

fn Builder.add_runs(edit self, sterilizations: [Sterilization]) {
  in_order = sterilizations.sorted_by(row => (row.date, row.run[..]))
  for _, group in in_order.group_by(row => unicode.name_key(row.run)) {
    first = group[0]
    var load = List<Size>()
    for row in group {
      if row.date != first.date {
        @refuse(:runs, row.line, "run {row.run} has a different date on line {first.line}")
      }

      if @find(row.batch, :runs, row.line) is some(batch) { load.push(batch) }
    }

    @runs.push(Run { name: first.run, date: first.date, load: Set.of(load).keys().sorted() })
  }
}

fn Builder.add_inspections(edit self, findings: [Finding]) {
  var inspections = List.filled(@batches.size, List<Inspection>())
  for finding in findings {
    line = finding.inspection.line
    at = @find(finding.batch, :inspections, line) else continue
    if @batches[at].kind is :bags {
      inspections[at].push(finding.inspection)
    } else {
      @refuse(:inspections, line, "{finding.batch} is {@batches[at].kind.name}, not bags")
    }
  }

  for at in 0..@batches.size {
    tally = bags.tally(@first_transfers[at].count, inspections[at]) catch conflict {
      @problems.push(explain(conflict, @first_transfers[at]))
      continue
    }

    @batches[at].tally = tally
  }
}

fn explain(conflict: bags.Conflict, made: Transfer) -> Problem {
  (line, message) = match conflict {
    :too_many_bags(seen) => (seen.line, "has only {Int(made.count).with_noun("bag", "bags")}")
    :same_day(seen, other) => (seen.line, "has other counts for the same day on line {other.line}")
    :fewer_spoiled(seen, earlier) => (
      seen.line,
      "already had {earlier.spoiled} spoiled on line {earlier.line}, and that's a running total",
    )
  }

  Problem { file: :inspections, line, message: "{made.batch} {message}" }
}
