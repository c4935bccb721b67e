// Joins the rows of the three files into a farm. If any row is broken there's no farm, because
// carrying on without it could leave bags off an exposure list.
import graph
import time
import unicode { name_key }
import ./bags { Inspection, Tally }
import ./farm { Batch, Farm, Run, Seeding }
import ./rows { Broken, Finding, Rows, Sterilization, Transfer }
import ./sheet { File, Problem }

pub fn link(parsed: Rows) -> Farm {
  // Each name is one batch, so a row can't be linked to a namesake.
  claim if succeeds { result.batches.all_distinct(batch => name_key(batch.name)) }

  // Every transfer's batches are in the farm, and the transfers are exactly its links, each with
  // the date on its own row.
  claim if succeeds {
    every row in parsed.transfers {
      has_batch(result, row.batch) and if row.parent is some(name) { has_batch(result, name) }
    }
  }

  claim if succeeds {
    every parent in result.batches {
      every at, child in result.batches {
        every date: time.Date {
          parent.seeded.has(Seeding { child: at, date }) == any row in parsed.transfers {
            row.date == date and is_between(row, parent.name, child.name)
          }
        }
      }
    }
  }

  // The same goes for the runs, and what went through each.
  claim if succeeds { result.runs.all_distinct(run => name_key(run.name)) }
  claim if succeeds {
    every row in parsed.sterilizations {
      has_batch(result, row.batch) and any run in result.runs { is_same_name(run.name, row.run) }
    }
  }

  claim if succeeds {
    every run in result.runs {
      every at, batch in result.batches {
        run.load.has(at) == any row in parsed.sterilizations {
          is_same_name(row.run, run.name) and is_same_name(row.batch, batch.name)
        }
      }
    }
  }

  // A batch is of the kind and the size that each of its transfers gives.
  claim if succeeds {
    every row in parsed.transfers {
      every batch in result.batches {
        if is_same_name(batch.name, row.batch) {
          batch.kind == row.kind and has_size(batch.tally, row.count)
        }
      }
    }
  }

  // A batch's last date is that of the latest transfer into it.
  claim if succeeds {
    every batch in result.batches { is_last_date(batch.last_date, batch.name, parsed.transfers) }
  }

  // Every inspection is of a batch of bags in the farm, and counts toward that batch alone.
  claim if succeeds {
    every row in parsed.findings {
      any batch in result.batches { is_same_name(batch.name, row.batch) and batch.kind is :bags }
    }
  }

  claim if succeeds {
    every batch in result.batches { is_tally_of(batch.tally, batch.name, parsed.findings) }
  }

  var problems = List<Problem>()
  register = Register.of(parsed.transfers, edit problems)
  seeded = register.links(parsed.transfers, edit problems)
  register.check_for_loops(seeded, edit problems)
  runs = register.runs(parsed.sterilizations, edit problems)
  tallies = register.tallies(parsed.findings, edit problems)
  if not problems.is_empty() {
    fail Broken { problems: problems.sorted_by(problem => (Int(problem.file), problem.line)) }
  }

  last_dates = last_dates_by_key(parsed.transfers)
  var batches = List<Batch>()
  for at, Transfer { batch, kind, date, .. } in register.first_transfers {
    invariant batches.size == at
    invariant every i, made in batches {
      made.name == register.first_transfers[i].batch
        and made.seeded == seeded[i]
        and made.kind == register.first_transfers[i].kind
        and made.tally == tallies[i]
    }

    invariant every made in batches { is_last_date(made.last_date, made.name, parsed.transfers) }

    last_date = last_dates[name_key(batch)]
    batches.push(Batch {
      name: batch,
      kind,
      date,
      last_date,
      seeded: seeded[at],
      tally: tallies[at],
    })
  }

  Farm { batches, runs }
}

spec fn is_same_name(a: Str, b: Str) -> Bool { name_key(a) == name_key(b) }

spec fn has_batch(linked: Farm, name: Str) -> Bool {
  any batch in linked.batches { is_same_name(batch.name, name) }
}

spec fn is_between(row: Transfer, parent: Str, child: Str) -> Bool {
  row.parent is some(name) and is_same_name(name, parent) and is_same_name(row.batch, child)
}

spec fn has_size(tally: Tally, count: Int) -> Bool {
  tally.spoiled + tally.healthy + tally.unknown == count
}

// Whether the tally has the counts of a batch's latest inspection, and every bag that any of them
// found spoiled. With no inspection, it has no spoiled or healthy bags.
spec fn is_tally_of(tally: Tally, batch: Str, findings: [Finding]) -> Bool {
  if every row in findings { not is_same_name(row.batch, batch) } {
    return tally.spoiled == 0 and tally.healthy == 0
  }

  any latest in findings {
    is_same_name(latest.batch, batch)
      and tally.spoiled == latest.inspection.spoiled
      and tally.healthy == latest.inspection.healthy
      and every row in findings {
        if is_same_name(row.batch, batch) {
          row.inspection.date <= latest.inspection.date and row.inspection.spoiled <= tally.spoiled
        }
      }
  }
}

spec fn is_last_date(date: time.Date, batch: Str, transfers: [Transfer]) -> Bool {
  (any row in transfers { is_same_name(row.batch, batch) and row.date == date })
    and every row in transfers {
      if is_same_name(row.batch, batch) { row.date <= date }
    }
}

// Returns the day of the latest transfer into each batch, by the key of its name.
fn last_dates_by_key(transfers: [Transfer]) -> Map<Text, time.Date> {
  claim are_last_dates(result, transfers)

  var dates = Map<Text, time.Date>()
  for next, row in transfers {
    invariant are_last_dates(dates, transfers[..next])

    key = name_key(row.batch)
    if not dates.has(key) or dates[key] < row.date { dates[key] = row.date }
  }

  dates
}

spec fn are_last_dates(dates: Map<Text, time.Date>, transfers: [Transfer]) -> Bool {
  (every key, date in dates {
    any row in transfers { name_key(row.batch) == key and row.date == date }
  })
    and every row in transfers {
      dates.get(name_key(row.batch)) is some(date) and row.date <= date
    }
}

// Gives each batch its position in the farm.
type Register {
  // The earliest transfer into each batch.
  first_transfers: List<Transfer>,
  positions: Map<Text, Size>,
}
  claim is_index_of(@positions, @first_transfers)

spec fn is_index_of(positions: Map<Text, Size>, transfers: [Transfer]) -> Bool {
  (every key, at in positions { at < transfers.size and name_key(transfers[at].batch) == key })
    and every at, transfer in transfers { positions.get(name_key(transfer.batch)) == at }
}

// Batches and runs are put in order of date and name, so the order of the rows changes nothing.
fn Register.of(transfers: [Transfer], edit problems: List<Problem>) -> Register {
  claim every row in transfers { result.positions.has(name_key(row.batch)) }
  claim if problems.is_empty() { agree_with(transfers, result.first_transfers) }

  var first_transfers = List<Transfer>(), positions = Map<Text, Size>()
  by_date = transfers.sorted_by(row => (row.date, row.batch[..]))
  for next, transfer in by_date {
    invariant is_index_of(positions, first_transfers)
    invariant every row in by_date[..next] { positions.has(name_key(row.batch)) }
    invariant if problems.is_empty() { agree_with(by_date[..next], first_transfers) }

    at = positions.get_or_insert(name_key(transfer.batch), first_transfers.size)
    if at == first_transfers.size { first_transfers.push(transfer) }
    first = first_transfers[at]
    if transfer.kind != first.kind or transfer.count != first.count {
      message = "{transfer.batch} has a different kind or count on line {first.line}"
      problems.push(Problem { file: :transfers, line: transfer.line, message })
    }
  }

  Register { first_transfers, positions }
}

spec fn agree_with(transfers: [Transfer], firsts: [Transfer]) -> Bool {
  every row in transfers {
    every first in firsts {
      if is_same_name(row.batch, first.batch) {
        row.kind == first.kind and row.count == first.count
      }
    }
  }
}

fn Register.position(self, name: Str) -> Size? { @positions.get(name_key(name)) }

fn unknown_batch(name: Str, file: File, line: Int) -> Problem {
  Problem { file, line, message: "no row of transfers.csv has {name} under \"to\"" }
}

// Returns what each batch seeded.
fn Register.links(
  self,
  transfers: [Transfer],
  edit problems: List<Problem>,
) -> List<List<Seeding>> {
  claim if problems.is_empty() { (old problems).is_empty() and @has_parents_of(transfers) }
  claim @are_links_of(result, transfers)

  var seeded = List.filled(@first_transfers.size, List<Seeding>())
  for next, transfer in transfers {
    invariant @are_links_of(seeded, transfers[..next])

    name = transfer.parent else continue
    child = @position(transfer.batch) else panic("every batch was registered")
    if @position(name) is some(parent) {
      seeded[parent].push(Seeding { child, date: transfer.date })
    } else {
      problems.push(unknown_batch(name, :transfers, transfer.line))
    }
  }

  seeded.map(seedings => in_order(seedings))
}

spec fn Register.has_parents_of(self, transfers: [Transfer]) -> Bool {
  every row in transfers {
    if row.parent is some(name) { @positions.has(name_key(name)) }
  }
}

spec fn Register.are_links_of(self, seeded: [List<Seeding>], transfers: [Transfer]) -> Bool {
  seeded.size == @first_transfers.size and every parent, seedings in seeded {
    every at, child in @first_transfers {
      every date: time.Date {
        seedings.has(Seeding { child: at, date }) == any row in transfers {
          row.date == date and is_between(row, @first_transfers[parent].batch, child.batch)
        }
      }
    }
  }
}

// Sorts the items, and drops any repeats.
fn in_order<T: Ordered + Equal + Copy>(items: [T]) -> List<T> {
  claim every item: T { result.has(item) == items.has(item) }

  var sorted = items.sorted()
  sorted.dedup()
  sorted
}

fn Register.check_for_loops(self, seeded: [List<Seeding>], edit problems: List<Problem>) {
  claim if problems.is_empty() { (old problems).is_empty() }

  lineage = graph.Graph.of(seeded, (edges, seedings) => {
    for seeding in seedings { edges.add(seeding.child) }
  })

  for at, cycle in lineage.cycles() {
    if cycle is none { continue }
    Transfer { line, batch, .. } = @first_transfers[at]
    problems.push(Problem { file: :transfers, line, message: "{batch} descends from itself" })
  }
}

fn Register.runs(self, sterilizations: [Sterilization], edit problems: List<Problem>) -> List<Run> {
  claim if problems.is_empty() { (old problems).is_empty() and @has_loads_of(sterilizations) }
  claim result.all_distinct(run => name_key(run.name))
  claim every row in sterilizations {
    any run in result { is_same_name(run.name, row.run) }
  }

  claim every run in result { @is_load_of(run, sterilizations) }

  var runs = List<Run>()
  by_date = sterilizations.sorted_by(row => (row.date, row.run[..]))
  groups = by_date.group_by(row => name_key(row.run)).entry_list()
  for next, MapEntry { key, value: group } in groups {
    invariant runs.size == next
    invariant every i, run in runs {
      name_key(run.name) == groups[i].key and @is_load_of(run, sterilizations)
    }

    invariant if problems.is_empty() {
      (old problems).is_empty() and every done in groups[..next] { @has_loads_of(done.value) }
    }

    prove every row in group { name_key(row.run) == key and sterilizations.has(row) }
    prove every row in sterilizations {
      if name_key(row.run) == key { group.has(row) }
    }

    runs.push(@run(group, edit problems))
  }

  prove every row in sterilizations {
    any group in groups { group.key == name_key(row.run) and group.value.has(row) }
  }

  runs
}

spec fn Register.has_loads_of(self, sterilizations: [Sterilization]) -> Bool {
  every row in sterilizations { @positions.has(name_key(row.batch)) }
}

spec fn Register.is_load_of(self, run: Run, sterilizations: [Sterilization]) -> Bool {
  every at, made in @first_transfers {
    run.load.has(at) == any row in sterilizations {
      is_same_name(row.run, run.name) and is_same_name(row.batch, made.batch)
    }
  }
}

// Makes a run from all of its rows.
fn Register.run(self, group: [Sterilization], edit problems: List<Problem>) -> Run {
  require not group.is_empty()
  claim if problems.is_empty() { (old problems).is_empty() and @has_loads_of(group) }
  claim result.name == group[0].run
  claim every at, made in @first_transfers {
    result.load.has(at) == any row in group { is_same_name(row.batch, made.batch) }
  }

  first = group[0]
  var load = List<Size>()
  for next, row in group {
    invariant every at, made in @first_transfers {
      load.has(at) == any done in group[..next] { is_same_name(done.batch, made.batch) }
    }

    if row.date != first.date {
      message = "run {row.run} has a different date on line {first.line}"
      problems.push(Problem { file: :runs, line: row.line, message })
    }

    if @position(row.batch) is some(batch) {
      load.push(batch)
    } else {
      problems.push(unknown_batch(row.batch, :runs, row.line))
    }
  }

  Run { name: first.run, date: first.date, load: in_order(load) }
}

// Returns the state of each batch's bags.
fn Register.tallies(self, findings: [Finding], edit problems: List<Problem>) -> List<Tally> {
  claim result.size == @first_transfers.size
  claim if problems.is_empty() {
    (old problems).is_empty() and @has_bags_of(findings) and @are_tallies_of(result, findings)
  }

  var tallies = List<Tally>()
  by_batch = @inspections(findings, edit problems)
  for at, inspections in by_batch {
    invariant tallies.size == at

    made = @first_transfers[at]
    tally = bags.tally(made.count, inspections) catch conflict {
      problems.push(explain(conflict, made))
      Tally {}
    }

    tallies.push(tally)
  }

  tallies
}

spec fn Register.has_bags_of(self, findings: [Finding]) -> Bool {
  every row in findings {
    any made in @first_transfers { is_same_name(made.batch, row.batch) and made.kind is :bags }
  }
}

spec fn Register.are_tallies_of(self, tallies: [Tally], findings: [Finding]) -> Bool {
  tallies.size <= @first_transfers.size and every at, tally in tallies {
    has_size(tally, @first_transfers[at].count)
      and is_tally_of(tally, @first_transfers[at].batch, findings)
  }
}

spec fn Register.are_inspections_of(
  self,
  by_batch: [List<Inspection>],
  findings: [Finding],
) -> Bool {
  by_batch.size == @first_transfers.size and every at, made in @first_transfers {
    (every row in findings {
      if is_same_name(row.batch, made.batch) { by_batch[at].has(row.inspection) }
    })
      and every seen in by_batch[at] {
        any row in findings {
          is_same_name(row.batch, made.batch) and row.inspection == seen
        }
      }
  }
}

// Returns each batch's inspections.
fn Register.inspections(
  self,
  findings: [Finding],
  edit problems: List<Problem>,
) -> List<List<Inspection>> {
  claim result.size == @first_transfers.size
  claim if problems.is_empty() {
    (old problems).is_empty() and @has_bags_of(findings) and @are_inspections_of(result, findings)
  }

  var inspections = List.filled(@first_transfers.size, List<Inspection>())
  for next, Finding { batch, inspection } in findings {
    invariant if problems.is_empty() {
      (old problems).is_empty()
        and @has_bags_of(findings[..next])
        and @are_inspections_of(inspections, findings[..next])
    }

    at = @position(batch) else {
      problems.push(unknown_batch(batch, :inspections, inspection.line))
      continue
    }

    kind = @first_transfers[at].kind
    if kind is :bags {
      inspections[at].push(inspection)
    } else {
      message = "{batch} is {kind.name}, not bags"
      problems.push(Problem { file: :inspections, line: inspection.line, message })
    }
  }

  inspections
}

fn explain(conflict: bags.Conflict, made: Transfer) -> Problem {
  (line, message) = match conflict {
    :too_many_bags(seen) => (seen.line, "has only {Int(made.count).with_noun("bag", "bags")}")
    :same_day(seen, other) => (seen.line, "has other counts for the same day on line {other.line}")
    :fewer_spoiled(seen, earlier) => (
      seen.line,
      "already had {earlier.spoiled} spoiled on line {earlier.line}, and that's a running total",
    )
  }

  Problem { file: :inspections, line, message: "{made.batch} {message}" }
}
