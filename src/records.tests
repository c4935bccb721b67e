import time
import ./bags { Tally }
import ./farm { Kind }
import ./samples { texts }

const lineage: List<Str> = [
  "2026-03-01,,C,culture,", "2026-03-08,C,G,grain,", "2026-03-20,G,B,bags,10",
]

fn load(records: rows.Texts) -> Farm { link(rows.parse(records)) }

fn children(loaded: Farm) -> List<List<Size>> {
  loaded.batches.map(batch => batch.seeded.map(seeding => seeding.child))
}

fn problems(records: rows.Texts) -> List<Text> {
  _ = load(records) catch broken { return broken.problems.map(problem => problem.describe()) }
  []
}

test "rows are joined by name, whatever their order and case" {
  loaded = load(
    texts(
      ["2026-03-20,g,B,Bags,10", "2026-03-08,C,G,grain,6 jars", "2026-03-01,,C,culture"],
      ["2026-03-07,R,G", "2026-03-07,r,b", "2026-03-07,R,G"],
      ["2026-04-01,b,5,2"],
    )
  )

  expect loaded.batches.map(batch => batch.name) == ["C", "G", "B"]
  expect children(loaded) == [[1], [2], []]
  expect loaded.batches[2].tally == Tally { spoiled: 2, healthy: 5, unknown: 3 }
  expect loaded.runs.map(run => run.load) == [[1, 2]]
}

test "a batch can have several parents, and its bags count once" {
  loaded = load(texts(lineage + ["2026-03-20,C,B,bags,10"], [], []))
  expect children(loaded) == [[1, 2], [2], []]
  expect loaded.batches[2].tally == Tally { unknown: 10 }
}

test "each link has the date on its own row, and a repeated row adds none" {
  again: List<Str> = ["2026-03-15,C,G,grain,", "2026-03-10,C,B,bags,10", "2026-03-08,C,G,grain,"]
  loaded = load(texts(again + lineage, [], []))
  expect loaded.batches[0].seeded.map(link => "{loaded.batches[link.child].name} {link.date}")
    == ["G 2026-03-08", "G 2026-03-15", "B 2026-03-10"]
}

test "the bad rows of all three files are reported together" {
  expect problems(
    texts(["2026-03-01,,C,agar,", "2026-03-01,,B,bags,0"], ["2026-03-07,,C"], ["2026-04-01,B,5,"])
  )
    == [
      `transfers.csv:2: "kind" should be culture, grain or bags, but is "agar"`,
      `transfers.csv:3: "count" should be at least 1, but is "0"`,
      `runs.csv:2: "run" should be a name, but is empty`,
      `inspections.csv:2: "spoiled" should be a number of bags, but is empty`,
    ]
}

test "a name that matches no batch is refused" {
  expect problems(
    texts(lineage + ["2026-03-20,G7,B2,bags,10"], ["2026-03-07,R,G8"], ["2026-04-01,B9,5,2"])
  )
    == [
      `transfers.csv:5: no row of transfers.csv has G7 under "to"`,
      `runs.csv:2: no row of transfers.csv has G8 under "to"`,
      `inspections.csv:2: no row of transfers.csv has B9 under "to"`,
    ]
}

test "a name that's used for two things is refused" {
  expect problems(
    texts(lineage + ["2026-03-21,G,B,bags,12"], ["2026-03-07,R,G", "2026-03-19,R,B"], [])
  )
    == [
      "transfers.csv:5: B has a different kind or count on line 4",
      "runs.csv:3: run R has a different date on line 2",
    ]
}

test "a lineage that loops is refused" {
  expect problems(texts(lineage + ["2026-03-09,G,C,culture,", "2026-03-09,X,X,culture,"], [], []))
    == [
      "transfers.csv:2: C descends from itself",
      "transfers.csv:3: G descends from itself",
      "transfers.csv:6: X descends from itself",
    ]
}

test "inspections that can't be right are refused" {
  expect problems(texts(lineage, [], ["2026-04-01,G,1,0", "2026-04-01,B,9,2"]))
    == ["inspections.csv:2: G is grain, not bags", "inspections.csv:3: B has only 10 bags"]
  expect problems(texts(lineage, [], ["2026-04-01,B,5,2", "2026-04-01,B,5,3"]))
    == ["inspections.csv:3: B has other counts for the same day on line 2"]
  expect problems(texts(lineage, [], ["2026-04-01,B,5,2", "2026-04-08,B,5,1"]))
    == ["inspections.csv:3: B already had 2 spoiled on line 2, and that's a running total"]
}

// With so few names and days, the rows often agree or clash. X is never a batch.
const names: List<Text> = ["C", "G", "B", "b", "A", "X"]

fn march(day: Int) -> time.Date { time.Date.of(2026, 3, day) else panic("the day is in March") }

// Returns the rows that could be added to a farm, each by itself.
fn extra_rows() -> List<Rows> {
  var extras = List<Rows>()
  for name in names {
    for parent in names {
      for (kind, count) in [(Kind.culture, u32(0)), (:grain, 0), (:bags, 4), (:bags, 5)] {
        if name == "X" { continue }
        transfer = Transfer { line: 9, date: march(2), parent, batch: name, kind, count }
        extras.push(Rows { transfers: [transfer] })
      }
    }

    for date in [march(1), march(2)] {
      for run in ["R", "r"] {
        extras.push(Rows { sterilizations: [Sterilization { line: 9, date, run, batch: name }] })
      }

      for (healthy, spoiled) in [(u32(2), u32(1)), (3, 1), (2, 2), (3, 2)] {
        inspection = Inspection { line: 9, date, healthy, spoiled }
        extras.push(Rows { findings: [Finding { batch: name, inspection }] })
      }
    }
  }

  extras
}

fn is_same(a: Str, b: Str) -> Bool { a.equals_no_case_ascii(b) }

fn descends(all: Rows, batch: Str, ancestor: Str, steps: Int) -> Bool {
  steps > 0 and all.transfers.any(row => {
    parent = row.parent else return false
    is_same(row.batch, batch)
      and (is_same(parent, ancestor) or descends(all, parent, ancestor, steps - 1))
  })
}

fn has_batch(all: Rows, name: Str) -> Bool { all.transfers.any(row => is_same(row.batch, name)) }

// The rules of README.md and NOTES.md, applied to each row and each pair of rows.
fn is_sound(all: Rows) -> Bool {
  are_transfers_sound = all.transfers.all(a => {
    has_batch(all, a.parent else a.batch)
      and not descends(all, a.batch, a.batch, 4)
      and all.transfers.all(
        b => not is_same(a.batch, b.batch) or (a.kind, a.count) == (b.kind, b.count)
      )
  })

  are_runs_sound = all.sterilizations.all(a => {
    has_batch(all, a.batch)
      and all.sterilizations.all(b => not is_same(a.run, b.run) or a.date == b.date)
  })

  are_findings_sound = all.findings.all(finding => {
    a = finding.inspection
    others = all.findings
      .filter(other => is_same(other.batch, finding.batch))
      .map(other => other.inspection)
    all.transfers.any(
      row => is_same(row.batch, finding.batch) and a.healthy + a.spoiled <= row.count
    )
      and others.all(b => a.date != b.date or a.healthy == b.healthy)
      and others.all(b => a.date > b.date or a.spoiled <= b.spoiled)
  })

  are_transfers_sound and are_runs_sound and are_findings_sound
}

test "whichever two rows are added to a farm, it's accepted exactly if it's still sound" {
  sound = rows.parse(
    texts(["2026-03-01,,C,culture,", "2026-03-01,C,G,grain,", "2026-03-01,G,B,bags,4"], [], [])
  )
  extras = extra_rows()
  for a in extras {
    for b in extras {
      all = Rows {
        transfers: a.transfers + sound.transfers + b.transfers,
        sterilizations: a.sterilizations + b.sterilizations,
        findings: a.findings + b.findings,
      }

      if is_sound(all) { expect link(all) succeeds } else { expect link(all) fails Broken { .. } }
    }
  }
}
