import ./bags { Tally }
import ./samples { texts }

const lineage: List<Str> = [
  "2026-03-01,,C,culture,", "2026-03-08,C,G,grain,", "2026-03-20,G,B,bags,10",
]

fn load(records: rows.Texts) -> Farm { link(rows.parse(records)) }

fn problems(records: rows.Texts) -> List<Text> {
  _ = load(records) catch broken { return broken.problems.map(problem => problem.describe()) }
  []
}

test "rows are joined by name, whatever their order and case" {
  loaded = load(
    texts(
      ["2026-03-20,g,B,Bags,10", "2026-03-08,C,G,grain,6 jars", "2026-03-01,,C,culture"],
      ["2026-03-07,R,G", "2026-03-07,r,b", "2026-03-07,R,G"],
      ["2026-04-01,b,5,2"],
    )
  )

  expect loaded.batches.map(batch => batch.name) == ["C", "G", "B"]
  expect loaded.batches.map(batch => batch.seeded) == [[1], [2], []]
  expect loaded.batches[2].tally == Tally { spoiled: 2, healthy: 5, unknown: 3 }
  expect loaded.runs.map(run => run.load) == [[1, 2]]
}

test "a batch can have several parents, and its bags count once" {
  loaded = load(texts(lineage + ["2026-03-20,C,B,bags,10"], [], []))
  expect loaded.batches.map(batch => batch.seeded) == [[1, 2], [2], []]
  expect loaded.batches[2].tally == Tally { unknown: 10 }
}

test "the bad rows of all three files are reported together" {
  expect problems(
    texts(["2026-03-01,,C,agar,", "2026-03-01,,B,bags,0"], ["2026-03-07,,C"], ["2026-04-01,B,5,"])
  )
    == [
      `transfers.csv:2: "kind" should be culture, grain or bags, but is "agar"`,
      `transfers.csv:3: "count" should be at least 1, but is "0"`,
      `runs.csv:2: "run" should be a name, but is empty`,
      `inspections.csv:2: "spoiled" should be a number of bags, but is empty`,
    ]
}

test "a name that matches no batch is refused" {
  expect problems(
    texts(lineage + ["2026-03-20,G7,B2,bags,10"], ["2026-03-07,R,G8"], ["2026-04-01,B9,5,2"])
  )
    == [
      `transfers.csv:5: no row of transfers.csv has G7 under "to"`,
      `runs.csv:2: no row of transfers.csv has G8 under "to"`,
      `inspections.csv:2: no row of transfers.csv has B9 under "to"`,
    ]
}

test "a name that's used for two things is refused" {
  expect problems(
    texts(lineage + ["2026-03-21,G,B,bags,12"], ["2026-03-07,R,G", "2026-03-19,R,B"], [])
  )
    == [
      "transfers.csv:5: B has a different kind or count on line 4",
      "runs.csv:3: run R has a different date on line 2",
    ]
}

test "a lineage that loops is refused" {
  expect problems(texts(lineage + ["2026-03-09,G,C,culture,", "2026-03-09,X,X,culture,"], [], []))
    == [
      "transfers.csv:2: C descends from itself",
      "transfers.csv:3: G descends from itself",
      "transfers.csv:6: X descends from itself",
    ]
}

test "inspections that can't be right are refused" {
  expect problems(texts(lineage, [], ["2026-04-01,G,1,0", "2026-04-01,B,9,2"]))
    == ["inspections.csv:2: G is grain, not bags", "inspections.csv:3: B has only 10 bags"]
  expect problems(texts(lineage, [], ["2026-04-01,B,5,2", "2026-04-01,B,5,3"]))
    == ["inspections.csv:3: B has other counts for the same day on line 2"]
  expect problems(texts(lineage, [], ["2026-04-01,B,5,2", "2026-04-08,B,5,1"]))
    == ["inspections.csv:3: B already had 2 spoiled on line 2, and that's a running total"]
}
