import ./samples { texts }

fn warnings(transfers: [Str], runs: [Str], inspections: [Str]) -> List<Text> {
  find(rows.parse(texts(transfers, runs, inspections)))
}

test "bought spawn, and bags that are sterilized, seeded and inspected on one day, are fine" {
  expect warnings(
    ["2026-03-01,,G,grain,", "2026-03-01,G,B,bags,5"],
    ["2026-03-01,R,B"],
    ["2026-03-01,B,5,0"],
  ).is_empty()
}

test "dates in an impossible order get a warning" {
  expect warnings(
    ["2026-03-09,,G,grain,", "2026-03-05,G,B,bags,5"],
    ["2026-03-06,R,B"],
    ["2026-03-04,B,5,0"],
  )
    == [
      "transfers.csv:3: G seeded B before it was made on 2026-03-09",
      "runs.csv:2: B was sterilized after it was seeded on 2026-03-05",
      "inspections.csv:2: B was inspected before it was made on 2026-03-05",
    ]
}

test "missing links get one warning of each kind" {
  grain = List.filled_by(7, n => "2026-03-02,C,G{n},grain,").join("\n")
  expect warnings(["2026-03-01,,C,culture,", grain, "2026-03-05,,B,bags,5"], [], []) == [
    "nothing is recorded as seeding B",
    "no sterilizer run is recorded for G0, G1, G2, G3, G4 and 2 more",
  ]
}

test "grain that the farm sterilized and then used, with no parent, gets a warning" {
  expect warnings(
    ["2026-03-01,,C,culture,", "2026-03-02,,G,grain,", "2026-03-20,G,B,bags,5"],
    ["2026-03-01,R1,G", "2026-03-19,R2,B"],
    [],
  ) == ["nothing is recorded as seeding G"]
}
