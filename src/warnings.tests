import ./samples { texts }

fn warnings(transfers: [Str], runs: [Str], inspections: [Str]) -> List<Text> {
  find(rows.parse(texts(transfers, runs, inspections)))
}

test "bought spawn, and bags that are sterilized, seeded and inspected on one day, are fine" {
  expect warnings(
    ["2026-03-01,,G,grain,", "2026-03-01,G,B,bags,5"],
    ["2026-03-01,R,B"],
    ["2026-03-01,B,5,0"],
  ).is_empty()
}

test "dates in an impossible order get a warning" {
  expect warnings(
    ["2026-03-09,,G,grain,", "2026-03-05,G,B,bags,5"],
    ["2026-03-06,R,B"],
    ["2026-03-04,B,5,0"],
  )
    == [
      "transfers.csv:3: G seeded B before it was made on 2026-03-09",
      "runs.csv:2: B was sterilized after it was seeded on 2026-03-05",
      "inspections.csv:2: B was inspected before it was made on 2026-03-05",
    ]
}

test "missing links get one warning of each kind" {
  grain = List.filled_by(7, n => "2026-03-02,C,G{n},grain,").join("\n")
  expect warnings(["2026-03-01,,C,culture,", grain, "2026-03-05,,B,bags,5"], [], []) == [
    "nothing is recorded as seeding B",
    "no sterilizer run is recorded for G0, G1, G2, G3, G4 and 2 more",
  ]
}

test "grain that the farm sterilized and then used, with no parent, gets a warning" {
  expect warnings(
    ["2026-03-01,,C,culture,", "2026-03-02,,G,grain,", "2026-03-20,G,B,bags,5"],
    ["2026-03-01,R1,G", "2026-03-19,R2,B"],
    [],
  ) == ["nothing is recorded as seeding G"]
}

test "leaving out any one link between a bag and its culture or runs gets a warning" {
  transfers: List<Text> = [
    "2026-03-01,,C,culture,", "2026-03-02,C,G1,grain,", "2026-03-09,G1,G2,grain,",
    "2026-03-20,G2,B,bags,5",
  ]
  runs: List<Text> = ["2026-03-01,R1,G1", "2026-03-08,R2,G2", "2026-03-19,R3,B"]
  expect warnings([transfers.join("\n")], [runs.join("\n")], []).is_empty()
  for parent in ["C", "G1", "G2"] {
    unlinked = transfers.map(row => {
      var cells = row.split(',').map(cell => "{cell}")
      if cells[1] == parent { cells[1] = "" }
      cells.join(",")
    })

    expect warnings([unlinked.join("\n")], [runs.join("\n")], []).size == 1
  }

  for left_out in runs {
    others = runs.filter(row => row != left_out)
    expect warnings([transfers.join("\n")], [others.join("\n")], []).size == 1
  }
}

test "sterilized grain that's still waiting to be seeded is fine" {
  expect warnings(["2026-03-02,,G,grain,"], ["2026-03-01,R,G"], []).is_empty()
}
