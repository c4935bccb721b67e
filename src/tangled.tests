// Makes up small farms whose spoiled bags follow no pattern, and whose sources overlap in many
// ways. It also works out what each source exposed, with none of the program's code.
import random
import ./bags { Tally }
import ./farm { Farm }
import ./records
import ./rows
import ./samples { texts }

pub data Made {
  name: Text,
  kind: Text,
  parents: List<Text> = [],
  runs: List<Text> = [],
  bags: Tally = Tally {},
}

// Parents come before their children.
pub data Tangle { made: List<Made> }

const amounts: List<Size> = [0, 1, 2, 4, 5, 7, 12, 20]

pub fn Tangle.new(seed: Int) -> Tangle {
  var rng = random.new(seed), made = List<Made>()
  cultures = rng.between(1, 6)
  for n in 0..cultures {
    parents: List<Text> = if n > 0 and rng.chance(0.7) { ["C{rng.below(n)}"] } else { [] }
    made.push(Made { name: "C{n}", kind: "culture", parents })
  }

  for n in 0..rng.between(1, 16) {
    parents = one_or_two(edit rng, "C", cultures)
    runs: List<Text> = if rng.chance(0.3) { one_or_two(edit rng, "R", 5) } else { [] }
    made.push(Made { name: "G{n}", kind: "grain", parents, runs })
    bags = Tally {
      spoiled: if rng.chance(0.4) { amounts[rng.below(amounts.size)] } else { 0 },
      healthy: amounts[rng.below(amounts.size)],
      unknown: rng.between(1, 9),
    }

    // Now and then a batch is also seeded from an earlier batch's bags.
    clone: List<Text> = if n > 0 and rng.chance(0.1) { ["B{rng.below(n)}"] } else { [] }
    made.push(Made {
      name: "B{n}",
      kind: "bags",
      parents: clone + ["G{n}"],
      runs: one_or_two(edit rng, "R", 5),
      bags,
    })
  }

  Tangle { made }
}

// A few cultures are each split over a few runs. Two cultures are bad, or else two runs are, so the
// other kind often fits too. The batches under Clean show what's ordinary.
pub fn Tangle.crossed(seed: Int) -> Tangle {
  var rng = random.new(seed), made: List<Made> = [Made { name: "Master", kind: "culture" }]
  runs = rng.between(2, 6)
  are_runs_bad = rng.chance(0.5)
  for culture in 0..rng.between(2, 4) {
    made.push(Made { name: "C{culture}", kind: "culture", parents: ["Master"] })
    for run in 0..runs {
      if rng.chance(0.15) { continue }
      is_bad = (if are_runs_bad { run } else { culture }) < 2 and rng.chance(0.9)
      size = amounts[rng.between(4, 7)]
      spoiled = if is_bad { rng.between(1, size) } else { 0 }
      made.push(Made {
        name: "B{culture}{run}",
        kind: "bags",
        parents: ["C{culture}"],
        runs: ["R{run}"],
        bags: Tally { spoiled, healthy: size - spoiled, unknown: 1 },
      })
    }
  }

  made.push(Made { name: "Clean", kind: "culture", parents: ["Master"] })
  for n in 0..rng.between(1, 5) {
    made.push(Made { name: "K{n}", kind: "bags", parents: ["Clean"], bags: Tally { healthy: 40 } })
  }

  Tangle { made }
}

fn one_or_two(edit rng: random.Rng, prefix: Str, choices: Int) -> List<Text> {
  List.filled_by(if rng.chance(0.3) { 2 } else { 1 }, _ => "{prefix}{rng.below(choices)}")
}

pub fn Tangle.load(self) -> Farm {
  var transfers = List<Text>(), runs = List<Text>(), inspections = List<Text>()
  for Made { name, kind, parents, runs: batch_runs, bags } in @made {
    count = bags.spoiled + bags.healthy + bags.unknown
    if parents.is_empty() { transfers.push("2026-03-01,,{name},{kind},{count}") }
    for parent in parents { transfers.push("2026-03-01,{parent},{name},{kind},{count}") }
    for run in batch_runs { runs.push("2026-03-01,{run},{name}") }
    if kind == "bags" {
      inspections.push("2026-04-01,{name},{bags.healthy},{bags.spoiled}")
    }
  }

  records.link(
    rows.parse(texts([transfers.join("\n")], [runs.join("\n")], [inspections.join("\n")]))
  )
}

pub fn Tangle.sources(self) -> List<Text> {
  Set.of(@made.flat_map(batch => batch.runs + [batch.name])).keys()
}

pub fn Tangle.exposed(self, source: Str) -> Set<Text> {
  var exposed = Set<Text>()
  for Made { name, parents, runs, .. } in @made {
    if name == source or runs.has(source) or parents.any(parent => exposed.has(parent)) {
      exposed.add(name)
    }
  }

  exposed
}

// Returns the inspected batches that a source exposed.
pub fn Tangle.evidence(self, source: Str) -> Set<Text> {
  inspected = @made.filter(batch => batch.bags.spoiled > 0 or batch.bags.healthy > 0)
  @exposed(source).intersection(Set.of(inspected.map(batch => batch.name)))
}

pub fn Tangle.bags_in(self, names: Set<Text>) -> Tally {
  batches = @made.filter(batch => names.has(batch.name))
  Tally {
    spoiled: batches.sum(batch => batch.bags.spoiled),
    healthy: batches.sum(batch => batch.bags.healthy),
    unknown: batches.sum(batch => batch.bags.unknown),
  }
}
