// Makes up small farms of several shapes, whose sources overlap in many ways. It also works out
// what each source exposed, with none of the program's code.
import random
import ./bags { Tally }
import ./farm { Farm }
import ./records
import ./rows
import ./samples { texts }

pub data Made {
  name: Text,
  kind: Text,
  parents: List<Text> = [],
  // The day in March of each parent's transfer. If there are none, they're all on the first.
  days: List<Int> = [],
  // The days in March of any further rows for the batch that name no parent.
  entered: List<Int> = [],
  runs: List<Text> = [],
  bags: Tally = Tally {},
}

// Parents come before their children.
pub data Tangle { made: List<Made> }

const amounts: List<Size> = [0, 1, 2, 4, 5, 7, 12, 20]

// The spoiled bags follow no pattern, and every transfer is on the same day.
pub fn Tangle.new(seed: Int) -> Tangle {
  var rng = random.new(seed), made = List<Made>()
  cultures = rng.between(1, 6)
  for n in 0..cultures {
    parents: List<Text> = if n > 0 and rng.chance(0.7) { ["C{rng.below(n)}"] } else { [] }
    made.push(Made { name: "C{n}", kind: "culture", parents })
  }

  for n in 0..rng.between(1, 16) {
    parents = one_or_two(edit rng, "C", cultures)
    runs: List<Text> = if rng.chance(0.3) { one_or_two(edit rng, "R", 5) } else { [] }
    made.push(Made { name: "G{n}", kind: "grain", parents, runs })
    bags = Tally {
      spoiled: if rng.chance(0.4) { amounts[rng.below(amounts.size)] } else { 0 },
      healthy: amounts[rng.below(amounts.size)],
      unknown: rng.between(1, 9),
    }

    // Now and then a batch is also seeded from an earlier batch's bags.
    clone: List<Text> = if n > 0 and rng.chance(0.1) { ["B{rng.below(n)}"] } else { [] }
    made.push(Made {
      name: "B{n}",
      kind: "bags",
      parents: clone + ["G{n}"],
      runs: one_or_two(edit rng, "R", 5),
      bags,
    })
  }

  Tangle { made }
}

// A few cultures are each split over a few runs. Two cultures are bad, or else two runs are, so the
// other kind often fits too. The batches under Clean show what's ordinary.
pub fn Tangle.crossed(seed: Int) -> Tangle {
  var rng = random.new(seed), made: List<Made> = [Made { name: "Master", kind: "culture" }]
  runs = rng.between(2, 6)
  are_runs_bad = rng.chance(0.5)
  for culture in 0..rng.between(2, 4) {
    made.push(Made { name: "C{culture}", kind: "culture", parents: ["Master"] })
    for run in 0..runs {
      if rng.chance(0.15) { continue }
      is_bad = (if are_runs_bad { run } else { culture }) < 2 and rng.chance(0.9)
      size = amounts[rng.between(4, 7)]
      spoiled = if is_bad { rng.between(1, size) } else { 0 }
      made.push(Made {
        name: "B{culture}{run}",
        kind: "bags",
        parents: ["C{culture}"],
        runs: ["R{run}"],
        bags: Tally { spoiled, healthy: size - spoiled, unknown: 1 },
      })
    }
  }

  made.push(Made { name: "Clean", kind: "culture", parents: ["Master"] })
  for n in 0..rng.between(1, 5) {
    made.push(Made { name: "K{n}", kind: "bags", parents: ["Clean"], bags: Tally { healthy: 40 } })
  }

  Tangle { made }
}

// Transfers are on any of a few days, even before their parent was made, and a parent may seed a
// batch twice. One source is at fault, often from a date, and in most farms a run is too. A few
// other batches are spoiled by chance.
pub fn Tangle.dated(seed: Int) -> Tangle {
  var rng = random.new(seed), made = List<Made>()
  cultures = rng.between(1, 4)
  for n in 0..cultures {
    parents: List<Text> = if n > 0 and rng.chance(0.5) { ["C{rng.below(n)}"] } else { [] }
    made.push(Made { name: "C{n}", kind: "culture", parents })
  }

  grains = rng.between(2, 10)
  for n in 0..grains {
    parents = one_or_two(edit rng, "C", cultures)
    made.push(Made { name: "G{n}", kind: "grain", parents, runs: ["R{rng.below(5)}"] })
  }

  for n in 0..rng.between(4, 20) {
    clone: List<Text> = if n > 0 and rng.chance(0.15) { ["B{rng.below(n)}"] } else { [] }
    parents = clone + one_or_two(edit rng, "G", grains)
    healthy: Size = if rng.chance(0.25) { 0 } else { amounts[rng.below(amounts.size)] }
    bags = Tally { healthy, unknown: rng.between(1, 9) }
    made.push(Made {
      name: "B{n}",
      kind: "bags",
      parents,
      runs: one_or_two(edit rng, "R", 8),
      bags,
    })
  }

  for edit batch in made { batch.days = batch.parents.map(_ => rng.between(1, 5)) }
  var tangle = Tangle { made }
  culprit = made[rng.below(cultures + 1)].name
  var contaminated = tangle.exposed("{culprit} from {march(rng.between(1, 4))}")
  if rng.chance(0.75) { contaminated.add_all(tangle.exposed("R7")) }
  for edit batch in tangle.made {
    chance = if contaminated.has(batch.name) { 0.9 } else { 0.2 }
    if batch.bags.healthy > 0 and rng.chance(chance) {
      batch.bags.spoiled = amounts[rng.below(amounts.size)]
    }
  }

  tangle
}

// Oyster's batches each have a run of their own, and every other run fails and loses most of its
// bags. Each run also held a batch of Lion's, which nobody has inspected.
pub fn Tangle.broken_cooker(seed: Int) -> Tangle {
  var rng = random.new(seed)
  var made = ["Oyster", "Lion"].map(name => Made { name, kind: "culture" })
  for n in 0..rng.between(4, 30) {
    size = rng.between(10, 20)
    spoiled = if n % 2 == 0 { size - rng.below(3) } else { rng.below(2) }
    runs: List<Text> = ["R{n}"]
    bags = Tally { spoiled, healthy: size - spoiled }
    made.push(Made { name: "B{n}", kind: "bags", parents: ["Oyster"], runs, bags })
    made.push(Made {
      name: "L{n}",
      kind: "bags",
      parents: ["Lion"],
      runs,
      bags: Tally { unknown: 10 },
    })
  }

  Tangle { made }
}

pub fn patternless_or_dated(seed: Int, is_dated: Bool) -> Tangle {
  if is_dated { Tangle.dated(seed) } else { Tangle(seed) }
}

// Half of the farms that aren't dated are crossed.
pub fn patternless_crossed_or_dated(seed: Int, is_dated: Bool) -> Tangle {
  if is_dated or seed % 2 == 0 {
    patternless_or_dated(seed, is_dated)
  } else {
    Tangle.crossed(seed)
  }
}

// These have the same three shapes, but half have so few spoiled bags that they often have only
// leads.
pub fn often_lightly_spoiled(seed: Int, is_dated: Bool) -> Tangle {
  var tangle = patternless_crossed_or_dated(seed, is_dated)
  if seed % 4 >= 2 {
    for edit batch in tangle.made { batch.bags.spoiled = min(batch.bags.spoiled, 2) }
  }

  tangle
}

pub fn march(day: Int) -> Text { "2026-03-{day.zero_pad(2)}" }

// Returns the parent and the date of each transfer into the batch.
pub fn Made.transfers(self) -> List<(Text, Text)> {
  List.filled_by(
    @parents.size,
    at => (@parents[at], march(if @days.is_empty() { 1 } else { @days[at] })),
  )
}

fn one_or_two(edit rng: random.Rng, prefix: Str, choices: Int) -> List<Text> {
  List.filled_by(if rng.chance(0.3) { 2 } else { 1 }, _ => "{prefix}{rng.below(choices)}")
}

pub fn Tangle.load(self) -> Farm {
  var transfers = List<Text>(), runs = List<Text>(), inspections = List<Text>()
  for batch in @made {
    Made { name, kind, parents, runs: batch_runs, bags, .. } = batch
    count = bags.spoiled + bags.healthy + bags.unknown
    if parents.is_empty() { transfers.push("2026-03-01,,{name},{kind},{count}") }
    for day in batch.entered { transfers.push("{march(day)},,{name},{kind},{count}") }
    for (parent, date) in batch.transfers() {
      transfers.push("{date},{parent},{name},{kind},{count}")
    }

    for run in batch_runs { runs.push("2026-03-01,{run},{name}") }
    if kind == "bags" {
      inspections.push("2026-04-01,{name},{bags.healthy},{bags.spoiled}")
    }
  }

  records.link(
    rows.parse(texts([transfers.join("\n")], [runs.join("\n")], [inspections.join("\n")]))
  )
}

// A source is a name, or a name and a date as in "C0 from 2026-03-02".
pub fn Tangle.sources(self) -> List<Text> {
  var sources = Set.of(@made.flat_map(batch => batch.runs + [batch.name])).keys()
  for batch in @made.filter(batch => batch.kind != "bags") {
    dated = @days_of(batch.name).map(day => "{batch.name} from {day}")
    for at in 1..dated.size {
      if @evidence(dated[at]) != @evidence(dated[at - 1]) { sources.push(dated[at]) }
    }
  }

  sources
}

// Returns the days on which a batch seeded anything, in order.
pub fn Tangle.days_of(self, name: Str) -> List<Text> {
  transfers = @made.flat_map(batch => batch.transfers()).filter(((parent, _)) => parent == name)
  Set.of(transfers.map(((_, date)) => date)).keys().sorted()
}

// Returns a source's label without its noun, which is how a Tangle names it.
pub fn without_noun(label: Str) -> Text {
  label.trim_prefix("sterilizer ").trim_prefix("bag ").cut(' ').1 else panic("a label has a noun")
}

// Puts batches in the report's order, which is by their first transfers and then by name.
pub fn Tangle.in_order(self, names: [Text]) -> List<Text> {
  @made
    .filter(batch => names.has(batch.name))
    .sorted_by(batch => (batch.days.min() else 1, batch.name[..]))
    .map(batch => batch.name)
}

// Puts sources in the report's order among equal scores: runs, then batches, and then dated
// sources, in their batches' order and then by date.
pub fn Tangle.sources_in_order(self, sources: [Text]) -> List<Text> {
  runs = Set.of(@made.flat_map(batch => batch.runs)).keys().sorted()
  batches = @in_order(@made.map(batch => batch.name))
  dated = batches.flat_map(name => @days_of(name).map(day => "{name} from {day}"))
  (runs + batches + dated).filter(source => sources.has(source))
}

pub fn Tangle.exposed(self, source: Str) -> Set<Text> {
  name = source.cut_text(" from ").0
  var exposed = Set<Text>()
  for batch in @made {
    if batch.name == name
        or batch.runs.has(name)
        or not batch.carriers(source, exposed).is_empty() {
      exposed.add(batch.name)
    }
  }

  exposed
}

// Returns the parents that would have passed a source's contamination on to this batch.
pub fn Made.carriers(self, source: Str, exposed: Set<Text>) -> List<Text> {
  (name, from) = source.cut_text(" from ")
  passing = @transfers()
    .filter(((parent, date)) => exposed.has(parent) and (parent != name or date >= (from else "")))
  Set.of(passing.map(((parent, _)) => parent)).keys()
}

// Returns the inspected batches that a source exposed.
pub fn Tangle.evidence(self, source: Str) -> Set<Text> {
  inspected = @made.filter(batch => batch.bags.spoiled > 0 or batch.bags.healthy > 0)
  @exposed(source).intersection(Set.of(inspected.map(batch => batch.name)))
}

pub fn Tangle.bags_in(self, names: Set<Text>) -> Tally {
  batches = @made.filter(batch => names.has(batch.name))
  Tally {
    spoiled: batches.sum(batch => batch.bags.spoiled),
    healthy: batches.sum(batch => batch.bags.healthy),
    unknown: batches.sum(batch => batch.bags.unknown),
  }
}
