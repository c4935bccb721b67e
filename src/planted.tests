// Makes up whole farms, plants contamination in them, and checks what the program makes of their
// files. What's exposed is worked out by a Tangle, with none of the program's code.
import random
import time
import ./farm { Farm }
import ./ranking
import ./records
import ./report
import ./rows { Texts }
import ./samples { texts }
import ./tangled { Made, Tangle }

// Twelve cultures descend from one, and seed 20 lots of grain, which seed 50 batches of bags.
fn make_lineage(edit rng: random.Rng) -> Tangle {
  var made: List<Made> = [Made { name: "C0", kind: "culture" }]
  for n in 1..12 {
    made.push(Made { name: "C{n}", kind: "culture", parents: ["C{rng.below(n)}"] })
  }

  for n in 0..20 {
    parent = if n > 0 and rng.chance(0.2) { "G{rng.below(n)}" } else { "C{rng.below(12)}" }
    made.push(Made { name: "G{n}", kind: "grain", parents: [parent], runs: ["R{n / 4}"] })
  }

  for n in 0..50 {
    parents = List.filled_by(if rng.chance(0.1) { 2 } else { 1 }, _ => "G{rng.below(20)}")
    made.push(Made { name: "B{n}", kind: "bags", parents, runs: ["R{4 + n / 4}"] })
  }

  Tangle { made }
}

// The lineage has no counts of bags, which are only in the rows.
data World {
  lineage: Tangle,
  culprits: List<Text>,
  transfers: List<Text> = [],
  runs: List<Text> = [],
  inspections: List<Text> = [],
}

// Each batch has 20 bags, which ordinarily spoil 3% of the time, or 30% to 90% if it's
// contaminated. A fifth of the batches are never inspected.
fn make_world(seed: Int, culprit_count: Size) -> World {
  var rng = random.new(seed)
  lineage = make_lineage(edit rng)
  inspected =
    lineage.made.filter(batch => batch.kind == "bags" and rng.chance(0.8)).map(batch => batch.name)
  var culprits = List<Text>(), contaminated = Set<Text>()
  while culprits.size < culprit_count {
    culprit = "{["C", "G", "R"][rng.below(3)]}{rng.below(17)}"
    exposed = lineage.exposed(culprit)
    is_seen = inspected.any(name => exposed.has(name))
    if not is_seen or culprits.has(culprit) { continue }
    culprits.push(culprit)
    contaminated.add_all(exposed)
  }

  var world = World { lineage, culprits }
  for Made { name, kind, parents, runs, .. } in lineage.made {
    if parents.is_empty() { world.transfers.push("2026-03-01,,{name},{kind},") }
    for parent in parents { world.transfers.push("2026-03-01,{parent},{name},{kind},20") }
    for run in runs { world.runs.push("2026-03-01,{run},{name}") }
    if not inspected.has(name) { continue }
    chance = if contaminated.has(name) { 0.3 + 0.6 * rng.float() } else { 0.03 }
    spoiled = List.filled_by(20, _ => rng.chance(chance)).count(is_spoiled => is_spoiled)
    world.inspections.push("2026-04-01,{name},{20 - spoiled},{spoiled}")
  }

  world
}

fn World.files(self) -> Texts {
  texts([@transfers.join("\n")], [@runs.join("\n")], [@inspections.join("\n")])
}

fn World.load(self) -> Farm { records.link(rows.parse(@files())) }

test "every source's exposure list matches the rows" {
  for seed in 0..30 {
    world = make_world(seed, 0)
    loaded = world.load()
    for source in loaded.sources() {
      listed = loaded.exposed_by(source).map(at => loaded.batches[at].name)
      expect listed.sorted() == world.lineage.exposed(loaded.name(source)).keys().sorted()
    }
  }
}

// Counts farms, apart from `ranked_first`, which counts culprits.
data Outcome {
  ranked_first: Int = 0,
  // Some contaminated batch wasn't exposed by any suspect.
  incomplete: Int = 0,
  ancestor_wrongly_first: Int = 0,
  too_many_outbreaks: Int = 0,
}

fn outcome_of_200_farms(culprit_count: Size) -> Outcome {
  var outcome = Outcome {}
  for seed in 0..200 {
    world = make_world(seed, culprit_count)
    loaded = world.load()
    outbreaks = ranking.outbreaks(loaded).filter(outbreak => outbreak.strength is not :weak)
    var leaders = Set<Text>(), to_pull = Set<Text>()
    for outbreak in outbreaks {
      for one in outbreak.suspects {
        if one.score == outbreak.suspects[0].score { leaders.add(loaded.name(one.source)) }
      }

      for source in outbreak.suspected() {
        to_pull.add_all(world.lineage.exposed(loaded.name(source)))
      }
    }

    outcome.ranked_first += world.culprits.count(culprit => leaders.has(culprit))
    if not world.culprits.all(culprit => to_pull.has_all(world.lineage.exposed(culprit))) {
      outcome.incomplete += 1
    }

    if leaders.has("C0") and not world.culprits.has("C0") { outcome.ancestor_wrongly_first += 1 }
    if outbreaks.size > culprit_count { outcome.too_many_outbreaks += 1 }
  }

  outcome
}

// The farms are random, so a few mislead. The seeds are fixed, and these are today's exact counts.
test "ordinary losses seldom raise an alarm" {
  expect outcome_of_200_farms(0) == Outcome { too_many_outbreaks: 2 }
}

// The two that are missed each had one inspected batch, with 4 or 6 spoiled bags.
test "one planted source is nearly always ranked first" {
  expect outcome_of_200_farms(1)
    == Outcome { ranked_first: 198, incomplete: 2, ancestor_wrongly_first: 1 }
}

// One culprit's inspected bags are often all among the other's, so it leaves no trace of its own.
test "two planted sources are usually both ranked first" {
  expect outcome_of_200_farms(2)
    == Outcome { ranked_first: 358, incomplete: 8, ancestor_wrongly_first: 1 }
}

test "the order of the rows doesn't change the report" {
  for seed in 0..30 {
    var world = make_world(seed, seed % 3), rng = random.new(seed)
    before = report.trace(world.load())
    rng.shuffle(edit world.transfers)
    rng.shuffle(edit world.runs)
    rng.shuffle(edit world.inspections)
    expect report.trace(world.load()) == before
  }
}

fn scores(loaded: Farm) -> List<List<(Text, Int)>> {
  ranking.outbreaks(loaded)
    .map(outbreak => outbreak.suspects.map(one => (loaded.name(one.source), one.score)))
}

test "more uninspected bags don't change any suspect or score" {
  for seed in 0..30 {
    var world = make_world(seed, seed % 3)
    before = scores(world.load())
    for n in 0..20 {
      world.transfers.push("2026-03-01,G{n},Unseen{n},bags,500")
      world.runs.push("2026-03-01,R{n},Unseen{n}")
    }

    expect scores(world.load()) == before
  }
}

fn week(n: Int) -> time.Date {
  time.Date.of(2026, 1, 5)?.plus_days(7 * n) else panic("the week is in 2026")
}

// Three dishes each seed a lot of grain for 12 weeks, and each lot seeds two batches of bags. C0
// goes bad in `bad_week`. The last two weeks' bags are too new to inspect, and a fifth of the
// others are never inspected.
fn make_weekly_world(seed: Int, bad_week: Int) -> World {
  var rng = random.new(seed), world = World { lineage: Tangle { made: [] }, culprits: ["C0"] }
  for dish in 0..3 {
    world.transfers.push("{week(0)},,C{dish},culture,")
    for n in 0..12 {
      grain = "G{dish}-{n}"
      world.transfers.push("{week(n)},C{dish},{grain},grain,")
      world.runs.push("{week(n)},Grain{n},{grain}")
      for half in ["a", "b"] {
        bags = "B{dish}-{n}{half}"
        world.transfers.push("{week(n + 2)},{grain},{bags},bags,20")
        world.runs.push("{week(n + 2)},Bags{n}{half},{bags}")
        if n >= 10 or rng.chance(0.2) { continue }
        chance = if dish == 0 and n >= bad_week { 0.3 + 0.6 * rng.float() } else { 0.03 }
        spoiled = List.filled_by(20, _ => rng.chance(chance)).count(is_spoiled => is_spoiled)
        world.inspections.push("{week(14)},{bags},{20 - spoiled},{spoiled}")
      }
    }
  }

  world
}

// With seed 30, the few early batches that were inspected each lost 2 of 20 bags, so the whole dish
// ties with its dates.
test "a dish that goes bad late is to be pulled with all its later work, but seldom its first" {
  var pulled_whole = List<Int>()
  for seed in 0..50 {
    bad_week = 3 + seed % 6
    loaded = make_weekly_world(seed, bad_week).load()
    to_pull = ranking.outbreaks(loaded)
      .flat_map(outbreak => outbreak.suspected().keys())
      .flat_map(source => loaded.exposed_by(source))
      .map(at => loaded.batches[at].name)
    expect to_pull.has("C0")
    if to_pull.has("G0-0") { pulled_whole.push(seed) }
    for n in bad_week..12 {
      expect ["G0-{n}", "B0-{n}a", "B0-{n}b"].all(name => to_pull.has(name))
    }
  }

  expect pulled_whole == [30]
}
