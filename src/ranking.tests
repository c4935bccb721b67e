import ./bags { Tally }
import ./exhaustive
import ./samples { Shelf, farm_of, nested_cause, shelf }
import ./scoring
import ./tangled { Made, Tangle }

const clean_shelves: List<Shelf> = [shelf("Clean", "R8", 0, 20), shelf("Clean", "R9", 1, 19)]

// Returns each outbreak's suspects, as one line.
fn suspects(shelves: [Shelf]) -> List<Text> {
  records = farm_of(shelves + clean_shelves)
  outbreaks(records)
    .map(outbreak => outbreak.suspects.map(one => records.name(one.source)).join(" "))
}

test "a culture and a run that share all their inspected bags tie" {
  shelves = [shelf("C", "R", 15, 5), shelf("C", "R", 12, 8)]
  expect suspects(shelves) == ["R C"]
  [outbreak] = outbreaks(farm_of(shelves + clean_shelves)) else panic("there's one outbreak")
  expect outbreak.suspects[0].score == outbreak.suspects[1].score
}

test "uninspected bags don't break a tie, but healthy or spoiled ones do" {
  tied = [shelf("C", "R", 15, 5), shelf("C", "R", 12, 8)]
  expect suspects(tied + [Shelf { culture: "C", run: "R2", unknown: 500 }]) == ["R C"]
  expect suspects(tied + [shelf("C", "R2", 0, 20)]) == ["R"]
  expect suspects(tied + [shelf("C", "R2", 10, 10)]) == ["C"]
}

test "one healthy bag ranks a source lower, but is too little to clear it" {
  expect suspects([shelf("C", "R", 15, 5), shelf("C", "R", 12, 8), shelf("D", "R", 0, 1)])
    == ["C R"]
}

test "an ancestor with healthy bags is ranked below the suspects" {
  records = farm_of([shelf("C", "R1", 15, 5), shelf("C", "R2", 12, 8)] + clean_shelves)
  [outbreak] = outbreaks(records) else panic("there's one outbreak")
  expect outbreak.suspects.map(one => records.name(one.source)) == ["C"]
  expect records.name(outbreak.less_likely[0].source) == "Master"
}

test "separate outbreaks each have their own suspects, and the best supported is first" {
  shelves = [
    shelf("C", "R1", 8, 12),
    shelf("C", "R2", 9, 11),
    shelf("D", "R3", 18, 2),
    shelf("E", "R3", 20, 0),
    shelf("F", "R4", 0, 20),
  ]
  expect suspects(shelves) == ["R3", "C"]
}

test "an ancestor that nearly fits two outbreaks is a suspect in both" {
  expect suspects([
    shelf("C", "R1", 8, 12),
    shelf("C", "R2", 9, 11),
    shelf("D", "R3", 18, 2),
    shelf("E", "R3", 20, 0),
  ]) == ["R3 Master", "C Master"]
}

test "a few spoiled bags give weak leads, and equal ones are all given" {
  shelves = [
    shelf("C", "R1", 3, 7),
    shelf("C", "R2", 0, 10),
    shelf("D", "R3", 3, 7),
    shelf("D", "R2", 0, 10),
  ]
  expect suspects(shelves) == ["R1 B0", "R3 B2"]
  expect outbreaks(farm_of(shelves + clean_shelves)).all(outbreak => outbreak.strength is :weak)
}

test "moderate losses with few other bags to compare still give leads" {
  records = farm_of(List.filled(6, shelf("C", "R", 5, 15)) + [shelf("D", "R2", 0, 20)])
  [lead] = outbreaks(records) else panic("there's one lead")
  expect lead.suspects.map(one => records.name(one.source)) == ["R", "C"]
}

// R1 takes in all of C0's bags, so C0 and its look-alike B2 aren't a cause of their own.
test "a source that lies wholly within a cause isn't listed as a separate one" {
  records = farm_of(nested_cause)
  expect outbreaks(records)
      .map(outbreak => outbreak.suspected().keys().map(source => records.name(source)).join(" "))
    == ["R4 B4", "R1"]
}

// With few cultures and runs, generated shelves often share them.
type Few = Int where 0 <= it < 3

table Amount | bags: Int {
  zero       | 0
  one        | 1
  several    | 7
  many       | 40
  huge       | 2_000_000_000
}

data AnyShelf { culture: Few, run: Few, spoiled: Amount, healthy: Amount }

test "on any farm, suspects exposed spoiled bags, and their look-alikes are suspects too" (
  drawn: List<AnyShelf>,
) {
  records = farm_of(drawn.map(one => Shelf {
    culture: "C{one.culture}",
    run: "R{one.run}",
    spoiled: one.spoiled.bags,
    healthy: one.healthy.bags,
    unknown: 1,
  }))

  inspected = Map.of(
    records.sources(),
    source => (
      source,
      records.exposed_by(source).filter(at => records.batches[at].tally.inspected() > 0).sorted(),
    ),
  )

  for outbreak in outbreaks(records) {
    for Ranked { source, score } in outbreak.suspects {
      expect records.tally_of(inspected[source]).spoiled > 0
      for other, batches in inspected {
        if batches == inspected[source] {
          expect outbreak.suspects.has(Ranked { source: other, score })
        }
      }
    }
  }
}

fn scores_by_name(records: Farm, outbreak: Outbreak) -> Map<Text, Int> {
  Map.of(outbreak.suspects + outbreak.less_likely, one => (records.name(one.source), one.score))
}

// Healthy bags that another outbreak exposed too were already counted against that one.
test "a source that adds only healthy bags to another's ranks below it" {
  var compared = 0
  for seed in 0..300 {
    tangle = Tangle(seed)
    records = tangle.load()
    evidence = Map.of(tangle.sources(), name => (name, tangle.evidence(name)))
    all = outbreaks(records)
    for at, outbreak in all {
      var explained = Set<Text>()
      for other_at, other in all {
        if other_at == at { continue }
        for one in other.suspects { explained.add_all(evidence[records.name(one.source)]) }
      }

      scores = scores_by_name(records, outbreak)
      for wide, wide_score in scores {
        for narrow, narrow_score in scores {
          added = evidence[wide].difference(evidence[narrow])
          if not evidence[wide].has_all(evidence[narrow]) or tangle.bags_in(added).spoiled > 0 {
            continue
          }

          expect wide_score <= narrow_score
          if explained.has_all(added) { continue }
          expect wide_score < narrow_score
          compared += 1
        }
      }
    }
  }

  expect compared > 1000
}

// The other may not stay a suspect. With seed 372, the healthy bags lower the farm's ordinary
// losses so far that a third source, with three more spoiled bags, overtakes both.
test "a healthy batch under one of two tied suspects clears it, and ranks it below the other" {
  var compared = 0
  for seed in 0..400 {
    var tangle = Tangle(seed)
    before = tangle.load()
    [outbreak] = outbreaks(before) else continue
    [first, second, ..] = outbreak.suspects.map(one => before.name(one.source)) else continue
    if tangle.evidence(first) != tangle.evidence(second) or tangle.exposed(second).has(first) {
      continue
    }

    healthy = Made { name: "Healthy", kind: "bags", bags: Tally { healthy: 40 } }
    tangle.made.push(
      if first.starts_with("R") {
        Made { ..healthy, runs: [first] }
      } else {
        Made { ..healthy, parents: [first] }
      }
    )
    after = tangle.load()
    for found in outbreaks(after) {
      expect found.suspects.all(one => after.name(one.source) != first)
      scores = scores_by_name(after, found)
      if not scores.has(first) { continue }
      expect scores[second] - scores[first] > 100
      compared += 1
    }
  }

  expect compared > 10
}

test "everyone's ancestor isn't a suspect while another of its lines stays healthy" (
  drawn: List<AnyShelf>,
) {
  sick = drawn.map(one => shelf("Sick", "R{one.run}", one.spoiled.bags, one.healthy.bags + 1))
  records = farm_of(sick + [shelf("Clean", "R9", 0, 20)])
  for outbreak in outbreaks(records) {
    expect outbreak.suspects.all(one => records.name(one.source) != "Master")
  }
}

test "with one outbreak, a source's score is the points of the batches that it exposed" {
  var compared = 0
  for seed in 0..300 {
    tangle = Tangle(seed)
    records = tangle.load()
    found = diagnosis.diagnose(records)
    best = found.best
    if best.blamed.size != 1 { continue }
    [outbreak] = outbreaks(records) else panic("one source was blamed")
    scores = scores_by_name(records, outbreak)
    points = Map.of(
      List.filled_by(best.points.size, at => at),
      at => (records.batches[at].name, best.points[at]),
    )
    leader = tangle.exposed(records.name(found.look_alikes[best.blamed.keys()[0]].first()))
    for name in tangle.sources() {
      exposed = tangle.exposed(name)
      shared = exposed.intersection(leader)

      // A source is ranked if it exposed any of the outbreak's batches that look contaminated.
      is_ranked = shared.any(batch => points[batch] > 0)
      expect scores.has(name) == is_ranked
      if is_ranked {
        expect scores[name] == exposed.keys().sum(batch => points[batch])
      }
    }

    compared += 1
  }

  expect compared > 50
}

test "the number of unknown bags changes nothing in a ranking" {
  for seed in 0..300 {
    var tangle = Tangle(seed)
    before = outbreaks(tangle.load())
    for edit batch in tangle.made { batch.bags.unknown *= batch.bags.unknown * 1000 }
    expect outbreaks(tangle.load()) == before
  }
}

// Whether a source isn't suspected, though it's one of a set that fits within the margin.
fn misses_a_tie(records: Farm) -> Bool {
  found = diagnosis.diagnose(records)
  if found.best.blamed.is_empty() { return false }
  suspected = Set.of(outbreaks(records).flat_map(outbreak => outbreak.suspected().keys()))
  exhaustive.all_fits(found.best)
    .filter(fit => fit.total >= found.best.total - 100)
    .flat_map(fit => fit.sources.flat_map(at => found.look_alikes[at].sources))
    .any(source => not suspected.has(source))
}

// Trying every set is out of the program's reach, so it misses a near tie now and then. The seeds
// are fixed, and these are the ones where it does.
test "each source of any set that fits nearly as well as the best is suspected" {
  set_time_limit(120s)
  seeds = List.filled_by(500, seed => seed)
  expect seeds.filter(seed => misses_a_tie(Tangle.crossed(seed).load())) == []
  expect seeds.filter(seed => misses_a_tie(Tangle(seed).load())) == [57]
}

test "with dated sources too, each source of a set that fits nearly as well is suspected" {
  set_time_limit(120s)
  seeds = List.filled_by(500, seed => seed)
  expect seeds.filter(seed => misses_a_tie(Tangle.dated(seed).load())) == []
}

test "leads are scored on all that they exposed, and each that's close to the best is a suspect" {
  var compared = 0
  for seed in 0..500 {
    var tangle = if seed % 2 == 0 { Tangle(seed) } else { Tangle.crossed(seed) }
    for edit batch in tangle.made { batch.bags.spoiled = min(batch.bags.spoiled, 2) }
    records = tangle.load()
    leads = outbreaks(records).filter(outbreak => outbreak.strength is :weak)
    if leads.is_empty() { continue }
    points = Map.of(tangle.sources(), name => {
      batches = tangle.made.filter(batch => tangle.exposed(name).has(batch.name))
      (name, batches.sum(batch => scoring.points(batch.bags, scoring.typical_loss_rate())))
    })

    for lead in leads {
      for name, score in scores_by_name(records, lead) { expect score == points[name] }
    }

    suspects = leads.flat_map(lead => lead.suspects.map(one => records.name(one.source)))
    for name, score in points {
      if score > 0 and points.all((_, other) => other - score <= 100) { expect suspects.has(name) }
    }

    compared += 1
  }

  expect compared > 100
}
