import ./samples { Shelf, farm_of, shelf }

const clean_shelves: List<Shelf> = [shelf("Clean", "R8", 0, 20), shelf("Clean", "R9", 1, 19)]

// Returns each outbreak's suspects, as one line.
fn suspects(shelves: [Shelf]) -> List<Text> {
  records = farm_of(shelves + clean_shelves)
  outbreaks(records)
    .map(outbreak => outbreak.suspects.map(one => records.name(one.source)).join(" "))
}

test "a culture and a run that share all their inspected bags tie" {
  shelves = [shelf("C", "R", 15, 5), shelf("C", "R", 12, 8)]
  expect suspects(shelves) == ["R C"]
  [outbreak] = outbreaks(farm_of(shelves + clean_shelves)) else panic("there's one outbreak")
  expect outbreak.suspects[0].score == outbreak.suspects[1].score
}

test "uninspected bags don't break a tie, but healthy or spoiled ones do" {
  tied = [shelf("C", "R", 15, 5), shelf("C", "R", 12, 8)]
  expect suspects(tied + [Shelf { culture: "C", run: "R2", unknown: 500 }]) == ["R C"]
  expect suspects(tied + [shelf("C", "R2", 0, 20)]) == ["R"]
  expect suspects(tied + [shelf("C", "R2", 10, 10)]) == ["C"]
}

test "one healthy bag ranks a source lower, but is too little to clear it" {
  expect suspects([shelf("C", "R", 15, 5), shelf("C", "R", 12, 8), shelf("D", "R", 0, 1)])
    == ["C R"]
}

test "an ancestor with healthy bags is ranked below the suspects" {
  records = farm_of([shelf("C", "R1", 15, 5), shelf("C", "R2", 12, 8)] + clean_shelves)
  [outbreak] = outbreaks(records) else panic("there's one outbreak")
  expect outbreak.suspects.map(one => records.name(one.source)) == ["C"]
  expect records.name(outbreak.less_likely[0].source) == "Master"
}

test "separate outbreaks each have their own suspects, and the best supported is first" {
  shelves = [
    shelf("C", "R1", 8, 12),
    shelf("C", "R2", 9, 11),
    shelf("D", "R3", 18, 2),
    shelf("E", "R3", 20, 0),
    shelf("F", "R4", 0, 20),
  ]
  expect suspects(shelves) == ["R3", "C"]
}

test "an ancestor that nearly fits two outbreaks is a suspect in both" {
  expect suspects([
    shelf("C", "R1", 8, 12),
    shelf("C", "R2", 9, 11),
    shelf("D", "R3", 18, 2),
    shelf("E", "R3", 20, 0),
  ]) == ["R3 Master", "C Master"]
}

test "a few spoiled bags give weak leads, and equal ones are all given" {
  shelves = [
    shelf("C", "R1", 3, 7),
    shelf("C", "R2", 0, 10),
    shelf("D", "R3", 3, 7),
    shelf("D", "R2", 0, 10),
  ]
  expect suspects(shelves) == ["R1 B0", "R3 B2"]
  expect outbreaks(farm_of(shelves + clean_shelves)).all(outbreak => outbreak.strength is :weak)
}

test "moderate losses with few other bags to compare still give leads" {
  records = farm_of(List.filled(6, shelf("C", "R", 5, 15)) + [shelf("D", "R2", 0, 20)])
  [lead] = outbreaks(records) else panic("there's one lead")
  expect lead.suspects.map(one => records.name(one.source)) == ["R", "C"]
}

// R1 takes in all of C0's bags. B2 used to be left out, as nothing was left for it to explain.
test "a partial suspect's look-alike is one too, even if another cause overlaps them" {
  records = farm_of([
    shelf("C2", "R0", 0, 5),
    shelf("C2", "R1", 0, 7),
    shelf("C0", "R1", 12, 7),
    shelf("C3", "R3", 0, 5),
    shelf("C2", "R4", 20, 20),
    shelf("C1", "R0", 0, 20),
    shelf("C1", "R1", 5, 20),
    shelf("C2", "R2", 0, 12),
    shelf("C2", "R1", 2, 4),
    shelf("C3", "R2", 2, 7),
  ])
  [outbreak] = outbreaks(records) else panic("there's one outbreak")
  expect outbreak.separate_causes.map(cause => cause.map(source => records.name(source)).join(" "))
    == ["R4 B4", "C0 B2", "R1 B6"]
}

// With few cultures and runs, generated shelves often share them.
type Few = Int where 0 <= it < 3

table Amount | bags: Int {
  zero       | 0
  one        | 1
  several    | 7
  many       | 40
  huge       | 2_000_000_000
}

data AnyShelf { culture: Few, run: Few, spoiled: Amount, healthy: Amount }

test "on any farm, suspects exposed spoiled bags, and their look-alikes are suspects too" (
  drawn: List<AnyShelf>,
) {
  records = farm_of(drawn.map(one => Shelf {
    culture: "C{one.culture}",
    run: "R{one.run}",
    spoiled: one.spoiled.bags,
    healthy: one.healthy.bags,
    unknown: 1,
  }))

  inspected = Map.of(
    records.sources(),
    source => (
      source,
      records.exposed_by(source).filter(at => records.batches[at].tally.inspected() > 0).sorted(),
    ),
  )

  for outbreak in outbreaks(records) {
    for Ranked { source, score } in outbreak.suspects {
      expect records.tally_of(inspected[source]).spoiled > 0
      for other, batches in inspected {
        if batches == inspected[source] {
          expect outbreak.suspects.has(Ranked { source: other, score })
        }
      }
    }
  }
}
