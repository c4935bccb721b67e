import server/scenarios
import ./commands { check_trace }
import ./printed { Printed, read_outbreaks }
import ./samples { Shelf, farm_of, shelf }
import ./tangled { without_noun }

const clean_shelves: List<Shelf> = [shelf("Clean", "R8", 0, 20), shelf("Clean", "R9", 0, 20)]

// Returns the report as one line with single spaces, so that a test needn't know where it wraps.
fn words(shelves: [Shelf]) -> Text { trace(farm_of(shelves)).words().list().join(" ") }

test "with nothing to trace, the report says why" {
  expect words([Shelf { culture: "C", run: "R", unknown: 5 }])
    == "5 bags: 0 spoiled, 0 healthy, 5 unknown. No bags have been inspected, so there's nothing to trace."
  expect words(clean_shelves)
    == "40 bags: 0 spoiled, 40 healthy, 0 unknown. No bags are spoiled, so there's nothing to trace."
}

test "a clear source isn't called a tie" {
  report = words([shelf("C", "R1", 15, 5), shelf("C", "R2", 12, 8)] + clean_shelves)
  expect report.contains("1 culture C suspect") and report.contains("Exposed by culture C:")
  expect not report.contains("can't tell")
}

test "a tie that no inspection can break says so" {
  expect words([shelf("C", "R", 15, 5), shelf("C", "R", 12, 8)] + clean_shelves).contains(
    "The records can't tell sterilizer run R and culture C apart: they exposed exactly the same inspected bags. No uninspected bags would settle it."
  )
}

test "a near tie names the bags that would settle it" {
  barely_seen = Shelf { culture: "D", run: "R", healthy: 1, unknown: 19 }
  expect words([shelf("C", "R", 15, 5), shelf("C", "R", 12, 8), barely_seen] + clean_shelves)
    .contains(
      "their scores are too close. Inspecting these would help: B2 19 unknown bags exposed only by sterilizer run R"
    )
}

// R1 is the first lead's only suspect, and B4 went through it.
test "a lead takes nothing off another lead's list of bags to inspect" {
  shelves = [
    shelf("C", "R1", 1, 2),
    shelf("D", "R1", 1, 2),
    shelf("F", "R1", 1, 2),
    shelf("E", "R2", 2, 3),
    Shelf { culture: "E", run: "R1", unknown: 20 },
  ]
  report = words(shelves + clean_shelves)
  expect report.contains("LEAD 2") and report.count("can't tell") == 1
  expect report.contains("1 sterilizer run R1 suspect")
  expect report.contains(
    "Inspecting these would help: B4 20 unknown bags exposed only by culture E"
  )
}

// The five best of them are Master, R1, B0, R2 and R3.
test "the list of less likely sources doesn't end between two that tie" {
  shelves = [shelf("C", "R1", 15, 5), shelf("C", "R2", 12, 8), shelf("C", "R3", 12, 8)]
  report = words(shelves + clean_shelves)
  expect report.contains("5 sterilizer run R3 less likely")
  expect report.contains("5 bag batch B2 less likely")
}

test "a weak lead isn't called an outbreak" {
  report = words([shelf("C", "R1", 1, 0), shelf("C", "R2", 0, 1)])
  expect report.contains("so these are only leads. LEAD 1 (weak evidence, which could be chance)")
  expect report.contains("1 sterilizer run R1 suspect") and not report.contains("OUTBREAK")
}

test "two failed runs that fit nearly as well as their culture are reported with what they exposed" {
  shelves = [
    shelf("C", "R1", 15, 5),
    shelf("C", "R2", 12, 8),
    shelf("C", "R3", 0, 15),
    Shelf { culture: "D", run: "R2", unknown: 20 },
  ]
  report = words(shelves + clean_shelves)
  expect report.contains("1 culture C suspect")
    and report.contains("sterilizer run R2 partial suspect")
  expect report.contains(
    "2 separate causes, which together fit nearly as well: sterilizer run R1 or bag batch B0 sterilizer run R2 or bag batch B1"
  )
  expect report.contains("Exposed by sterilizer run R2: 2 batches")
}

// Each of two cultures was split over the same two runs, and all four batches are spoiled.
fn crossed_shelves(spoiled: Int, healthy: Int) -> List<Shelf> {
  [
    shelf("C1", "R1", spoiled, healthy),
    shelf("C1", "R2", spoiled, healthy),
    shelf("C2", "R1", spoiled, healthy),
    shelf("C2", "R2", spoiled, healthy),
    Shelf { culture: "C1", run: "R3", unknown: 30 },
  ]
}

test "two cultures that fit as well as two runs are reported, and their bags are to be pulled" {
  report = words(crossed_shelves(15, 5) + clean_shelves + clean_shelves)
  expect report.contains("culture: C1 and C2 bags: B0, B1, B2, B3 and B4 Bags")
  expect report.contains(
    "The records can't tell sterilizer run R1 and sterilizer run R2 from these 2 separate causes, which together fit nearly as well: culture C1 culture C2"
  )
}

test "two cultures and two runs that each fit nearly as well as their ancestor are all reported" {
  report = words(crossed_shelves(15, 5) + clean_shelves[..1])
  expect report.contains("1 culture Master suspect")
  expect report.contains("fit nearly as well: sterilizer run R1 sterilizer run R2")
  expect report.contains("fit nearly as well: culture C1 culture C2")
}

test "two cultures that fit as well as two runs are leads too" {
  others = List.filled_by(6, n => shelf("Clean", "R9", n % 2, 10))
  report = words(crossed_shelves(2, 2) + others)
  expect report.contains("so these are only leads")
  expect report.contains(
    "can't tell sterilizer run R1, culture C1, culture C2 and culture Master apart"
  )
  expect report.contains("Exposed by culture C1: 4 batches, with 38 bags")
}

test "the list to pull has what each of the tied suspects exposed" {
  shelves = [
    shelf("C", "R", 15, 5),
    shelf("C", "R", 12, 8),
    Shelf { culture: "C", run: "R2", unknown: 20 },
    Shelf { culture: "D", run: "R", unknown: 20 },
  ]
  expect words(shelves + clean_shelves)
    .contains("all that any suspect exposed culture: C bags: B0, B1, B2 and B3 Bags")
}

test "an ancestor that's blamed with no bags to compare comes with a warning" {
  report = words([shelf("C", "R1", 15, 5), shelf("D", "R2", 12, 8)])
  expect report.contains("1 culture Master suspect")
    and report.contains("nothing to compare them with")
}

test "heavy losses all over the farm make their ancestor only a lead" {
  report = words([
    shelf("C", "R1", 4, 16),
    shelf("C", "R2", 4, 16),
    shelf("D", "R1", 4, 16),
    shelf("D", "R2", 4, 16),
  ])
  expect report.contains(
    "No source stands out from the farm's ordinary losses, so these are only leads."
  )
  expect report.contains("1 culture Master suspect")
    and report.contains("nothing to compare them with")
}

test "heavy losses beside an outbreak are pointed out" {
  report = words([
    shelf("C", "R1", 20, 0),
    shelf("C", "R2", 4, 16),
    shelf("D", "R1", 20, 0),
    shelf("D", "R2", 4, 16),
    shelf("E", "R3", 3, 17),
    shelf("F", "R4", 3, 17),
  ])
  expect report.contains(
    "The spoiled ones are in B1 (4), B3 (4), B4 (3) and B5 (3). That's more than 1 in 10"
  )
}

test "only the worst of many unexplained batches are named" {
  shelves = List.filled_by(12, n => shelf("C", "R", if n == 11 { 2 } else { 1 }, 39))
  expect words(shelves).contains("No source stands out from the farm's ordinary losses. Bags")
  expect words(shelves).contains("The spoiled ones are in B11 (2), B0 (1), ")
  expect words(shelves).ends_with(" and 2 other batches.")
}

// The last twelve batches came from the bad culture and went through the failed run.
test "all the batches that two outbreaks share are named, in order and wrapped" {
  own = [
    shelf("C", "R1", 15, 5),
    shelf("C", "R2", 15, 5),
    shelf("D", "R", 15, 5),
    shelf("E", "R", 15, 5),
  ]
  both = List.filled_by(12, n => shelf("C", "R", 90 + n, 5))
  expected = """
    Other spoiled bags that a suspect exposed: 1,146 in B10, B11, B12, B13, B14, B15, B16, B17, B18,
    B19, B8 and B9.

    Bags that no suspect exposed:
    """
  expect trace(farm_of(own + clean_shelves + clean_shelves + both)).contains(expected)
}

// The shelves' bags were all made on 2026-03-01.
fn words_since(shelves: [Shelf], date: Str) -> Text {
  since = time.Date.parse(date) else panic("{date} isn't a date")
  trace(farm_of(shelves), since).words().list().join(" ")
}

test "an outbreak is old from the day after its last batch was made" {
  shelves = [shelf("C", "R1", 15, 5), shelf("C", "R2", 12, 8)] + clean_shelves
  expect words_since(shelves, "2026-03-01") == words(shelves)
  expect words_since(shelves, "2026-03-02")
    == "80 bags: 27 spoiled, 53 healthy, 0 unknown. The spoiled bags point to 1 outbreak. Old outbreak: 27 spoiled bags in B0 and B1, pointing to culture C. Bags that no suspect exposed: 0 spoiled, 40 healthy, 0 unknown."
}

test "an old tie names each suspect, and says that they can't be told apart" {
  shelves = [shelf("C", "R", 15, 5), shelf("C", "R", 12, 8)] + clean_shelves
  expect words_since(shelves, "2026-03-02").contains(
    "Old outbreak: 27 spoiled bags in B0 and B1, pointing to sterilizer run R or culture C. The records can't tell them apart. Bags"
  )
}

test "an old outbreak names the separate causes that fit nearly as well" {
  shelves = [shelf("C", "R1", 15, 5), shelf("C", "R2", 12, 8), shelf("C", "R3", 0, 15)]
  expect words_since(shelves + clean_shelves, "2026-03-02").contains(
    "pointing to culture C. The records can't tell one source from these 2 separate causes, which together fit nearly as well: sterilizer run R1 or bag batch B0; sterilizer run R2 or bag batch B1. Bags"
  )
}

test "with no outbreak or lead, a date changes nothing" {
  expect words_since(clean_shelves, "2026-03-02") == words(clean_shelves)
}

test "with no bags to compare, the report ends the same way with or without a list to pull" {
  shelves = [shelf("C", "R1", 15, 5), shelf("D", "R2", 12, 8)]
  expect each(words(shelves), words_since(shelves, "2026-03-02")).ends_with(
    "The suspects exposed every inspected bag, so there's nothing to compare them with. A cause that isn't in the records, such as the room's air, would look the same."
  )
}

const two_leads = embed "../test/report/two_leads/"

test "leads are numbered, and each has its own tie and exposure lists" with scenarios {
  check_trace(two_leads)
}

// This farm's inspections have semicolons, a column of notes, and names in lower case.
const heavy_losses = embed "../test/report/heavy_losses/"

test "a report can end with a warning of heavy losses that no suspect exposed" with scenarios {
  check_trace(heavy_losses)
}

fn check_ranking(outbreak: Printed, scores: Map<Text, Int>) {
  shown = outbreak.ranking.map(row => row.name)
  for row in outbreak.ranking {
    expect row.rank == "{1 + scores.count((_, score) => score > scores[row.name])}"
  }

  // A partial suspect is shown wherever it ranks. The rest are shown from the top.
  less_likely = outbreak.ranking.filter(row => row.verdict == "less likely")
  for name, score in scores {
    if shown.has(name) { continue }
    expect less_likely.size >= 5
    expect less_likely.all(row => scores[row.name] > score)
  }
}

test "a ranking has true ranks, and the five best other sources with all that tie with them" {
  is_dated = each(false, true)
  for seed in 0..300 {
    records = tangled.patternless_crossed_or_dated(seed, is_dated).load()
    read_back = read_outbreaks(trace(records))
    for at, outbreak in ranking.outbreaks(records) {
      ranked = outbreak.suspects + outbreak.less_likely
      check_ranking(
        read_back[at],
        Map.of(ranked, one => (without_noun(records.label(one.source)), one.score)),
      )
    }
  }
}
