// Traces farms where several runs, and as many cultures, exposed exactly the same inspected bags.
import random
import server/scenarios
import ./bags { Tally }
import ./commands { check_trace }
import ./ranking
import ./report
import ./samples { farm_of, shelf }
import ./tangled { Made, Tangle }

const four_of_each = embed "../test/ties/four_of_each/"

test "four cultures that fit as well as four runs are separate causes" with scenarios {
  check_trace(four_of_each)
}

test "so are three, when each has 252 inspected batches" {
  tied = List.filled_by(756, n => shelf("C{n % 3}", "R{(n + n / 3 % 2) % 3}", 12, 8))
  text = report.trace(farm_of(tied + List.filled(400, shelf("Clean", "R9", 0, 20))))
  expect text.count(":\n  culture C0\n  culture C1\n  culture C2\n") == 3
}

const two_sets_of_causes = embed "../test/ties/two_sets_of_causes/"

test "runs and cultures that each fit as well as their ancestor get a notice each, runs first"
    with scenarios {
  check_trace(two_sets_of_causes)
}

// What a tied farm has besides its spoiled batches.
type Extra = nothing | dates | healthy_batches | ancestor_and_failed_run

fn add_bags(edit made: List<Made>, culture: Str, run: Str, bags: Tally, day: Int = 1) {
  made.push(Made {
    name: "B{made.size}",
    kind: "bags",
    parents: [culture],
    days: [day],
    runs: [run],
    bags,
  })
}

// Each culture has spoiled batches in the run of its own number, so no fewer sources explain them.
// More are spread unevenly, so the search may blame some of each kind. Every one of the cultures
// and runs also has a batch that nobody has inspected.
fn tied_farm(seed: Int, size: Int, extra: Extra) -> Tangle {
  var rng = random.new(seed), made: List<Made> = [Made { name: "Master", kind: "culture" }]
  parents: List<Text> = if extra is :ancestor_and_failed_run { ["Master"] } else { [] }
  made.push(Made { name: "Clean", kind: "culture", parents })
  for n in 0..size {
    made.push(Made { name: "C{n}", kind: "culture", parents })
    for run in [n, n] + List.filled_by(rng.between(1, 4), _ => rng.below(size)) {
      spoiled = rng.between(12, 20)
      day = if extra is :dates { rng.between(1, 9) } else { 1 }
      add_bags(edit made, "C{n}", "R{run}", Tally { spoiled, healthy: 20 - spoiled }, day)
    }

    add_bags(edit made, "C{n}", "Sound", Tally { unknown: 20 }, day: 10)
    add_bags(edit made, "Clean", "R{n}", Tally { unknown: 20 })
    for _ in 0..4 { add_bags(edit made, "Clean", "Sound", Tally { healthy: 20 }) }
    if extra is :healthy_batches { add_bags(edit made, "C{n}", "R{n}", Tally { healthy: 20 }) }

    if extra is :ancestor_and_failed_run {
      for other in 0..3 {
        made.push(Made { name: "D{n}-{other}", kind: "culture", parents })
        add_bags(edit made, "D{n}-{other}", "Failed", Tally { spoiled: 15, healthy: 5 })
      }
    }
  }

  Tangle { made }
}

test "whatever a tie's size, the uninspected bags of both sides are to be pulled" {
  extra = each(Extra.all)
  for seed in 0..120 {
    records = tied_farm(seed, 2 + seed % 30, extra).load()
    suspected = Set.of(ranking.outbreaks(records).flat_map(outbreak => outbreak.suspected().keys()))
    to_pull = Set.of(suspected.keys().flat_map(source => records.exposed_by(source)))
    expect records.tally_of(to_pull.keys()).unknown == records.tally().unknown
  }
}
