// Checks that the names of batches and runs don't decide which are suspected.
import random
import server/scenarios
import ./bags { Tally }
import ./commands { check_trace }
import ./ranking
import ./tangled { Made, Tangle }

// With R3 blamed, either of R1 and R2 is needless, but not both.
const shared_batches = embed "../test/names/shared_batches/"

test "a run is scored in place of its rival, whichever of two has the earlier name" with scenarios {
  check_trace(shared_batches)
}

fn spoiled_batch(name: Str, culture: Str, runs: List<Text>) -> Made {
  Made { name, kind: "bags", parents: [culture], runs, bags: Tally { spoiled: 12, healthy: 8 } }
}

// Putting C1 in place of its rivals leads to two causes. It takes C2 to lead to three, though C0 is
// one of those.
test "sets of separate causes are in the farm's order of the first source that leads to each" {
  cultures = ["C0", "C1", "C2"].map(name => Made { name, kind: "culture" })
  batches = [
    spoiled_batch("B0", "C2", ["R5"]),
    spoiled_batch("B1", "C1", ["R1", "R6"]),
    spoiled_batch("B2", "C1", ["R2", "R4"]),
    spoiled_batch("B3", "C0", ["R5"]),
    spoiled_batch("B4", "C2", ["R5"]),
    spoiled_batch("B5", "C2", ["R2"]),
    Made { name: "Clean", kind: "bags", bags: Tally { healthy: 100 } },
  ]

  outbreaks = ranking.outbreaks(Tangle { made: cultures + batches }.load())
  expect outbreaks[1].alternatives.map(alternative => alternative.causes.size) == [2, 3]
}

// Puts a random number and an underscore before each name, which shuffles their order.
fn renamed(take tangle: Tangle, edit rng: random.Rng) -> Tangle {
  names = tangle.made.flat_map(batch => batch.runs + [batch.name])
  new_names: Map<Text, Text> = Map.of(names, name => (name, "{rng.below(1000)}_{name}"))
  for edit batch in tangle.made {
    batch.name = new_names[batch.name]
    batch.parents = batch.parents.map(name => new_names[name])
    batch.runs = batch.runs.map(name => new_names[name])
  }

  tangle
}

// Returns each outbreak's suspects and partial suspects, by the names that they first had.
fn suspected(tangle: Tangle) -> List<List<Text>> {
  records = tangle.load()
  ranking.outbreaks(records)
    .map(outbreak => {
      outbreak.suspected().keys().map(source => first_name(records.label(source))).sorted()
    })
    .sorted()
}

fn first_name(label: Str) -> Text { label.cut('_').1 else panic("the source was renamed") }

// With so few counts, sources often tie, or are barely worth blaming.
const close_counts: List<(Size, Size)> = [(20, 10), (1, 0), (2, 1), (2, 0), (0, 2), (0, 60)]

test "however a farm's batches and runs are named, the same ones are suspected" {
  for seed in 0..600 {
    var rng = random.new(seed)
    var tangle = if seed % 3 == 0 { Tangle.dated(seed) } else { Tangle(seed) }
    for edit batch in tangle.made {
      if batch.kind != "bags" or seed % 4 == 0 { continue }
      (spoiled, healthy) = close_counts[rng.below(close_counts.size)]
      batch.bags = Tally { spoiled, healthy }
    }

    first = suspected(renamed(tangle, edit rng))
    for _ in 0..2 { expect suspected(renamed(tangle, edit rng)) == first }
  }
}
