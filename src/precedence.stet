// The search's order, which is the order that it tries sources in. Nothing is printed in it.
//
// The search is greedy, so its order can decide what it finds, and mustn't depend on names. The
// farm's order is by kind, then by date and then by name. Ahead of the name, this puts a
// fingerprint: a hash of a source's inspected bags, of the other sources that exposed them, of
// those sources' bags, and so on.
import ./explanation { Reach }
import ./farm { Farm, Source, SourceKind }
import ./look_alikes { LookAlikes }

// A fingerprint takes in the records up to this many sources away.
const depth = 6

// Returns the positions of the groups of look-alikes, in order. `reach` numbers them the same way.
pub fn search_order(records: Farm, look_alikes: [LookAlikes], reach: Reach) -> List<Size> {
  // A batch's dates share one fingerprint, so that they stay together as a chain.
  var shared = Map<(SourceKind, Size), u64>()
  for group, print in fingerprints(records, look_alikes, reach) {
    for source in look_alikes[group].sources {
      edit sum = shared.get_or_insert((source.kind(), source.position()), 0)
      sum = sum +% print
    }
  }

  keys = look_alikes.map(group => {
    places = group.sources.map(source => {
      print = shared[(source.kind(), source.position())]
      (Int(source.kind()), day_of(records, source), print, source.farm_order())
    })

    places.min() else panic("no group is empty")
  })

  reach.sources().sorted_by(group => keys[group])
}

fn fingerprints(records: Farm, look_alikes: [LookAlikes], reach: Reach) -> List<u64> {
  var of_batches =
    records.batches.map(batch => mix(u64(batch.tally.spoiled), u64(batch.tally.healthy)))
  var of_sources = look_alikes.map(group => {
    combined(
      group.sources,
      source => mix(u64(Int(source.kind())), u64.wrap(day_of(records, source))),
    )
  })

  for _ in 0..depth {
    for at, sources in reach.sources_of {
      of_batches[at] = mix(of_batches[at], combined(sources, source => of_sources[source]))
    }

    for at, batches in reach.batches_of {
      of_sources[at] = mix(of_sources[at], combined(batches, batch => of_batches[batch]))
    }
  }

  of_sources
}

fn day_of(records: Farm, source: Source) -> Int {
  match source {
    :run(at) => records.runs[at].date.day_number()
    :batch(at) | :dated(at, _) => records.batches[at].date.day_number()
  }
}

// Combines hashes in a way that ignores their order.
fn combined<T>(items: [T], hash: fn(T) -> u64) -> u64 {
  var sum: u64 = 0
  for item in items { sum = sum +% hash(item) }
  sum
}

// Hashes two numbers, by the steps of SplitMix64.
fn mix(a: u64, b: u64) -> u64 {
  var x = (a +% 1) *% 0x9e37_79b9_7f4a_7c15 +% b
  x = (x ^ (x >> 30)) *% 0xbf58_476d_1ce4_e5b9
  x = (x ^ (x >> 27)) *% 0x94d0_49bb_1331_11eb
  x ^ (x >> 31)
}
