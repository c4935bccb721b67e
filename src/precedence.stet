// Puts sources in an order that doesn't depend on their names, for the search to try them in.
//
// The search is greedy, so its order can decide what it finds. The farm's own order is by date and
// then by name. In place of the name, this uses a fingerprint: a hash of a source's inspected bags,
// of the other sources that exposed them, of those sources' bags, and so on.
import ./explanation { Reach }
import ./farm { Farm, Source }

// A fingerprint takes in the records up to this many sources away.
const depth = 6

// Returns the positions of the groups of look-alikes, in order. `reach` numbers them the same way.
pub fn order(records: Farm, look_alikes: [List<Source>], reach: Reach) -> List<Size> {
  // A batch's dates share one fingerprint, so that they stay together as a chain.
  var shared = Map<(Int, Size), u64>()
  for group, print in fingerprints(records, look_alikes, reach) {
    for source in look_alikes[group] {
      (kind, at, _) = source.order()
      edit sum = shared.get_or_insert((kind, at), 0)
      sum = sum +% print
    }
  }

  keys = look_alikes.map(
    group => group
        .map(source => {
          (kind, at, from) = source.order()
          (kind, day_of(records, source), shared[(kind, at)], at, from)
        })
        .min()
      else panic("no group is empty")
  )
  reach.sources().sorted_by(group => keys[group])
}

fn fingerprints(records: Farm, look_alikes: [List<Source>], reach: Reach) -> List<u64> {
  var of_batches =
    records.batches.map(batch => mix(u64(batch.tally.spoiled), u64(batch.tally.healthy)))
  var of_sources = look_alikes.map(group => {
    combined(group, source => mix(u64(source.order().0), u64.wrap(day_of(records, source))))
  })

  for _ in 0..depth {
    for at, sources in reach.sources_of {
      of_batches[at] = mix(of_batches[at], combined(sources, source => of_sources[source]))
    }

    for at, batches in reach.batches_of {
      of_sources[at] = mix(of_sources[at], combined(batches, batch => of_batches[batch]))
    }
  }

  of_sources
}

fn day_of(records: Farm, source: Source) -> Int {
  match source {
    :run(at) => records.runs[at].date.day_number()
    :batch(at) | :dated(at, _) => records.batches[at].date.day_number()
  }
}

// Combines hashes in a way that ignores their order.
fn combined<T>(items: [T], hash: fn(T) -> u64) -> u64 {
  var sum: u64 = 0
  for item in items { sum = sum +% hash(item) }
  sum
}

// Hashes two numbers, by the steps of SplitMix64.
fn mix(a: u64, b: u64) -> u64 {
  var x = (a +% 1) *% 0x9e37_79b9_7f4a_7c15 +% b
  x = (x ^ (x >> 30)) *% 0xbf58_476d_1ce4_e5b9
  x = (x ^ (x >> 27)) *% 0x94d0_49bb_1331_11eb
  x ^ (x >> 31)
}
