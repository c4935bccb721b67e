// Finds the runs that an outbreak's suspects outscore, but that the records can't rule out.
//
// Each blamed source has a cost, so one ancestor can outscore many failed runs, however many of its
// other bags are healthy. This rule counts bags instead, and changes no score.
import ./diagnosis { Diagnosis }
import ./farm { Farm, Source }

// A run needs this many of the heading's spoiled bags.
const min_spoiled = 5

// It takes this many other inspected bags to show that they mostly stayed healthy.
const min_others = 10

// Returns the runs that stand out in an outbreak, if the other bags that its suspects exposed
// mostly stayed healthy. They're positions in `found.look_alikes`, in the farm's order.
pub fn find(
  records: Farm,
  found: Diagnosis,
  spoiled_batches: [Size],
  suspects: [Source],
) -> List<Size> {
  runs = standing_out(records, found, spoiled_batches, suspects)
  if runs.is_empty() { return [] }
  in_runs = Set.of(runs.flat_map(run => found.best.reach.batches_of[run]))
  exposed = Set.of(suspects.flat_map(suspect => records.exposed_by(suspect)))
  others = records.tally_of(exposed.difference(in_runs).keys())
  if others.inspected() < min_others or 4 * others.spoiled > others.inspected() { return [] }
  runs.sorted_by(run => found.look_alikes[run].first().farm_order())
}

fn standing_out(
  records: Farm,
  found: Diagnosis,
  spoiled_batches: [Size],
  suspects: [Source],
) -> List<Size> {
  reach = found.best.reach
  var spoiled = Map<Size, Int>()
  for batch in spoiled_batches {
    for group in reach.sources_of[batch] {
      if found.look_alikes[group].has_run() {
        spoiled.get_or_insert(group, 0) += records.batches[batch].tally.spoiled
      }
    }
  }

  spoiled.keys().filter(run => {
    bags = records.tally_of(reach.batches_of[run])
    spoiled[run] >= min_spoiled
      and bags.spoiled > bags.healthy
      and not suspects.has(found.look_alikes[run].first())
  })
}
