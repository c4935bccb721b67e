// Weighs each source in the place of a blamed one, or of a lead. Which source the search picked may
// have been a toss-up, and this finds the others that it could have picked.
import ./explanation { Change, Explanation }

// One of the explanation's sources, and how its total changes if that replaces a blamed one.
pub data StandIn { source: Size, change: Int }

// For each blamed source, returns those from the pool that could take its place, itself included.
// It leaves the explanation as it found it.
pub fn for_blamed(edit best: Explanation, pool: [Size]) -> Map<Size, List<StandIn>> {
  var stand_ins = Map<Size, List<StandIn>>()
  before = best.total
  for source in pool {
    if best.blamed.has(source) {
      stand_ins.get_or_insert(source, []).push(StandIn { source, change: 0 })
      continue
    }

    rivals = best.rivals_of(source)
    if rivals.is_empty() { continue }
    for rival, total in totals_in_place_of(edit best, source, rivals) {
      stand_ins.get_or_insert(rival, []).push(StandIn { source, change: total - before })
    }
  }

  stand_ins
}

// Returns the total with the source in place of each rival. It leaves the explanation as it found
// it.
fn totals_in_place_of(edit best: Explanation, source: Size, rivals: [Size]) -> Map<Size, Int> {
  // An ancestor can have thousands of rivals, so one trial serves for nearly all of them.
  trial = best.bring_in(source)
  var totals = Map.of(rivals, rival => (rival, best.total_without(rival)))
  kept = rivals.filter(rival => best.blamed.has(rival))
  best.undo(Change { acquitted: trial.acquitted })

  // These were only kept because another was acquitted before them.
  spared = kept.filter(rival => best.worth(rival) <= best.cost)
  best.acquit(source)
  for rival in spared {
    retrial = best.bring_in(source, first: rival)
    totals[rival] = best.total
    best.undo(retrial)
  }

  totals
}

// A lead isn't known to be at fault, so it explains nothing away. Each source that competes with
// one is scored on all that it exposed.
pub fn for_leads(leads: Explanation) -> Map<Size, List<StandIn>> {
  var stand_ins = Map<Size, List<StandIn>>()
  for source, batches in leads.reach.batches_of {
    score = batches.sum(batch => leads.points[batch])
    for lead in leads.rivals_of(source) {
      stand_ins.get_or_insert(lead, []).push(StandIn { source, change: score - leads.worth(lead) })
    }
  }

  stand_ins
}

// Returns the candidates that lower the total by no more than `slack`.
pub fn within(candidates: [StandIn], slack: Int) -> List<Size> {
  candidates.filter(one => one.change >= -slack).map(one => one.source)
}
