// Finds a farm's best explanation, together with its ordinary loss rate. Each depends on the other.
import ./explanation { Explanation, Reach }
import ./farm { Farm }
import ./look_alikes { LookAlikes }
import ./precedence
import ./scoring { LossRate }
import ./search

// The explanation takes each group of look-alikes as one source, so nothing that it does can part
// them. It numbers them by their positions in `look_alikes`, which is in the search's order and not
// the farm's. It numbers its batches as the farm does.
pub data Diagnosis { look_alikes: List<LookAlikes>, best: Explanation }

pub fn diagnose(records: Farm) -> Diagnosis {
  claim every group in result.look_alikes { records.has_all_look_alikes(group.sources) }

  var look_alikes = List<LookAlikes>(), batches_of = List<List<Size>>()
  groups = records.sources().group_by(source => records.evidence_about(source))
  for evidence, group in take groups {
    // A group is kept or dropped as a whole.
    invariant every done in look_alikes { records.has_all_look_alikes(done.sources) }

    if evidence.is_empty() { continue }
    look_alikes.push(LookAlikes(group))
    batches_of.push(evidence)
  }

  order = precedence.search_order(records, look_alikes, Reach(batches_of, records.batches.size))
  look_alikes = order.map(at => look_alikes[at])
  reach = Frozen.of(Reach(order.map(at => batches_of[at]), records.batches.size))
  cost = scoring.cost_of_blame(look_alikes.sum(group => group.sources.size))

  // From a low rate, heavy losses all over the farm get pinned on everyone's ancestor. From the
  // farm's overall rate, an outbreak that took in most of the farm looks ordinary. So try both.
  var tried = List<Attempt>()
  from_low = settle(records, reach, cost, scoring.typical_loss_rate(), edit tried)
  from_overall = settle(records, reach, cost, scoring.loss_rate(records.tally()), edit tried)
  (low, overall) = (try_each_side(from_low, look_alikes), try_each_side(from_overall, look_alikes))
  Diagnosis { look_alikes, best: if low.fit > overall.fit { low.best } else { overall.best } }
}

// The search can stall at a mix of runs and cultures, though one side alone would fit better.
fn try_each_side(settled: Attempt, look_alikes: [LookAlikes]) -> Attempt {
  var best = copy settled.best
  loop {
    start = best.total
    for side in sides(best, look_alikes) { search.improve_from(edit best, side) }
    if best.total == start { break }
    search.improve(edit best)
  }

  Attempt { rate: settled.rate, fit: settled.fit + best.total - settled.best.total, best }
}

// Returns the kinds of source that could each explain the same bags: the runs, and the lineage. The
// lineage is given again without the sources that add many clean batches, since with no run to
// blame, one ancestor may hide the cultures below it.
pub fn sides(best: Explanation, look_alikes: [LookAlikes]) -> List<List<Size>> {
  sources = best.reach.sources()
  runs = sources.filter(at => look_alikes[at].has_run())
  lineage = sources.filter(at => look_alikes[at].has_lineage())
  [runs, lineage, lineage.filter(at => best.gain(at).against < best.cost)]
}

// For when nothing is blamed. That may be because there are too few other bags to show that the
// losses aren't ordinary, so leads are weighed against a typical farm's loss rate and not this
// farm's.
pub fn Diagnosis.leads(self, records: Farm, margin: Int) -> Explanation {
  search.leads(@best.reach, points_at(records, scoring.typical_loss_rate()), margin)
}

fn points_at(records: Farm, rate: LossRate) -> List<Int> {
  records.batches.map(batch => scoring.points(batch.tally, rate))
}

type Attempt { rate: LossRate, best: Explanation, fit: Int }

// Estimates the rate again from the bags that are left unexplained, for as long as that helps.
fn settle(
  records: Farm,
  reach: Frozen<Reach>,
  cost: Int,
  start: LossRate,
  edit tried: List<Attempt>,
) -> Attempt {
  var current = attempt(records, reach, cost, start, edit tried)
  loop {
    rate = scoring.loss_rate(records.tally_of(unexplained(current.best)))
    if rate == current.rate { return current }
    next = attempt(records, reach, cost, rate, edit tried)
    if next.fit <= current.fit { return current }
    current = next
  }
}

// Both starts often come to the same rates, so the attempts are kept in `tried`.
fn attempt(
  records: Farm,
  reach: Frozen<Reach>,
  cost: Int,
  rate: LossRate,
  edit tried: List<Attempt>,
) -> Attempt {
  if tried.first_where(earlier => earlier.rate == rate) is some(same) { return same }
  var best = Explanation(reach, points_at(records, rate), cost)
  search.improve(edit best)
  made = Attempt { rate, fit: scoring.baseline(records.tally(), rate) + best.total, best }
  tried.push(made)
  made
}

fn unexplained(best: Explanation) -> List<Size> {
  List.filled_by(best.points.size, at => Size(at)).filter(batch => not best.explains(batch))
}
