// Ranks the sources that could have caused each outbreak.
//
// Each source in the best explanation stands for one outbreak. Which source the search picked may
// have been a toss-up, so every other is tried in its place, alone and together with others.
import ./diagnosis { Diagnosis }
import ./explanation { Change, Explanation }
import ./farm { Farm, Source }
import ./search { Prices }
import ./standouts

// Sources that are within this many points, a factor of 10, can't be told apart.
pub const margin = 100

// With this many points more than the cost of blame, a factor of 100, the evidence is strong.
const strong_surplus = 200

pub data Ranked { source: Source, score: Int }

// Weak outbreaks could well be chance, and are only reported if there's nothing better.
pub type Strength = strong | moderate | weak

pub data Outbreak {
  // The batches with spoiled bags that only this outbreak explains.
  spoiled_batches: List<Size>,
  strength: Strength,
  // These two are in order of score. The first is never empty.
  suspects: List<Ranked>,
  less_likely: List<Ranked>,
  alternatives: List<Alternative>,
  // The further partial suspects: each run that stands out, together with its look-alikes.
  standouts: List<List<Source>> = [],
}

// Several separate causes that together fit nearly as well as the sources that they'd replace, one
// for each of some outbreaks. `causes` has the candidates for each, which are partial suspects.
pub data Alternative { replaced: List<Source>, causes: List<List<Source>> }

// Returns every source that the records leave under suspicion, alone or with others.
pub fn Outbreak.suspected(self) -> Set<Source> {
  claim every source: Source { result.has(source) == @has_suspect(source) }

  causes = @alternatives.flat_map(alternative => alternative.causes) + @standouts
  Set.of(@suspects.map(suspect => suspect.source) + causes.flat_map(cause => cause))
}

pub spec fn Outbreak.has_suspect(self, source: Source) -> Bool {
  (any one in @suspects { one.source == source })
    or (any group in @standouts { group.has(source) })
    or any alternative in @alternatives {
      any cause in alternative.causes { cause.has(source) }
    }
}

// Returns the outbreaks, best supported first.
pub fn outbreaks(records: Farm) -> List<Outbreak> {
  claim every outbreak in result { keeps_ties(records, outbreak) }
  claim every outbreak in result { is_cut_at_margin(outbreak) }

  var found = diagnosis.diagnose(records)
  is_weak = found.best.blamed.is_empty()
  if is_weak { found.best = found.leads(records, margin) }
  stand_ins = if is_weak {
    stand_ins_for_leads(found.best)
  } else {
    try_stand_ins(edit found.best, found.best.reach.sources())
  }

  swaps: List<Swap> = if is_weak {
    []
  } else {
    near_swaps(edit found.best, found.look_alikes, stand_ins)
  }

  var all = List<Outbreak>()
  for blamed, candidates in stand_ins {
    invariant every done in all { keeps_ties(records, done) }
    invariant every done in all { is_cut_at_margin(done) }

    worth = found.best.worth(blamed)
    ranked = score_each(found.look_alikes, candidates, worth)
    prove has_all_ties(records, ranked)
    (suspects, less_likely) = divide(ranked)
    prove has_all_ties(records, suspects)
    alternatives = swaps
      .filter(swap => swap.replaced.has(blamed))
      .map(swap => alternative_of(found.look_alikes, swap))
    prove every alternative in alternatives {
      every cause in alternative.causes { records.has_all_look_alikes(cause) }
    } by {
      whole_groups_have_all_look_alikes(records, found.look_alikes, cause)
    }

    outbreak = Outbreak {
      spoiled_batches: found.best.own_batches(blamed)
        .filter(at => records.batches[at].tally.spoiled > 0)
        .sorted(),
      strength: if is_weak { :weak } else { strength_of(worth - found.best.cost) },
      suspects,
      less_likely,
      alternatives,
    }

    prove keeps_ties(records, outbreak)
    all.push(if is_weak { outbreak } else { with_standouts(records, found, outbreak) })
  }

  all.sorted_by(outbreak => (-outbreak.suspects[0].score, outbreak.spoiled_batches.first() else 0))
}

// Makes partial suspects of the runs that stand out.
fn with_standouts(records: Farm, found: Diagnosis, take outbreak: Outbreak) -> Outbreak {
  proved require every group in found.look_alikes { records.has_all_look_alikes(group) }

  // No score, suspect or separate cause changes.
  claim identical(result, Outbreak { ..old outbreak, standouts: result.standouts })
  claim if keeps_ties(records, old outbreak) { keeps_ties(records, result) }

  suspected = outbreak.suspected()
  suspects = outbreak.suspects.map(suspect => suspect.source)
  added = standouts.find(records, found, outbreak.spoiled_batches, suspects)
    .filter(run => not suspected.has(found.look_alikes[run][0]))
  Outbreak { ..outbreak, standouts: added.map(run => found.look_alikes[run]) }
}

// Whether each suspect's look-alikes are suspects with the same score, and each partial suspect's
// are candidates for the same cause, or stand out with it.
pub spec fn keeps_ties(records: Farm, outbreak: Outbreak) -> Bool {
  has_all_ties(records, outbreak.suspects)
    and (every group in outbreak.standouts { records.has_all_look_alikes(group) })
    and every alternative in outbreak.alternatives {
      every cause in alternative.causes { records.has_all_look_alikes(cause) }
    }
}

// Whether the suspects are exactly the ranked sources within 100 points of the first, which is the
// best.
spec fn is_cut_at_margin(outbreak: Outbreak) -> Bool {
  best = outbreak.suspects.first() else return false
  (every one in outbreak.suspects { 0 <= best.score - one.score <= 100 })
    and every one in outbreak.less_likely { best.score - one.score > 100 }
}

spec fn has_all_ties(records: Farm, ranked: [Ranked]) -> Bool {
  every one in ranked {
    records.has(one.source) and every other in records.sources() {
      if records.has(other)
          and records.evidence_about(other) == records.evidence_about(one.source) {
        ranked.has(Ranked { source: other, score: one.score })
      }
    }
  }
}

// Gives each candidate's score to all of its look-alikes.
fn score_each(look_alikes: [List<Source>], candidates: [StandIn], worth: Int) -> List<Ranked> {
  claim are_scored_alike(look_alikes, result)

  var ranked = List<Ranked>()
  for candidate in candidates {
    score = worth + candidate.change
    ranked += look_alikes[candidate.source].map(source => Ranked { source, score })
  }

  ranked.sorted_by(one => one.source.order())
}

spec fn are_scored_alike(look_alikes: [List<Source>], ranked: [Ranked]) -> Bool {
  every one in ranked {
    any group in look_alikes {
      group.has(one.source)
        and every source in group { ranked.has(Ranked { source, score: one.score }) }
    }
  }
}

fn alternative_of(look_alikes: [List<Source>], swap: Swap) -> Alternative {
  claim every cause in result.causes { are_whole_groups(look_alikes, cause) }

  Alternative {
    replaced: swap.replaced.map(at => look_alikes[at][0]).sorted_by(source => source.order()),
    causes: swap.causes.map(cause => members(look_alikes, cause)),
  }
}

fn members(look_alikes: [List<Source>], groups: [Size]) -> List<Source> {
  claim are_whole_groups(look_alikes, result)

  groups.flat_map(at => look_alikes[at]).sorted_by(source => source.order())
}

spec fn are_whole_groups(look_alikes: [List<Source>], sources: [Source]) -> Bool {
  every one in sources {
    any group in look_alikes {
      group.has(one) and every other in group { sources.has(other) }
    }
  }
}

proof fn whole_groups_have_all_look_alikes(
  records: Farm,
  groups: [List<Source>],
  sources: [Source],
) {
  require are_whole_groups(groups, sources),
    every group in groups { records.has_all_look_alikes(group) }
  claim records.has_all_look_alikes(sources)
}

fn strength_of(surplus: Int) -> Strength {
  if surplus >= strong_surplus { :strong } else { :moderate }
}

// One of the explanation's sources, and how its total changes if that replaces a blamed one.
data StandIn { source: Size, change: Int }

// For each blamed source, returns those from the pool that could take its place, itself included.
// It leaves the explanation as it found it.
fn try_stand_ins(edit best: Explanation, pool: [Size]) -> Map<Size, List<StandIn>> {
  var stand_ins = Map<Size, List<StandIn>>()
  before = best.total
  for source in pool {
    if best.blamed.has(source) {
      stand_ins.get_or_insert(source, []).push(StandIn { source, change: 0 })
      continue
    }

    rivals = best.rivals_of(source)
    if rivals.is_empty() { continue }
    for rival, total in totals_in_place_of(edit best, source, rivals) {
      stand_ins.get_or_insert(rival, []).push(StandIn { source, change: total - before })
    }
  }

  stand_ins
}

// Returns the total with the source in place of each rival. It leaves the explanation as it found
// it.
fn totals_in_place_of(edit best: Explanation, source: Size, rivals: [Size]) -> Map<Size, Int> {
  // An ancestor can have thousands of rivals, so one trial serves for nearly all of them.
  trial = best.bring_in(source)
  var totals = Map.of(rivals, rival => (rival, best.total_without(rival)))
  kept = rivals.filter(rival => best.blamed.has(rival))
  best.undo(Change { acquitted: trial.acquitted })

  // These were only kept because another was acquitted before them.
  spared = kept.filter(rival => best.worth(rival) <= best.cost)
  best.acquit(source)
  for rival in spared {
    retrial = best.bring_in(source, first: rival)
    totals[rival] = best.total
    best.undo(retrial)
  }

  totals
}

// A lead isn't known to be at fault, so it explains nothing away. Each source that competes with
// one is scored on all that it exposed.
fn stand_ins_for_leads(leads: Explanation) -> Map<Size, List<StandIn>> {
  var stand_ins = Map<Size, List<StandIn>>()
  for source, batches in leads.reach.batches_of {
    score = batches.sum(batch => leads.points[batch])
    for lead in leads.rivals_of(source) {
      stand_ins.get_or_insert(lead, []).push(StandIn { source, change: score - leads.worth(lead) })
    }
  }

  stand_ins
}

// An alternative, in the explanation's numbers.
data Swap { replaced: List<Size>, causes: List<List<Size>> }

// Tries several sources in place of blamed ones, as with two failed runs in place of their common
// culture, or of the two cultures that they shared. Returns the swaps that fit within the margin
// and cast suspicion on something new. It leaves the explanation as it found it.
fn near_swaps(
  edit best: Explanation,
  look_alikes: [List<Source>],
  stand_ins: Map<Size, List<StandIn>>,
) -> List<Swap> {
  suspects = Set.of(stand_ins.values().flat_map(candidates => within(candidates, margin)))
  prices = Prices.of(best)
  least = best.total - margin
  var swaps = Map<List<Size>, Swap>(), suspected = copy suspects

  // Each swap is reported where the first move that leads to it comes in the farm's order.
  var places = Map<List<Size>, (Int, (Int, Size, Int))>()
  for move in moves(best, look_alikes) {
    trial = match move {
      :split(source) => search.split(edit best, source, prices, margin)
      :regroup(source) => search.regroup(edit best, source, prices, margin)
      :exchange(plan) => search.exchange(edit best, plan)
    }

    is_near = best.total >= least and trial.blamed.all(cause => best.worth(cause) > best.cost)
    if is_near and trial.blamed.size > 1 {
      blamed = trial.blamed.sorted_by(cause => look_alikes[cause][0].order())
      place = match move {
        :split(source) => (0, look_alikes[source][0].order())
        :regroup(source) => (1, look_alikes[source][0].order())
        :exchange(_) => (2, look_alikes[blamed[0]][0].order())
      }

      if place <= (places.get(blamed) else place) { places[blamed] = place }
      if blamed.any(cause => not suspected.has(cause)) {
        causes = candidates_for(edit best, blamed, suspects, prices, best.total - least)
        for cause in causes { suspected.extend(cause) }
        swaps[blamed] = Swap { replaced: trial.acquitted, causes }
      }
    }

    best.undo(trial)
  }

  swaps.keys().sorted_by(blamed => places[blamed]).map(blamed => swaps[blamed])
}

type Move = split(Size) | regroup(Size) | exchange(search.Exchange)

// The simplest come first, since a plain split is the easiest to follow.
fn moves(best: Explanation, look_alikes: [List<Source>]) -> List<Move> {
  others = best.reach.sources().filter(source => not best.blamed.has(source))
  plans = diagnosis.sides(best, look_alikes).flat_map(side => search.exchanges(best, side))
  best.blamed.keys().sorted().map(source => Move.split(source))
    + others.map(source => Move.regroup(source))
    + plans.map(plan => Move.exchange(plan))
}

// For each source that a trial blamed, returns those that fit in its place to within `slack`,
// itself included. Other suspects are left out, since they fit without the trial.
fn candidates_for(
  edit best: Explanation,
  blamed: [Size],
  suspects: Set<Size>,
  prices: Prices,
  slack: Int,
) -> List<List<Size>> {
  others = blamed.flat_map(cause => search.competitors(best, cause, prices, slack))
  pool = Set.of(blamed + others.filter(other => not suspects.has(other)))
  stand_ins = try_stand_ins(edit best, pool.keys())
  blamed.map(cause => within(stand_ins[cause], slack))
}

fn within(candidates: [StandIn], slack: Int) -> List<Size> {
  candidates.filter(one => one.change >= -slack).map(one => one.source)
}

// Divides sources into those that can't be told from the best, and the rest.
fn divide(sources: [Ranked]) -> (List<Ranked>, List<Ranked>) {
  require not sources.is_empty()

  // A source is a suspect unless some other beats it by more than the margin.
  claim every one in sources {
    result.0.has(one) == (every other in sources { other.score - one.score <= 100 })
  }

  claim every one in result.0 + result.1 { sources.has(one) }
  claim every one in sources { result.1.has(one) == not result.0.has(one) }

  // So two sources with the same score are never parted.
  claim every a in result.0 {
    every b in result.1 { a.score > b.score }
  }

  // The best comes first.
  claim result.0.size > 0 and every one in sources { one.score <= result.0[0].score }

  best = sources.max_by(one => one.score) else panic("there's at least one source")
  ordered = sources.sorted_by(one => -one.score)
  (
    ordered.filter(one => best.score - one.score <= margin),
    ordered.filter(one => best.score - one.score > margin),
  )
}
