// Ranks the sources that could have caused each outbreak.
//
// Each source in the best explanation stands for one outbreak, and is ranked among its stand-ins.
// Separate causes and runs that stand out then add partial suspects. If nothing is blamed there are
// only leads, which are ranked in the same way, but have no partial suspects.
import ./diagnosis { Diagnosis }
import ./explanation { Explanation }
import ./farm { Farm, Source }
import ./look_alikes { LookAlikes }
import ./stand_in { StandIn }
import ./standouts
import ./swaps { Swap }

// Sources that are within this many points, a factor of 10, can't be told apart.
const margin = 100

// With this many points more than the cost of blame, a factor of 100, the evidence is strong.
const strong_surplus = 200

pub data Ranked { source: Source, score: Int }

// Weak outbreaks could well be chance, and are only reported if there's nothing better.
pub type Strength = strong | moderate | weak

pub data Outbreak {
  // The batches with spoiled bags that only this outbreak explains.
  spoiled_batches: List<Size>,
  strength: Strength,
  // These two are in order of score. The first is never empty.
  suspects: List<Ranked>,
  less_likely: List<Ranked>,
  alternatives: List<Alternative> = [],
  // The further partial suspects: each run that stands out, together with its look-alikes.
  standouts: List<List<Source>> = [],
}

// Several separate causes that together fit nearly as well as the sources that they'd replace, one
// for each of some outbreaks. `causes` has the candidates for each, which are partial suspects.
pub data Alternative { replaced: List<Source>, causes: List<List<Source>> }

// Returns every source that the records leave under suspicion, alone or with others.
pub fn Outbreak.suspected(self) -> Set<Source> {
  claim every source: Source { result.has(source) == @has_suspect(source) }

  causes = @alternatives.flat_map(alternative => alternative.causes) + @standouts
  Set.of(@suspects.map(suspect => suspect.source) + causes.flat_map(cause => cause))
}

pub spec fn Outbreak.has_suspect(self, source: Source) -> Bool {
  (any one in @suspects { one.source == source })
    or (any group in @standouts { group.has(source) })
    or any alternative in @alternatives {
      any cause in alternative.causes { cause.has(source) }
    }
}

// Returns the outbreaks, or else the leads, best supported first.
pub fn outbreaks(records: Farm) -> List<Outbreak> {
  claim every outbreak in result { keeps_ties(records, outbreak) }
  claim every outbreak in result { is_cut_at_margin(outbreak) }

  found = diagnosis.diagnose(records)
  all = if found.best.blamed.is_empty() {
    leads(records, found)
  } else {
    blamed_outbreaks(records, found)
  }

  all.sorted_by(outbreak => (-outbreak.suspects[0].score, outbreak.spoiled_batches.first() else 0))
}

fn leads(records: Farm, found: Diagnosis) -> List<Outbreak> {
  proved require every group in found.look_alikes { records.has_all_look_alikes(group.sources) }
  claim every lead in result { keeps_ties(records, lead) and is_cut_at_margin(lead) }

  best = found.leads(records, margin)
  var all = List<Outbreak>()
  for lead, candidates in stand_in.for_leads(best) {
    invariant every done in all { keeps_ties(records, done) and is_cut_at_margin(done) }

    all.push(rank(records, found.look_alikes, best, lead, candidates, :weak))
  }

  all
}

// Returns an outbreak for each blamed source.
fn blamed_outbreaks(records: Farm, take found: Diagnosis) -> List<Outbreak> {
  proved require every group in found.look_alikes { records.has_all_look_alikes(group.sources) }
  claim every outbreak in result { keeps_ties(records, outbreak) and is_cut_at_margin(outbreak) }

  stand_ins = stand_in.for_blamed(edit found.best, found.best.reach.sources())
  near_swaps = swaps.in_farm_order(
    swaps.find(edit found.best, found.look_alikes, stand_ins, margin),
    found.look_alikes,
  )

  var all = List<Outbreak>()
  for source, candidates in stand_ins {
    invariant every done in all { keeps_ties(records, done) and is_cut_at_margin(done) }

    strength = strength_of(found.best.worth(source) - found.best.cost)
    ranked = rank(records, found.look_alikes, found.best, source, candidates, strength)
    alternatives = near_swaps
      .filter(swap => swap.replaced.has(source))
      .map(swap => alternative_of(found.look_alikes, swap))
    prove every alternative in alternatives {
      every cause in alternative.causes { records.has_all_look_alikes(cause) }
    } by {
      whole_groups_have_all_look_alikes(records, found.look_alikes, cause)
    }

    all.push(with_standouts(records, found, Outbreak { ..ranked, alternatives }))
  }

  all
}

// Ranks the candidates for the place of a source that `best` blames. It adds no partial suspects.
fn rank(
  records: Farm,
  look_alikes: [LookAlikes],
  best: Explanation,
  source: Size,
  candidates: [StandIn],
  strength: Strength,
) -> Outbreak {
  proved require every group in look_alikes { records.has_all_look_alikes(group.sources) }
  claim keeps_ties(records, result) and is_cut_at_margin(result)

  ranked = score_each(look_alikes, candidates, best.worth(source))
  prove has_all_ties(records, ranked)
  (suspects, less_likely) = divide(ranked)
  prove has_all_ties(records, suspects)
  spoiled_batches =
    best.own_batches(source).filter(at => records.batches[at].tally.spoiled > 0).sorted()
  Outbreak { spoiled_batches, strength, suspects, less_likely }
}

// Makes partial suspects of the runs that stand out.
fn with_standouts(records: Farm, found: Diagnosis, take outbreak: Outbreak) -> Outbreak {
  proved require every group in found.look_alikes { records.has_all_look_alikes(group.sources) }

  // No score, suspect or separate cause changes.
  claim identical(result, Outbreak { ..old outbreak, standouts: result.standouts })
  claim if keeps_ties(records, old outbreak) { keeps_ties(records, result) }

  suspected = outbreak.suspected()
  suspects = outbreak.suspects.map(suspect => suspect.source)
  added = standouts.find(records, found, outbreak.spoiled_batches, suspects)
    .filter(run => not suspected.has(found.look_alikes[run].first()))
  Outbreak { ..outbreak, standouts: added.map(run => found.look_alikes[run].sources) }
}

// Whether each suspect's look-alikes are suspects with the same score, and each partial suspect's
// are candidates for the same cause, or stand out with it.
pub spec fn keeps_ties(records: Farm, outbreak: Outbreak) -> Bool {
  has_all_ties(records, outbreak.suspects)
    and (every group in outbreak.standouts { records.has_all_look_alikes(group) })
    and every alternative in outbreak.alternatives {
      every cause in alternative.causes { records.has_all_look_alikes(cause) }
    }
}

// Whether the suspects are exactly the ranked sources within 100 points of the first, which is the
// best.
spec fn is_cut_at_margin(outbreak: Outbreak) -> Bool {
  best = outbreak.suspects.first() else return false
  (every one in outbreak.suspects { 0 <= best.score - one.score <= 100 })
    and every one in outbreak.less_likely { best.score - one.score > 100 }
}

spec fn has_all_ties(records: Farm, ranked: [Ranked]) -> Bool {
  every one in ranked {
    records.has(one.source) and every other in records.sources() {
      if records.has(other)
          and records.evidence_about(other) == records.evidence_about(one.source) {
        ranked.has(Ranked { source: other, score: one.score })
      }
    }
  }
}

// Gives each candidate's score to all of its look-alikes.
fn score_each(look_alikes: [LookAlikes], candidates: [StandIn], worth: Int) -> List<Ranked> {
  claim are_scored_alike(look_alikes, result)

  var ranked = List<Ranked>()
  for candidate in candidates {
    score = worth + candidate.change
    ranked += look_alikes[candidate.source].sources.map(source => Ranked { source, score })
  }

  ranked.sorted_by(one => one.source.farm_order())
}

spec fn are_scored_alike(look_alikes: [LookAlikes], ranked: [Ranked]) -> Bool {
  every one in ranked {
    any group in look_alikes {
      group.sources.has(one.source)
        and every source in group.sources { ranked.has(Ranked { source, score: one.score }) }
    }
  }
}

fn alternative_of(look_alikes: [LookAlikes], swap: Swap) -> Alternative {
  claim every cause in result.causes { are_whole_groups(look_alikes, cause) }

  Alternative {
    replaced: swap.replaced
      .map(at => look_alikes[at].first())
      .sorted_by(source => source.farm_order()),
    causes: swap.causes.map(cause => members(look_alikes, cause.candidates)),
  }
}

fn members(look_alikes: [LookAlikes], groups: [Size]) -> List<Source> {
  claim are_whole_groups(look_alikes, result)

  groups.flat_map(at => look_alikes[at].sources).sorted_by(source => source.farm_order())
}

spec fn are_whole_groups(look_alikes: [LookAlikes], sources: [Source]) -> Bool {
  every one in sources {
    any group in look_alikes {
      group.sources.has(one) and every other in group.sources { sources.has(other) }
    }
  }
}

proof fn whole_groups_have_all_look_alikes(records: Farm, groups: [LookAlikes], sources: [Source]) {
  require are_whole_groups(groups, sources),
    every group in groups { records.has_all_look_alikes(group.sources) }
  claim records.has_all_look_alikes(sources)
}

fn strength_of(surplus: Int) -> Strength {
  if surplus >= strong_surplus { :strong } else { :moderate }
}

// Divides sources into those that can't be told from the best, and the rest.
fn divide(sources: [Ranked]) -> (List<Ranked>, List<Ranked>) {
  require not sources.is_empty()

  // A source is a suspect unless some other beats it by more than the margin.
  claim every one in sources {
    result.0.has(one) == (every other in sources { other.score - one.score <= 100 })
  }

  claim every one in result.0 + result.1 { sources.has(one) }
  claim every one in sources { result.1.has(one) == not result.0.has(one) }

  // So two sources with the same score are never parted.
  claim every a in result.0 {
    every b in result.1 { a.score > b.score }
  }

  // The best comes first.
  claim result.0.size > 0 and every one in sources { one.score <= result.0[0].score }

  best = sources.max_by(one => one.score) else panic("there's at least one source")
  ordered = sources.sorted_by(one => -one.score)
  (
    ordered.filter(one => best.score - one.score <= margin),
    ordered.filter(one => best.score - one.score > margin),
  )
}
