// Looks for the explanation with the highest total. Trying every set of sources is out of reach, so
// `improve` makes a good first choice, and then merges, splits and regroups sources for as long as
// that helps. Those moves are local. An exchange reaches further, and replaces many sources at once
// with others from one side, such as the runs. If no source is worth its cost, `leads` picks the
// best of them anyway.
//
// Three shortcuts skip trials that would take too long on a large farm:
// - `Explanation.prospects` skips merges. It's a true bound on what a merge can gain, and is worked
//   out again after each change, so it never changes an answer.
// - `Prices` and burdens do that job for splits and regroupings, whose trials blame several sources
//   and so have no such bound. They're only estimates, and can change an answer.
// - `max_regrouped` and `max_partner` skip regroupings and their partners by size alone. They can
//   change an answer too, though only on a large farm.
import graph
import ./explanation { Chain, Change, Explanation, Gain, Reach }
import ./prices { Prices, budget_for }

// Regrouping is tried for every source, so it has to be quick. It leaves alone any outbreaks that
// have more inspected batches than this between them.
const max_regrouped = 500

// For the same reason, it takes no source with more inspected batches than this as a partner.
const max_partner = 500

pub fn improve(edit best: Explanation) {
  // No other source could be worth its cost, even if nothing else were blamed.
  contenders = best.reach.sources().filter(source => {
    best.reach.batches_of[source].sum(batch => max(best.points[batch], 0)) > best.cost
  })

  _ = fill(edit best, contenders)

  // The total when each source was last regrouped. It rises with every change that's kept, so while
  // it's the same, that regrouping would only fail again.
  var regrouped_at = Map<Size, Int>()
  loop {
    start = best.total
    prices = Prices.of(best)
    split_or_merge(edit best, contenders, prices)

    // Regrouping is slower, so it waits until nothing else helps.
    if best.total > start { continue }
    for source in contenders {
      before = best.total
      if best.blamed.has(source) or regrouped_at.get(source) == before { continue }
      change = regroup(edit best, source, prices, 0)
      if change != Change {} { regrouped_at[source] = before }
      if best.total <= before { best.undo(change) }
    }

    if best.total == start { return }
  }
}

// Splits each blamed source in the pool and merges in each other one, wherever that raises the
// total.
fn split_or_merge(edit best: Explanation, pool: [Size], prices: Prices) {
  _ = sweep(edit best, pool, (edit current, source, prospect) => if current.blamed.has(source) {
    split(edit current, source, prices, 0)
  } else {
    try_merge(edit current, source, prospect)
  })
}

// Brings in each source from the pool that's better than those that it makes needless.
fn merge(edit best: Explanation, pool: [Size]) -> Change { sweep(edit best, pool, try_merge) }

fn try_merge(edit best: Explanation, source: Size, prospect: Int) -> Change? {
  if prospect <= best.cost or best.blamed.has(source) { none } else { best.bring_in(source) }
}

// Offers each source in the pool a trial, and keeps those that raise the total. `attempt` gets the
// source and its current prospect, and returns none if it made no trial.
fn sweep(
  edit best: Explanation,
  pool: [Size],
  attempt: fn(edit Explanation, Size, Int) -> Change?,
) -> Change {
  var change = Change {}
  for chain in best.reach.chains(pool) {
    var prospects = best.prospects(chain)
    for source in chain.first..=chain.last {
      before = best.total
      trial = attempt(edit best, source, prospects[source - chain.first]) else continue
      if best.total > before {
        change.add(trial)
        prospects = best.prospects(chain)
      } else {
        best.undo(trial)
      }
    }
  }

  change
}

// Replaces a blamed source with narrower ones, each of which explains only some of its batches. It
// only tries those that are affordable if the total may fall by `slack`.
pub fn split(edit best: Explanation, source: Size, prices: Prices, slack: Int) -> Change {
  narrower = prices.competitors(best, source, slack)
    .filter_map(other => if other.is_narrower { other.source } else { none })
  best.acquit(source)
  var change = Change { acquitted: [source] }
  change.add(fill(edit best, narrower))
  change
}

// Blames a source in place of all its rivals, and finds others for the batches that this leaves
// unexplained, as with two cultures in place of the runs that they shared. It does nothing unless
// the source is affordable if the total may fall by `slack`.
pub fn regroup(edit best: Explanation, source: Size, prices: Prices, slack: Int) -> Change {
  require not best.blamed.has(source)

  rivals = best.rivals_of(source)
  size = rivals.sum(rival => best.reach.batches_of[rival].size)
  if rivals.is_empty() or size > max_regrouped { return Change {} }
  if not prices.is_affordable(source, budget_for(best, rivals, slack)) { return Change {} }

  for rival in rivals { best.acquit(rival) }
  var change = Change { acquitted: rivals }
  change.add(best.bring_in(source))
  pool = partners(best, source, rivals)
  change.add(fill(edit best, pool))
  change.add(merge(edit best, pool))
  change
}

// Returns the sources that could explain what the acquitted rivals left, without making the source
// that replaced them needless.
fn partners(best: Explanation, source: Size, rivals: [Size]) -> List<Size> {
  // The sources that expose a batch are at the wide end of a chain, so it's enough to know the
  // last.
  var lasts = Map<Size, Size>()
  for batch in rivals.flat_map(rival => best.reach.batches_of[rival]) {
    if best.points[batch] <= 0 or best.explains(batch) { continue }
    for chain in best.reach.chains_of[batch] {
      edit last = lasts.get_or_insert(chain.first, chain.last)
      last = max(last, chain.last)
    }
  }

  in_favor = best.own_batches(source).sum(batch => max(best.points[batch], 0))
  acquitted = Set.of(rivals)
  var found = List<Size>()
  for first in lasts.keys().sorted() {
    last = lasts[first]
    too_wide =
      best.reach.batches_of[first..=last].partition_point(batches => batches.size > max_partner)
    if first + too_wide > last { continue }
    chain = Chain { first: first + too_wide, last }
    for at, taken in best.own_points_in(source, chain) {
      other = chain.first + at
      if in_favor - taken > best.cost and not acquitted.has(other) { found.push(other) }
    }
  }

  found
}

// Sources to blame in place of others, all at once.
pub data Exchange { outgoing: List<Size>, incoming: List<Size> }

// Regrouping only reaches a source's own rivals, so it can't get from many runs to as many
// cultures. This explains the farm afresh from one side, such as its runs alone, and returns each
// separate part in which that differs.
pub fn exchanges(best: Explanation, side: [Size]) -> List<Exchange> {
  var other = Explanation(best.reach, best.points, best.cost)
  _ = fill(edit other, side)
  _ = merge(edit other, side)
  differing = (
    best.blamed.difference(other.blamed).keys() + other.blamed.difference(best.blamed).keys()
  ).sorted()
  var parts = graph.UnionFind()
  for source in differing {
    batches = best.reach.batches_of[source]
    for batch in batches { _ = parts.union(batches[0], batch) }
  }

  differing
    .group_by(source => parts.find(best.reach.batches_of[source][0]))
    .map((_, part) => Exchange {
      outgoing: part.filter(source => best.blamed.has(source)),
      incoming: part.filter(source => not best.blamed.has(source)),
    })
}

// Makes an exchange, and then takes back any source that was better than what replaced it.
pub fn exchange(edit best: Explanation, plan: Exchange) -> Change {
  var change = Change { blamed: plan.incoming, acquitted: plan.outgoing }
  for source in plan.outgoing { best.acquit(source) }
  for source in plan.incoming { best.blame(source) }
  change.add(merge(edit best, plan.outgoing))
  change
}

// Makes each exchange with a side that raises the total.
pub fn improve_from(edit best: Explanation, side: [Size]) {
  for plan in exchanges(best, side) {
    before = best.total
    change = exchange(edit best, plan)
    if best.total <= before { best.undo(change) }
  }
}

// For when no source is worth its cost. Blames the one with the most points, and then any that
// comes within `margin` of it for other batches, in an explanation where blame costs nothing.
pub fn leads(reach: Frozen<Reach>, points: [Int], margin: Int) -> Explanation {
  var leads = Explanation(reach, points, 0)
  gains = reach.sources().map(source => leads.gain(source).net())
  by_gain = reach.sources().sorted_by(source => -gains[source])
  least = max((gains.max() else return leads) - margin, 1)
  for source in by_gain {
    if gains[source] >= least and leads.rivals_of(source).is_empty() { leads.blame(source) }
  }

  leads
}

type Offer { source: Size, chain: Chain, purity: F64 }

fn is_purer(a: Offer, b: Offer) -> Bool { (-a.purity, a.source) < (-b.purity, b.source) }

fn offer(source: Size, chain: Chain, gain: Gain, cost: Int) -> Offer? {
  if gain.net() <= cost { return none }
  Offer { source, chain, purity: F64(gain.in_favor) / F64(gain.against + cost) }
}

// Makes an offer again, as things stand. `known` has the gains that were worked out since the last
// change.
fn renew(best: Explanation, stale: Offer, edit known: Map<Chain, List<Gain>>) -> Offer? {
  Offer { source, chain, .. } = stale
  gain = known.get_or_insert_by(chain, () => best.gains(chain))[source - chain.first]
  offer(source, chain, gain, best.cost)
}

// Blames sources from the pool while any is worth its cost, and acquits those that they make
// needless. The purest goes first. Going by the largest gain would start with everyone's ancestor,
// since it has every spoiled batch, and leave nothing for the real sources to explain.
fn fill(edit best: Explanation, pool: [Size]) -> Change {
  var offers = Heap<Offer>(), change = Change {}
  for chain in best.reach.chains(pool) {
    for at, gain in best.gains(chain) {
      if offer(chain.first + at, chain, gain, best.cost) is some(first) {
        offers.push(first, is_purer)
      }
    }
  }

  var known = Map<Chain, List<Gain>>()
  while offers.pop(is_purer) is some(stale) {
    current = renew(best, stale, edit known) else continue
    if current.purity < stale.purity {
      offers.push(current, is_purer)
    } else {
      change.add(best.bring_in(current.source))
      known.clear()

      // Thousands of offers can lapse at once, and popping each of them is slow.
      if offers.unordered().all(other => renew(best, other, edit known) is none) { break }
    }
  }

  change
}
