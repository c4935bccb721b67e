// Estimates which sources are too dear to be worth trying in place of blamed ones.
//
// A source's price is how far the total would fall if it were blamed as well. A blamed source's
// burden is what replacing it can save. A source is affordable if its price is within the burdens
// of those that it would replace, plus any slack by which the total may fall.
//
// This is no true bound, so it can change an answer. A trial can save more than the burdens, by
// making further sources needless, and a price goes stale as the explanation changes.
import ./explanation { Explanation }

// Working out a price means going through all of an ancestor's batches, which takes minutes if it's
// done again for each outbreak. So they're all worked out at once, and serve for many trials.
pub type Prices { of_blame: List<Int> }

pub fn Prices.of(best: Explanation) -> Prices {
  Prices { of_blame: best.reach.sources().map(source => best.cost - best.gain(source).net()) }
}

// Returns the highest price that's affordable in place of these blamed sources.
pub fn budget_for(best: Explanation, replaced: [Size], slack: Int) -> Int {
  replaced.sum(source => burden(best, source)) + slack
}

// A blamed source's cost, and the points of its own clean batches.
fn burden(best: Explanation, source: Size) -> Int {
  best.cost + best.own_batches(source).sum(batch => max(-best.points[batch], 0))
}

pub fn Prices.is_affordable(self, source: Size, budget: Int) -> Bool { @of_blame[source] <= budget }

// A source that exposes contaminated batches that only one blamed source explains. It's narrower if
// it doesn't expose all of them.
pub data Competitor { source: Size, is_narrower: Bool }

// Returns a blamed source's affordable competitors.
pub fn Prices.competitors(self, best: Explanation, source: Size, slack: Int) -> List<Competitor> {
  budget = budget_for(best, [source], slack)
  contaminated = best.own_batches(source).filter(batch => best.points[batch] > 0)
  var shared = Map<Size, Int>()
  for batch in contaminated {
    for other in best.reach.sources_of[batch] {
      if @is_affordable(other, budget) { shared.increment(other) }
    }
  }

  shared.map((other, count) => Competitor { source: other, is_narrower: count < contaminated.size })
}
