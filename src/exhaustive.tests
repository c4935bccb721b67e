// Tries every set of sources, as a slow model of the search.
import ./explanation { Explanation }

pub data Fit { sources: List<Size>, total: Int }

// Returns each set in which every source is worth more than its cost. It uses only the
// explanation's reach, points and cost, and not what that blames.
pub fn all_fits(problem: Explanation) -> List<Fit> {
  var sets: List<List<Size>> = [[]]
  for source in problem.reach.sources() {
    // More sources only take batches away, so a set can be dropped once one of its own has too few.
    sets += sets.map(set => set + [source]).filter(set => set.all(one => {
      own_points(problem, set, one).sum(points => max(points, 0)) > problem.cost
    }))
  }

  sets
    .filter(set => set.all(one => own_points(problem, set, one).sum() > problem.cost))
    .map(set => Fit { sources: set, total: total_of(problem, set) })
}

fn own_points(problem: Explanation, set: [Size], source: Size) -> List<Int> {
  batches_of = problem.reach.batches_of
  batches_of[source]
    .filter(batch => set.all(other => other == source or not batches_of[other].has(batch)))
    .map(batch => problem.points[batch])
}

fn total_of(problem: Explanation, set: [Size]) -> Int {
  exposed = Set.of(set.flat_map(source => problem.reach.batches_of[source]))
  exposed.keys().sum(batch => problem.points[batch]) - problem.cost * set.size
}
