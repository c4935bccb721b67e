import random

// Source 0 exposes all four batches, 1 and 2 overlap, and 3 exposes only a clean batch.
const batches_of: List<List<Size>> = [[0, 1, 2, 3], [0, 1], [1, 2], [3]]
const batch_points: List<Int> = [500, 400, 300, -150]

fn empty() -> Explanation {
  Explanation(Frozen.of(Reach(batches_of, 4)), batch_points, 200)
}

type AnySource = Int where 0 <= it < 4

test "the total counts each exposed batch once, less the cost of each source" (
  toggles: List<AnySource>,
) {
  var explanation = empty()
  for source in toggles {
    if explanation.blamed.has(source) {
      explanation.acquit(source)
    } else {
      explanation.blame(source)
    }

    exposed = Set.of(explanation.blamed.keys().flat_map(blamed => batches_of[blamed]))
    expect explanation.total
      == exposed.keys().sum(batch => batch_points[batch]) - 200 * explanation.blamed.size
    for blamed in explanation.blamed {
      expect explanation.worth(blamed)
        == explanation.own_batches(blamed).sum(batch => batch_points[batch])
    }
  }
}

test "the totals and worths stay right through any changes, however the sources overlap" (
  seed: Int,
) {
  var rng = random.new(seed)
  points = List.filled_by(6, _ => rng.between(-300, 600))
  reach = List.filled_by(6, _ => List.filled_by(6, at => Size(at)).filter(_ => rng.chance(0.4)))
  var explanation = Explanation(Frozen.of(Reach(reach, 6)), points, 200)
  for _ in 0..20 {
    source = Size(rng.below(6))
    before = copy explanation.blamed
    if before.has(source) {
      explanation.acquit(source)
    } else {
      change = explanation.bring_in(source)
      if rng.chance(0.3) {
        explanation.undo(change)
        expect explanation.blamed == before
      }
    }

    blamed = explanation.blamed.keys()
    expect explanation.total == plain_total(reach, points, blamed)
    for one in blamed {
      without = plain_total(reach, points, blamed.filter(other => other != one))
      expect explanation.worth(one) - 200 == explanation.total - without
    }
  }
}

fn plain_total(reach: [List<Size>], points: [Int], blamed: [Size]) -> Int {
  Set.of(blamed.flat_map(source => reach[source])).keys().sum(batch => points[batch])
    - 200 * blamed.size
}

test "a source is only worth the batches that nothing else explains" {
  var explanation = empty()
  explanation.blame(1)
  expect explanation.gain(0) == Gain { in_favor: 300, against: 150 }
  explanation.blame(2)
  expect explanation.worth(1) == 500 and explanation.worth(2) == 300
}

test "a wider source replaces those that it makes needless, until that's undone" {
  var explanation = empty()
  explanation.blame(1)
  explanation.blame(2)
  change = explanation.bring_in(0)
  expect explanation.blamed == Set.of([0]) and explanation.total == 850
  explanation.undo(change)
  expect explanation.blamed == Set.of([1, 2]) and explanation.total == 800
}

test "several changes can be undone as one, even if they reverse each other" (
  toggles: List<AnySource>,
) {
  var explanation = empty(), change = Change {}
  explanation.blame(1)
  for source in toggles {
    if explanation.blamed.has(source) {
      explanation.acquit(source)
      change.add(Change { acquitted: [source] })
    } else {
      change.add(explanation.bring_in(source))
    }
  }

  explanation.undo(change)
  expect explanation.blamed == Set.of([1]) and explanation.total == 700
}

// Most sources are the one before less some batches, as a culture's dates are. Any of them may be
// blamed, whether or not it's worth its cost.
fn made_up_with_chains(seed: Int) -> Explanation {
  var rng = random.new(seed), reach = List<List<Size>>()
  points = List.filled_by(10, _ => rng.between(-300, 600))
  all = List.filled_by(10, at => Size(at))
  for source in 0..12 {
    wider = if source > 0 and rng.chance(0.6) { reach[source - 1] } else { all }
    reach.push(wider.filter(_ => rng.chance(0.6)))
  }

  var explanation = Explanation(Frozen.of(Reach(reach, 10)), points, 200)
  for source in 0..12 {
    if rng.chance(0.25) { explanation.blame(source) }
  }

  explanation
}

test "a chain gives each source's own gain, and never rules out one that would help" {
  var ruled_out = 0
  for seed in 0..2000 {
    var explanation = made_up_with_chains(seed), weighed = List<Size>()
    pool = explanation.reach.sources().filter(source => not explanation.blamed.has(source))
    for chain in explanation.reach.chains(pool) {
      for at, prospect in explanation.prospects(chain) {
        source = chain.first + at
        weighed.push(source)
        expect explanation.gains(chain)[at] == explanation.gain(source)
        before = explanation.total
        trial = explanation.bring_in(source)
        expect explanation.total - before <= prospect - 200
        explanation.undo(trial)
        if prospect <= 200 { ruled_out += 1 }
      }
    }

    expect weighed == pool
  }

  expect ruled_out > 2000
}
