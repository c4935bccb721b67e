import random
import ./explanation { Reach }

const cost = 200

fn solve(batches_of: [List<Size>], points: [Int]) -> Explanation {
  var best = Explanation(Frozen.of(Reach(batches_of, points.size)), points, cost)
  improve(edit best)
  best
}

// In these, source 0 is everyone's ancestor.
test "two failed runs beat an ancestor that also has healthy batches" {
  best = solve([[0, 1, 2, 3, 4, 5], [0, 1], [2, 3]], [900, 900, 900, 900, -150, -150])
  expect best.blamed == Set.of([1, 2])
}

test "an ancestor beats many coincidences" {
  best = solve([[0, 1, 2, 3, 4], [0], [1], [2], [3]], [900, 900, 900, 900, -150])
  expect best.blamed == Set.of([0])
}

test "nothing is blamed for less than its cost" {
  expect solve([[0, 1], [0]], [200, -10]).blamed.is_empty()
}

fn best_total_of_all_sets(batches_of: [List<Size>], points: [Int]) -> Int {
  var best = 0
  for set in 0..1 << batches_of.size {
    var total = 0, is_exposed = List.filled(points.size, false)
    for source, batches in batches_of {
      if ((set >> source) & 1) == 0 { continue }
      total -= cost
      for batch in batches { is_exposed[batch] = true }
    }

    for batch, value in points {
      if is_exposed[batch] { total += value }
    }

    best = max(best, total)
  }

  best
}

// Each of the search's moves is greedy, so it can stop short.
test "the search nearly always finds the best of all sets, even when sources overlap at random" {
  var misses = 0
  for seed in 0..500 {
    var rng = random.new(seed)
    points = List.filled_by(8, _ => if rng.chance(0.5) {
      rng.between(50, 1500)
    } else {
      -rng.between(30, 250)
    })

    batches_of =
      List.filled_by(9, _ => List.filled_by(8, at => Size(at)).filter(_ => rng.chance(0.3)))
    shortfall = best_total_of_all_sets(batches_of, points) - solve(batches_of, points).total
    expect 0 <= shortfall < cost
    if shortfall > 0 { misses += 1 }
  }

  expect misses <= 4
}
