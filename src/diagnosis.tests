import ./exhaustive
import ./samples { Shelf, farm_of, nested_cause, shelf }
import ./tangled { Tangle }

fn blamed(shelves: [Shelf]) -> List<Text> {
  records = farm_of(shelves)
  found = diagnose(records)
  found.best.blamed.keys()
    .flat_map(at => found.look_alikes[at].sources)
    .map(source => records.name(source))
    .sorted()
}

// Three cultures crossed with three runs, in batches of 20. `spoiled` has a row for each culture.
fn grid(spoiled: [[Int; 3]]) -> List<Shelf> {
  var shelves = List<Shelf>()
  for culture, row in spoiled {
    for run, count in row {
      shelves.push(shelf("C{culture}", "R{run}", count, 20 - count))
    }
  }

  shelves
}

test "spoilage that follows a culture across runs is the culture's" {
  expect blamed(grid([[12, 18, 7], [0, 1, 0], [0, 0, 0]])) == ["C0"]
}

test "spoilage that follows a run across cultures is the run's" {
  expect blamed(grid([[0, 15, 0], [1, 6, 0], [0, 20, 0]])) == ["R1"]
}

test "a culture and a run can both be at fault, and their ancestor isn't" {
  expect blamed(grid([[12, 18, 11], [0, 14, 0], [0, 16, 0]])) == ["C0", "R1"]
}

test "two failed runs aren't pinned on everyone's ancestor" {
  expect blamed(grid([[20, 20, 0], [20, 20, 0], [20, 20, 0]])) == ["R0", "R1"]
}

// C0 looks purest at first, but R1 then takes in its only batch.
test "a needless third cause doesn't leave two failed runs pinned on everyone's ancestor" {
  expect blamed(nested_cause) == ["B4", "R1", "R4"]
}

test "two bad cultures aren't pinned on the four runs that they shared" {
  var shelves = List.filled(6, shelf("Clean", "R9", 0, 20))
  for culture in ["C0", "C1"] {
    shelves.push(shelf(culture, "R8", 0, 1))
    for run, spoiled in [40, 16, 7, 3] { shelves.push(shelf(culture, "R{run}", spoiled, 0)) }
  }

  expect blamed(shelves) == ["C0", "C1"]
}

test "everyone's ancestor is blamed when everything is spoiled" {
  expect blamed(grid([[12, 18, 11], [15, 14, 20], [13, 16, 9]])) == ["Master"]
}

test "a few losses all over the farm blame nothing" {
  expect blamed(grid([[1, 0, 1], [0, 2, 1], [1, 1, 0]])).is_empty()
  expect blamed(grid([[3, 4, 3], [4, 2, 3], [3, 5, 3]])).is_empty()
}

test "a failed run stands out from heavy losses all over the farm" {
  expect blamed(grid([[6, 20, 5], [5, 19, 7], [6, 20, 6]])) == ["R1"]
}

test "one bad batch among healthy relatives is its own source" {
  expect blamed(grid([[0, 0, 0], [0, 15, 0], [0, 0, 0]])) == ["B4"]
}

test "a farm with nothing spoiled, or nothing inspected, blames nothing" {
  expect blamed(grid([[0, 0, 0]])).is_empty()
  expect blamed([Shelf { culture: "C", run: "R", unknown: 20 }]).is_empty()
  expect blamed([]).is_empty()
}

test "no set of sources fits a farm better than the blamed ones" {
  set_time_limit(120s)
  for seed in 0..500 {
    for tangle in [Tangle(seed), Tangle.crossed(seed)] {
      best = diagnose(tangle.load()).best
      expect exhaustive.all_fits(best).map(fit => fit.total).max() == best.total
    }
  }
}

test "with dated sources too, no set fits a farm better than the blamed ones" {
  set_time_limit(120s)
  misses = List.filled_by(500, seed => seed).filter(seed => {
    best = diagnose(Tangle.dated(seed).load()).best
    exhaustive.all_fits(best).map(fit => fit.total).max() != best.total
  })

  expect misses == []
}
