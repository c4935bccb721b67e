const day = time.Date.of(2026, 3, 1) else panic("that's a date")

fn batch(kind: Kind, children: List<Size>) -> Batch {
  Batch { name: "", kind, date: day, seeded: children.map(child => Seeding { child, date: day }) }
}

// A dish seeds two lots of grain, and the middle batch of bags gets spawn from both.
fn small_farm() -> Farm {
  Farm {
    batches: [
      batch(:culture, [1, 2]),
      batch(:grain, [3, 4]),
      batch(:grain, [4, 5]),
      batch(:bags, []),
      batch(:bags, []),
      batch(:bags, []),
    ],
    runs: [Run { name: "", date: day, load: [1] }, Run { name: "", date: day, load: [3, 5] }],
  }
}

test "a culture exposes itself and each descendant once" {
  expect small_farm().exposed_by(:batch(0)) == [0, 1, 2, 3, 4, 5]
}

test "a run exposes the bags that were seeded from its grain, and not the grain's culture" {
  expect small_farm().exposed_by(:run(0)) == [1, 3, 4]
}

test "a run of bags exposes only those bags" { expect small_farm().exposed_by(:run(1)) == [3, 5] }

test "every run and every batch is a possible source" { expect small_farm().sources().size == 8 }
