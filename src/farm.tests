import ./tangled { Tangle, march, without_noun }

const day = time.Date.of(2026, 3, 1) else panic("that's a date")

fn batch(kind: Kind, children: List<Size>) -> Batch {
  seeded = children.map(child => Seeding { child, date: day })
  Batch { name: "", kind, date: day, last_date: day, seeded }
}

// A dish seeds two lots of grain, and the middle batch of bags gets spawn from both.
fn small_farm() -> Farm {
  Farm {
    batches: [
      batch(:culture, [1, 2]),
      batch(:grain, [3, 4]),
      batch(:grain, [4, 5]),
      batch(:bags, []),
      batch(:bags, []),
      batch(:bags, []),
    ],
    runs: [Run { name: "", date: day, load: [1] }, Run { name: "", date: day, load: [3, 5] }],
  }
}

test "a culture exposes itself and each descendant once" {
  expect small_farm().exposed_by(:batch(0)) == [0, 1, 2, 3, 4, 5]
}

test "a run exposes the bags that were seeded from its grain, and not the grain's culture" {
  expect small_farm().exposed_by(:run(0)) == [1, 3, 4]
}

test "a run of bags exposes only those bags" { expect small_farm().exposed_by(:run(1)) == [3, 5] }

test "every run and every batch is a possible source" { expect small_farm().sources().size == 8 }

fn names(loaded: Farm, batches: [Size]) -> Set<Text> {
  Set.of(batches.map(at => loaded.batches[at].name))
}

test "any date's list matches the rows, and has no more than an earlier date's or the whole batch's" {
  for seed in 0..300 {
    tangle = Tangle.dated(seed)
    loaded = tangle.load()
    for at, made in loaded.batches {
      if made.kind is :bags { continue }
      var earlier = names(loaded, loaded.exposed_by(:batch(at)))
      for n in 1..=6 {
        from = time.Date.parse(march(n)) else panic("that's a date")
        listed = names(loaded, loaded.exposed_by(:dated(at, from)))
        expect listed == tangle.exposed("{made.name} from {from}")
        expect earlier.has_all(listed)
        earlier = listed
      }
    }
  }
}

test "the sources are those that the rows give, with the dated ones last and in order" {
  var dated = 0
  for seed in 0..300 {
    tangle = Tangle.dated(seed)
    loaded = tangle.load()
    sources = loaded.sources()
    expect sources.map(source => without_noun(loaded.label(source))).sorted()
      == tangle.sources().sorted()
    expect sources.reversed().sorted_by(source => source.farm_order()) == sources
    dated += sources.count(source => source is :dated(_, _))
  }

  expect dated > 1000
}
