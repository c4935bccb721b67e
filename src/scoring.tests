type Percent = Int where 1 <= it <= 33

fn rate_of(percent: Percent) -> LossRate { F64(percent) / 100.0 }

test "a single bag's points can be checked by hand" {
  // A contaminated bag is healthy half as often, and is spoiled 51% of the time and not 2%.
  expect points(Tally { healthy: 1 }, 0.02) == -30
  expect points(Tally { spoiled: 1 }, 0.02) == 141
}

test "one bad bag in a large batch is ordinary, but a quarter of them isn't" {
  expect points(Tally { spoiled: 1, healthy: 39 }, 0.02) < 0
  expect points(Tally { spoiled: 10, healthy: 30 }, 0.02) > 500
  expect points(Tally { spoiled: 10, healthy: 30 }, 0.25) < 0
}

test "a healthy bag always counts against, and a spoiled one for" (
  spoiled: u32,
  healthy: u32,
  percent: Percent,
) {
  rate = rate_of(percent)
  before = points(Tally { spoiled, healthy }, rate)
  expect points(Tally { spoiled, healthy: Int(healthy) + 1 }, rate) < before
  expect points(Tally { spoiled: Int(spoiled) + 1, healthy }, rate) > before
}

test "the loss rate follows the inspected bags, up to a third" {
  expect loss_rate(Tally { unknown: 1000 }) == 0.2 / 10.0
  expect loss_rate(Tally { spoiled: 99, healthy: 891, unknown: 1000 }) == 99.2 / 1000.0
  expect loss_rate(Tally { spoiled: 1000 }) == 1.0 / 3.0
}
