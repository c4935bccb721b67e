fn seen(day: Int, healthy: u32, spoiled: u32) -> Inspection {
  date = time.Date.of(2026, 3, day) else panic("the day is in March")
  Inspection { line: day, date, healthy, spoiled }
}

test "bags that nobody looked at are unknown" {
  expect tally(20, []) == Tally { unknown: 20 }
  expect tally(20, [seen(1, 5, 3)]) == Tally { spoiled: 3, healthy: 5, unknown: 12 }
}

test "the latest inspection stands, whatever the order of the rows" {
  expect tally(20, [seen(1, 20, 0), seen(9, 14, 6)]) == Tally { spoiled: 6, healthy: 14 }
  expect tally(20, [seen(9, 0, 6), seen(1, 20, 0)]) == Tally { spoiled: 6, unknown: 14 }
}

test "a row that's entered twice counts once" {
  expect tally(20, [seen(1, 5, 3), seen(1, 5, 3)]) == tally(20, [seen(1, 5, 3)])
}

test "inspections that can't be right are refused" {
  expect tally(20, [seen(1, 18, 3)]) fails :too_many_bags(_)
  expect tally(20, [seen(1, 4_294_967_295, 4_294_967_295)]) fails :too_many_bags(_)
  expect tally(20, [seen(1, 5, 3), seen(1, 6, 3)]) fails :same_day(_, _)
  expect tally(20, [seen(9, 15, 2), seen(1, 17, 3)]) fails :fewer_spoiled(_, _)
}
