import ./samples { Shelf, farm_of, shelf }

const clean_shelves: List<Shelf> = [shelf("Clean", "R8", 0, 20), shelf("Clean", "R9", 1, 19)]

// Returns each outbreak's suspects, as one line.
fn suspects(shelves: [Shelf]) -> List<Text> {
  records = farm_of(shelves + clean_shelves)
  outbreaks(records)
    .map(outbreak => outbreak.suspects.map(one => records.name(one.source)).join(" "))
}

test "a culture and a run that share all their inspected bags tie" {
  shelves = [shelf("C", "R", 15, 5), shelf("C", "R", 12, 8)]
  expect suspects(shelves) == ["R C"]
  [outbreak] = outbreaks(farm_of(shelves + clean_shelves)) else panic("there's one outbreak")
  expect outbreak.suspects[0].score == outbreak.suspects[1].score
}

test "uninspected bags don't break a tie, but healthy or spoiled ones do" {
  tied = [shelf("C", "R", 15, 5), shelf("C", "R", 12, 8)]
  expect suspects(tied + [Shelf { culture: "C", run: "R2", unknown: 500 }]) == ["R C"]
  expect suspects(tied + [shelf("C", "R2", 0, 20)]) == ["R"]
  expect suspects(tied + [shelf("C", "R2", 10, 10)]) == ["C"]
}

test "one healthy bag ranks a source lower, but is too little to clear it" {
  expect suspects([shelf("C", "R", 15, 5), shelf("C", "R", 12, 8), shelf("D", "R", 0, 1)])
    == ["C R"]
}

test "an ancestor with healthy bags is ranked below the suspects" {
  records = farm_of([shelf("C", "R1", 15, 5), shelf("C", "R2", 12, 8)] + clean_shelves)
  [outbreak] = outbreaks(records) else panic("there's one outbreak")
  expect outbreak.suspects.map(one => records.name(one.source)) == ["C"]
  expect records.name(outbreak.less_likely[0].source) == "Master"
}

test "separate outbreaks each have their own suspects, and the best supported is first" {
  shelves = [
    shelf("C", "R1", 8, 12),
    shelf("C", "R2", 9, 11),
    shelf("D", "R3", 18, 2),
    shelf("E", "R3", 20, 0),
    shelf("F", "R4", 0, 20),
  ]
  expect suspects(shelves) == ["R3", "C"]
}

test "an ancestor that nearly fits two outbreaks is a suspect in both" {
  expect suspects([
    shelf("C", "R1", 8, 12),
    shelf("C", "R2", 9, 11),
    shelf("D", "R3", 18, 2),
    shelf("E", "R3", 20, 0),
  ]) == ["R3 Master", "C Master"]
}

test "a few spoiled bags give weak leads, and equal ones are all given" {
  shelves = [
    shelf("C", "R1", 3, 7),
    shelf("C", "R2", 0, 10),
    shelf("D", "R3", 3, 7),
    shelf("D", "R2", 0, 10),
  ]
  expect suspects(shelves) == ["R1 B0", "R3 B2"]
  expect outbreaks(farm_of(shelves + clean_shelves)).all(outbreak => outbreak.strength is :weak)
}

test "moderate losses with few other bags to compare still give leads" {
  records = farm_of(List.filled(6, shelf("C", "R", 5, 15)) + [shelf("D", "R2", 0, 20)])
  [lead] = outbreaks(records) else panic("there's one lead")
  expect lead.suspects.map(one => records.name(one.source)) == ["R", "C"]
}
