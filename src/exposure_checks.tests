// A helper that checks a printed exposure list against the farm's rows.
import ./printed { Printed, Row, in_figures, in_words, read_cells }
import ./tangled { Tangle }

// Returns the line that should follow a source's exposure table, if any.
fn left_off(tangle: Tangle, source: Str) -> List<Text> {
  batches = tangle.exposed(source.cut(' ').0).difference(tangle.exposed(source))
  if batches.is_empty() { return [] }
  noun = if batches.size == 1 { "batch" } else { "batches" }
  ["Left off as earlier work: {batches.size} {noun}, with {in_words(tangle.bags_in(batches))}"]
}

pub fn check_exposure_list(tangle: Tangle, outbreak: Printed, suspect: Row) {
  exposed = tangle.exposed(suspect.name)
  list = outbreak.section("Exposed by {suspect.label}:") else panic("a suspect has no list")
  table = list.lines()[2..2 + exposed.size].map(line => read_cells(line))
  expect list.lines()[2 + exposed.size..].map(line => "{line}") == left_off(tangle, suspect.name)
  expect table.map(row => row[0]).sorted() == exposed.keys().sorted()
  for row in table.filter(row => row[1] == "bags") {
    expect row[3..6].join(" ") == in_figures(tangle.bags_in(Set.of([row[0]])))
  }

  for row in table {
    batch = tangle.made.first_where(made => made.name == row[0]) else panic("a row has no batch")
    parents = row[row.size - 1].split_text(", ")
      .filter_map(route => route.strip_prefix("from "))
      .map(name => "{name}")
    expect parents == tangle.in_order(batch.carriers(suspect.name, exposed))
  }

  bags = tangle.bags_in(exposed)
  expect list.contains(": {exposed.size} batch")
  expect list.contains(", with {bags.spoiled + bags.healthy + bags.unknown} bag")
}
