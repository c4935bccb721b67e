// Lists the batches that a source would have exposed, and how it would have reached each.
import ./farm { Farm, Source }
import ./wording { cells, counts, indented_table }

pub fn describe(records: Farm, source: Source) -> Text {
  exposed = records.exposed_by(source).sorted()
  header: List<Text> = ["Batch", "Kind", "Date", "Spoiled", "Healthy", "Unknown", "Reached"]
  batches = exposed.size.with_noun("batch", "batches")
  bag_count = records.tally_of(exposed).total().with_noun("bag", "bags")
  "Exposed by {records.label(source)}: {batches}, with {bag_count}\n"
    + indented_table([header] + table_rows(records, source), [
      :left,
      :left,
      :left,
      :right,
      :right,
      :right,
    ])
    + earlier_work(records, source, exposed)
}

// Adds up what a dated source leaves off its whole batch's list, if anything.
fn earlier_work(records: Farm, source: Source, exposed: [Size]) -> Text {
  :dated(at, _) = source else return ""
  left_off = Set.of(records.exposed_by(:batch(at))).difference(Set.of(exposed)).keys()
  if left_off.is_empty() { return "" }
  batches = left_off.size.with_noun("batch", "batches")
  "Left off as earlier work: {batches}, with {counts(records.tally_of(left_off))}.\n"
}

fn table_rows(records: Farm, source: Source) -> List<List<Text>> {
  require records.has(source)

  // There's one row for each exposed batch, which starts with its name, and no other row.
  claim result.size == records.exposed_by(source).size
  claim every i, at in records.exposed_by(source).sorted() {
    result[i].first() == records.batches[at].name
  }

  exposed = records.exposed_by(source).sorted()
  routes = routes_to(records, source, exposed)
  var rows = List<List<Text>>()
  for next, at in exposed {
    invariant rows.size == next
    invariant every i, row in rows { row.first() == records.batches[exposed[i]].name }

    batch = records.batches[at]
    counts: List<Text> = if batch.kind is :bags { cells(batch.tally) } else { ["", "", ""] }
    route = routes.get(at) else panic("every exposed batch was reached somehow")
    rows.push([batch.name, batch.kind.name, "{batch.date}"] + counts + [route.join(", ")])
  }

  rows
}

fn routes_to(records: Farm, source: Source, exposed: [Size]) -> Map<Size, List<Text>> {
  var routes = Map<Size, List<Text>>()
  for at in records.touched_by(source) {
    routes[at] = [if source is :run(_) { "in the run" } else { "the source" }]
  }

  for at in exposed {
    parent = records.batches[at]
    var children =
      parent.seeded.filter(seeding => source.spreads_by(at, seeding)).map(seeding => seeding.child)
    children.dedup()
    for child in children { routes.get_or_insert(child, []).push("from {parent.name}") }
  }

  routes
}
