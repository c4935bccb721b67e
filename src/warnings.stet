// Finds records that can be used as they are, but may hide a mistake: dates in an impossible order,
// which often mean that the wrong name was written down, and links that are missing.
import unicode { name_key }
import ./rows { Rows, Transfer }
import ./sheet { Problem }

// A farm that doesn't record something leaves it out everywhere, so a warning only names this many.
const names_shown = 5

// The transfers into each batch, earliest first.
type Histories = Map<Text, List<Transfer>>

// The rows have to be ones that the records module accepted.
pub fn find(parsed: Rows) -> List<Text> {
  histories = parsed.transfers.sorted_by(row => row.date).group_by(row => name_key(row.batch))
  odd_dates(parsed, histories).map(problem => problem.describe()) + gaps(parsed, histories)
}

fn odd_dates(parsed: Rows, histories: Histories) -> List<Problem> {
  var found = List<Problem>()
  for row in parsed.transfers {
    parent = row.parent else continue
    made = histories[name_key(parent)][0].date
    if row.date >= made { continue }
    message = "{parent} seeded {row.batch} before it was made on {made}"
    found.push(Problem { file: :transfers, line: row.line, message })
  }

  for row in parsed.sterilizations {
    seeding = histories[name_key(row.batch)].first_where(transfer => transfer.parent is not none)
      else continue
    if row.date <= seeding.date { continue }
    message = "{row.batch} was sterilized after it was seeded on {seeding.date}"
    found.push(Problem { file: :runs, line: row.line, message })
  }

  for finding in parsed.findings {
    made = histories[name_key(finding.batch)][0].date
    if finding.inspection.date >= made { continue }
    message = "{finding.batch} was inspected before it was made on {made}"
    found.push(Problem { file: :inspections, line: finding.inspection.line, message })
  }

  found
}

fn gaps(parsed: Rows, histories: Histories) -> List<Text> {
  sterilized = Set.of(parsed.sterilizations.map(row => name_key(row.batch)))
  parents = Set.of(parsed.transfers.filter_map(row => row.parent.map(name => name_key(name))))
  var no_parent = List<Text>(), no_run = List<Text>()
  for key, history in histories {
    Transfer { batch, kind, .. } = history[0]
    has_parent = history.any(transfer => transfer.parent is not none)

    // Grain that the farm sterilized has nothing to pass on until something seeds it.
    needs_parent = kind is :bags or (kind is :grain and sterilized.has(key) and parents.has(key))
    if needs_parent and not has_parent { no_parent.push(batch) }

    // Other grain with no parent may be bought in, and needn't have been through one of the runs.
    if kind is not :culture and has_parent and not sterilized.has(key) { no_run.push(batch) }
  }

  var found = List<Text>()
  if not no_parent.is_empty() {
    found.push("nothing is recorded as seeding {some_of(no_parent)}")
  }

  if not no_run.is_empty() {
    found.push("no sterilizer run is recorded for {some_of(no_run)}")
  }

  found
}

fn some_of(names: [Text]) -> Text {
  shown = names.first_items(names_shown).join(", ")
  if names.size > names_shown { "{shown} and {names.size - names_shown} more" } else { shown }
}
