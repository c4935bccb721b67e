// The wording and layout that all the printed sections share.
import unicode
import unicode/wrapping
import ./bags { Tally }
import ./farm { Farm, Source }

const line_width = 100.0

pub fn cells(tally: Tally) -> List<Text> {
  ["{tally.spoiled}", "{tally.healthy}", "{tally.unknown}"]
}

pub fn counts(tally: Tally) -> Text {
  "{tally.spoiled.with_commas()} spoiled, {tally.healthy.with_commas()} healthy, {tally.unknown.with_commas()} unknown"
}

pub fn inspected_counts(tally: Tally) -> Text {
  if tally.healthy == 0 { return "{tally.spoiled} spoiled" }
  if tally.spoiled == 0 { return "{tally.healthy} healthy" }
  "{tally.spoiled} spoiled, {tally.healthy} healthy"
}

pub fn names(records: Farm, batches: [Size]) -> Text {
  listed(batches.map(at => records.batches[at].name))
}

pub fn labels(records: Farm, sources: [Source]) -> Text {
  listed(sources.map(source => records.label(source)))
}

// Joins labels as in "a or b or c".
pub fn any_of(records: Farm, sources: [Source]) -> Text {
  sources.map(source => records.label(source)).join(" or ")
}

// Joins items as in "a, b and c".
pub fn listed(items: [Text]) -> Text {
  if items.size < 2 { return items.join("") }
  "{items[..items.size - 1].join(", ")} and {items[items.size - 1]}"
}

// Wraps text to the line width, and ends it with a line break.
pub fn paragraph(text: Str, indent: Str = "") -> Text {
  lines = wrapping.at_spaces(
    text,
    line_width - F64(indent.size),
    word => F64(unicode.display_width(word)),
  )
  lines.map(line => "{indent}{line}\n").join("")
}

pub fn indented_table(rows: [List<Text>], alignments: [unicode.Align]) -> Text {
  unicode.format_table(rows, alignments).lines().map(line => "  {line}\n").join("")
}
