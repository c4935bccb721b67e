// The notices that say what the records can't settle about an outbreak or lead.
import ./farm { Farm, Source }
import ./ranking { Alternative, Outbreak, Ranked }
import ./wording { any_of, indented_table, labels, paragraph }

// Either several suspects tie, or a sentence introduces groups of partial suspects.
pub type Notice = tie(List<Ranked>) | groups(sentence: Text, List<List<Source>>)

// Returns an outbreak's notices, in the order that they're printed in.
pub fn of(records: Farm, outbreak: Outbreak) -> List<Notice> {
  var all = List<Notice>()
  if outbreak.suspects.size > 1 { all.push(:tie(outbreak.suspects)) }
  all += outbreak.alternatives.map(alternative => separate_causes(records, alternative))
  if not outbreak.standouts.is_empty() { all.push(not_ruled_out(outbreak)) }
  all
}

pub fn separate_causes(records: Farm, alternative: Alternative) -> Notice {
  replaced: Text = if alternative.replaced.size == 1 {
    "one source"
  } else {
    labels(records, alternative.replaced)
  }

  :groups(
    "The records can't tell {replaced} from these {alternative.causes.size} separate causes, which together fit nearly as well:",
    alternative.causes,
  )
}

pub fn not_ruled_out(outbreak: Outbreak) -> Notice {
  :groups(
    "The records can't rule these out, since the outbreak's other bags mostly stayed healthy:",
    outbreak.standouts,
  )
}

// Writes the notice as a section of its own.
pub fn Notice.in_full(self, records: Farm, likely_to_spoil: Set<Size>) -> Text {
  match self {
    :tie(suspects) => tie(records, suspects, likely_to_spoil)
    :groups(sentence, groups) => {
      rows: List<List<Text>> = groups.map(group => [any_of(records, group)])
      paragraph(sentence) + indented_table(rows, [])
    }
  }
}

// Writes the notice as a sentence of an old outbreak's paragraph, which has named the suspects.
pub fn Notice.in_brief(self, records: Farm) -> Text {
  match self {
    :tie(_) => "The records can't tell them apart."
    :groups(sentence, groups) =>
      "{sentence} {groups.map(group => any_of(records, group)).join("; ")}."
  }
}

// Says that the suspects can't be told apart, and which inspections would help. If only some of
// them exposed a batch that's likely to spoil, that's another outbreak's doing, so it would tell
// little.
pub fn tie(records: Farm, suspects: [Ranked], likely_to_spoil: Set<Size>) -> Text {
  exposers = exposers_among(records, suspects)
  telling = exposers.keys().filter(at => exposers[at].size < suspects.size).sorted()
  reason = if records.tally_of(telling).inspected() == 0 {
    "they exposed exactly the same inspected bags"
  } else {
    "their scores are too close"
  }

  sources = labels(records, suspects.map(suspect => suspect.source))
  verdict = "The records can't tell {sources} apart: {reason}."
  uninspected = telling.filter(at => records.batches[at].tally.unknown > 0)
  if uninspected.is_empty() {
    return paragraph("{verdict} No uninspected bags would settle it.")
  }

  to_inspect = uninspected.filter(at => not likely_to_spoil.has(at))
  if to_inspect.is_empty() {
    return paragraph(
      "{verdict} Other outbreaks exposed all the uninspected bags that could settle it."
    )
  }

  rows: List<List<Text>> = to_inspect.map(at => [
    records.batches[at].name,
    records.batches[at].tally.unknown.with_noun("unknown bag", "unknown bags"),
    "exposed only by {labels(records, exposers[at])}",
  ])
  paragraph("{verdict} Inspecting these would help:") + indented_table(rows, [])
}

// Returns the suspects that exposed each batch, for the batches that any did.
fn exposers_among(records: Farm, suspects: [Ranked]) -> Map<Size, List<Source>> {
  var exposers = Map<Size, List<Source>>()
  for suspect in suspects {
    for at in records.exposed_by(suspect.source) {
      exposers.get_or_insert(at, []).push(suspect.source)
    }
  }

  exposers
}

// Returns the batches that some outbreak exposed, whichever of its suspects is at fault. Leads
// don't count, since they could be chance.
pub fn surely_exposed(records: Farm, outbreaks: [Outbreak]) -> Set<Size> {
  var batches = Set<Size>()
  for Outbreak { strength, suspects, .. } in outbreaks {
    if strength is :weak { continue }
    for at, exposers in exposers_among(records, suspects) {
      if exposers.size == suspects.size { batches.add(at) }
    }
  }

  batches
}
