// Writes the report of the trace command.
import time
import ./exposure
import ./farm { Farm, Kind, Source }
import ./notices
import ./pulling
import ./ranking { Outbreak, Ranked }
import ./wording {
  any_of, cells, counts, indented_table, inspected_counts, listed, names, paragraph,
}

// Every suspect and partial suspect is shown, and this many of the others, with any that tie with
// the last.
const less_likely_shown = 5

// How many batches with unexplained spoiled bags are named.
const strays_shown = 10

// Unexplained losses of more than one bag in this many get a warning.
const worrying_one_in = 10

// The farmer has dealt with everything that was made and seeded before `since`.
pub fn trace(records: Farm, since: time.Date? = none) -> Text {
  sections(records, ranking.outbreaks(records), since).join("\n")
}

fn sections(records: Farm, outbreaks: [Outbreak], since: time.Date?) -> List<Text> {
  claim every outbreak in outbreaks {
    if not pulling.is_old(records, outbreak, since) {
      tells_of(result, records, outbreak, notices.surely_exposed(records, outbreaks))
    }
  }

  claim every outbreak in outbreaks {
    if pulling.is_old(records, outbreak, since) { result.has(old_paragraph(records, outbreak)) }
  }

  // Whatever the date, the report begins and ends the same way.
  claim result.first() == summary(records, outbreaks)
  claim result.ends_with(closing_paragraphs(records, outbreaks))

  claim if not pulling.to_pull(records, outbreaks, since).is_empty() {
    result.has(to_pull_section(records, pulling.to_pull(records, outbreaks, since)))
  }

  likely_to_spoil = notices.surely_exposed(records, outbreaks)
  var all: List<Text> = [summary(records, outbreaks)]
  var old_paragraphs = List<Text>()
  for at, outbreak in outbreaks {
    invariant every done in outbreaks[..at] {
      if not pulling.is_old(records, done, since) { tells_of(all, records, done, likely_to_spoil) }
    }

    invariant every done in outbreaks[..at] {
      if pulling.is_old(records, done, since) { old_paragraphs.has(old_paragraph(records, done)) }
    }

    invariant all.first() == summary(records, outbreaks)

    if pulling.is_old(records, outbreak, since) {
      old_paragraphs.push(old_paragraph(records, outbreak))
    } else {
      all += outbreak_sections(records, outbreak, at + 1 - old_paragraphs.size, likely_to_spoil)
    }
  }

  to_pull = pulling.to_pull(records, outbreaks, since)
  if not to_pull.is_empty() { all.push(to_pull_section(records, to_pull)) }
  all + old_paragraphs + closing_paragraphs(records, outbreaks)
}

// Accounts for the spoiled bags that no heading counts. Old outbreaks explain bags like any other.
fn closing_paragraphs(records: Farm, outbreaks: [Outbreak]) -> List<Text> {
  exposed = pulling.all_exposed(records, outbreaks)
  left_over = in_no_heading(records, outbreaks, exposed)
  var all = List<Text>()
  if not left_over.is_empty() { all.push(other_spoiled(records, left_over)) }
  if records.tally().spoiled > 0 { all.push(elsewhere(records, exposed)) }
  all
}

fn outbreak_sections(
  records: Farm,
  outbreak: Outbreak,
  number: Int,
  likely_to_spoil: Set<Size>,
) -> List<Text> {
  claim tells_of(result, records, outbreak, likely_to_spoil)

  var all: List<Text> = [heading(records, outbreak, number), ranking_table(records, outbreak)]
  all += notices.of(records, outbreak).map(notice => notice.in_full(records, likely_to_spoil))
  all + outbreak.suspected().keys().map(source => exposure.describe(records, source))
}

// Whether the sections have the outbreak's ranking, what each of its suspects exposed, and a notice
// of any tie, runs that stand out or separate causes.
spec fn tells_of(
  all: [Text],
  records: Farm,
  outbreak: Outbreak,
  likely_to_spoil: Set<Size>,
) -> Bool {
  (every source: Source {
    if outbreak.has_suspect(source) { all.has(exposure.describe(records, source)) }
  })
    and all.has(ranking_table(records, outbreak))
    and (outbreak.suspects.size < 2
      or all.has(notices.tie(records, outbreak.suspects, likely_to_spoil)))
    and (outbreak.standouts.size == 0
      or all.has(notices.not_ruled_out(outbreak).in_full(records, likely_to_spoil)))
    and every alternative in outbreak.alternatives {
      all.has(notices.separate_causes(records, alternative).in_full(records, likely_to_spoil))
    }
}

fn summary(records: Farm, outbreaks: [Outbreak]) -> Text {
  all = records.tally()
  verdict = if all.inspected() == 0 {
    "No bags have been inspected, so there's nothing to trace."
  } else if all.spoiled == 0 {
    "No bags are spoiled, so there's nothing to trace."
  } else if outbreaks.is_empty() {
    "No source stands out from the farm's ordinary losses."
  } else if outbreaks[0].strength is :weak {
    "No source stands out from the farm's ordinary losses, so these are only leads."
  } else {
    "The spoiled bags point to {outbreaks.size.with_noun("outbreak", "outbreaks")}."
  }

  paragraph("{all.total().with_noun("bag", "bags")}: {counts(all)}. {verdict}")
}

fn heading(records: Farm, outbreak: Outbreak, number: Int) -> Text {
  title = if outbreak.strength is :weak { "LEAD" } else { "OUTBREAK" }
  evidence = match outbreak.strength {
    :strong => "strong evidence"
    :moderate => "moderate evidence"
    :weak => "weak evidence, which could be chance"
  }

  paragraph("{title} {number} ({evidence}): {spoiled_bags(records, outbreak)}")
}

fn spoiled_bags(records: Farm, outbreak: Outbreak) -> Text {
  count = records.tally_of(outbreak.spoiled_batches).spoiled
  "{count.with_noun("spoiled bag", "spoiled bags")} in {names(records, outbreak.spoiled_batches)}"
}

// However old it is, an outbreak isn't pinned on one of several sources that can't be told apart.
fn old_paragraph(records: Farm, outbreak: Outbreak) -> Text {
  title = if outbreak.strength is :weak { "Old lead" } else { "Old outbreak" }
  suspects = any_of(records, outbreak.suspects.map(suspect => suspect.source))
  var text = "{title}: {spoiled_bags(records, outbreak)}, pointing to {suspects}."
  for notice in notices.of(records, outbreak) { text += " {notice.in_brief(records)}" }
  paragraph(text)
}

fn ranking_table(records: Farm, outbreak: Outbreak) -> Text {
  suspected = outbreak.suspected()
  ranked = outbreak.suspects + outbreak.less_likely
  others = outbreak.less_likely.filter(other => not suspected.has(other.source))
  cutoff = others.first_items(less_likely_shown).last()?.score
  leader = Set.of(records.exposed_by(ranked[0].source))
  var rows: List<List<Text>> = [
    [
      "Rank",
      "Source",
      "Verdict",
      "Score",
      "Spoiled",
      "Healthy",
      "Unknown",
      "Compared with the first",
    ],
  ]

  var rank = 1
  for at, Ranked { source, score } in ranked {
    if at > 0 and score < ranked[at - 1].score { rank = at + 1 }
    if cutoff is some(least) and score < least and not suspected.has(source) { continue }
    exposed = records.exposed_by(source)
    verdict = if at < outbreak.suspects.size {
      "suspect"
    } else if suspected.has(source) {
      "partial suspect"
    } else {
      "less likely"
    }

    comparison = if at == 0 { "" } else { compare(records, Set.of(exposed), leader) }
    rows.push(
      ["{rank}", records.label(source), verdict, "{score}"]
        + cells(records.tally_of(exposed))
        + [comparison]
    )
  }

  indented_table(rows, [:right, :left, :left, :right, :right, :right, :right])
}

// Says how the inspected bags that one source exposes differ from the leader's.
fn compare(records: Farm, exposed: Set<Size>, leader: Set<Size>) -> Text {
  added = records.tally_of(exposed.difference(leader).keys())
  missed = records.tally_of(leader.difference(exposed).keys())
  var parts = List<Text>()
  if added.inspected() > 0 { parts.push("adds {inspected_counts(added)}") }
  if missed.inspected() > 0 { parts.push("misses {inspected_counts(missed)}") }
  if parts.is_empty() { "the same inspected bags" } else { parts.join("; ") }
}

fn to_pull_section(records: Farm, to_pull: Set<Size>) -> Text {
  var text = "TO PULL OR CHECK: all that any suspect exposed\n"
  for (kind, batches) in by_kind(records, to_pull) {
    text += paragraph("{kind.name}: {names(records, batches)}", "  ")
  }

  text
}

// Sorts the batches under the kinds that have any.
fn by_kind(records: Farm, batches: Set<Size>) -> List<(Kind, List<Size>)> {
  claim every at in 0..records.batches.size {
    batches.has(at) == any group in result { group.1.has(at) }
  }

  in_order = batches.keys().sorted()
  var groups = List<(Kind, List<Size>)>()
  for next, kind in Kind.all {
    invariant every group in groups {
      every at in group.1 { batches.has(at) }
    }

    invariant every at in in_order {
      if at < records.batches.size and Kind.all[..next].has(records.batches[at].kind) {
        any group in groups { group.1.has(at) }
      }
    }

    of_kind = in_order.filter(at => records.batches[at].kind == kind)
    if not of_kind.is_empty() { groups.push((kind, of_kind)) }
  }

  groups
}

// Returns the exposed batches whose spoiled bags no heading counts, such as those that two
// outbreaks share.
fn in_no_heading(records: Farm, outbreaks: [Outbreak], exposed: Set<Size>) -> List<Size> {
  counted = Set.of(outbreaks.flat_map(outbreak => outbreak.spoiled_batches))
  exposed.difference(counted).keys().filter(at => records.batches[at].tally.spoiled > 0).sorted()
}

fn other_spoiled(records: Farm, batches: [Size]) -> Text {
  spoiled = records.tally_of(batches).spoiled.with_commas()
  paragraph("Other spoiled bags that a suspect exposed: {spoiled} in {names(records, batches)}.")
}

// Accounts for the bags that no suspect exposed, which are what the suspects were compared with.
fn elsewhere(records: Farm, exposed: Set<Size>) -> Text {
  others = List.filled_by(records.batches.size, at => Size(at)).filter(at => not exposed.has(at))
  tally = records.tally_of(others)
  if tally.inspected() == 0 {
    return paragraph(
      "The suspects exposed every inspected bag, so there's nothing to compare them with. A cause that isn't in the records, such as the room's air, would look the same."
    )
  }

  spoiled = others.filter(at => records.batches[at].tally.spoiled > 0)
  var text = "Bags that no suspect exposed: {counts(tally)}."
  if not spoiled.is_empty() {
    text += " The spoiled ones are in {worst_of(records, spoiled)}."
  }

  if tally.spoiled > 1 and tally.spoiled * worrying_one_in > tally.inspected() {
    text += " That's more than 1 in {worrying_one_in}, so look for a cause that the whole farm shares."
  }

  paragraph(text)
}

// A large farm has a stray spoiled bag in most of its batches, so only the worst are named.
fn worst_of(records: Farm, spoiled: [Size]) -> Text {
  worst = spoiled.sorted_by(at => -records.batches[at].tally.spoiled)
  var items = worst.first_items(strays_shown)
    .map(at => "{records.batches[at].name} ({records.batches[at].tally.spoiled})")
  if worst.size > strays_shown {
    items.push((worst.size - strays_shown).with_noun("other batch", "other batches"))
  }

  listed(items)
}
