// Reads the printed report back as a farmer would, and checks it against the farm's rows.
import random
import time
import ./bags { Tally }
import ./report
import ./tangled { Tangle, march, without_noun }

// A row of a ranking. `label` is as in "sterilizer run R2", and `name` is that without its noun.
pub data Row { rank: Text, label: Text, name: Text, verdict: Text, score: Text, counts: Text }

// An outbreak's heading and ranking, and the sections between that and the next outbreak's.
pub data Printed { heading: Text, ranking: List<Row>, sections: List<Text> = [] }

pub fn read_cells(line: Str) -> List<Text> {
  line.split_text("  ").list().map(cell => "{cell.trim()}").filter(cell => not cell.is_empty())
}

pub fn unwrapped(text: Str) -> Text { text.words().list().join(" ") }

fn read_row(line: Str) -> Row {
  [rank, label, verdict, score, spoiled, healthy, unknown, ..] =
    read_cells(line) else panic("a short row")
  name = without_noun(label)
  Row { rank, label, name, verdict, score, counts: "{spoiled} {healthy} {unknown}" }
}

pub fn read_outbreaks(text: Str) -> List<Printed> {
  var outbreaks = List<Printed>()
  sections = text.split_text("\n\n").list()
  for at, section in sections {
    if section.starts_with("  Rank") {
      rows = section.lines()[1..].map(line => read_row(line))
      outbreaks.push(Printed { heading: unwrapped(sections[at - 1]), ranking: rows })
    } else if not outbreaks.is_empty() {
      outbreaks[outbreaks.size - 1].sections.push(section)
    }
  }

  outbreaks
}

pub fn Printed.suspected(self) -> List<Row> { @ranking.filter(row => row.verdict != "less likely") }

pub fn Printed.suspects(self) -> List<Row> { @ranking.filter(row => row.verdict == "suspect") }

pub fn Printed.tie(self) -> Text? {
  @sections.first_where(section => unwrapped(section).contains(" apart: "))
}

pub fn Printed.section(self, opening: Str) -> Text? {
  @sections.first_where(section => unwrapped(section).starts_with(opening))
}

// These two are how a report gives bags in a table, and in a sentence.
pub fn in_figures(bags: Tally) -> Text { "{bags.spoiled} {bags.healthy} {bags.unknown}" }

pub fn in_words(bags: Tally) -> Text {
  "{bags.spoiled} spoiled, {bags.healthy} healthy, {bags.unknown} unknown."
}

pub fn names_to_pull(text: Str) -> List<Text> {
  list = text.split_text("\n\n").list().first_where(section => section.starts_with("TO PULL"))
    else return []
  words = list.lines()[1..].join(" ").replace(",", "").words().list().map(word => "{word}")
  words.filter(word => word != "and" and not word.ends_with(":"))
}

// Returns the words after a paragraph's first colon, without their punctuation.
pub fn words_after_colon(paragraph: Str) -> List<Text> {
  rest = paragraph.cut(':').1 else panic("the paragraph has no colon")
  rest.replace(",", "").replace(".", "").words().map(word => "{word}")
}

pub const causes_ending = " separate causes, which together fit nearly as well:"
pub const standouts_ending = " since the outbreak's other bags mostly stayed healthy:"

// Returns the labels on each line of the notices that end in these words.
pub fn Printed.lines_after(self, ending: Str) -> List<List<Text>> {
  @sections
    .filter(section => unwrapped(section).contains(ending))
    .flat_map(notice => notice.lines().map(line => "{line}"))
    .filter(line => line.starts_with("  "))
    .map(line => line.trim().split_text(" or ").list().map(label => "{label}"))
}

fn Row.is_dated(self) -> Bool { @name.contains(" from ") }

test "no earlier date with a suspect's inspected bags has work that isn't to be pulled" {
  var verdicts = Map<Text, Int>()
  for seed in 0..1000 {
    tangle = tangled.often_lightly_spoiled(seed, true)
    text = report.trace(tangle.load())
    to_pull = Set.of(names_to_pull(text))
    for row in read_outbreaks(text).flat_map(outbreak => outbreak.suspected()) {
      if not row.is_dated() { continue }
      verdicts.increment(if text.contains("LEAD") { "lead" } else { row.verdict })
      batch = row.name.cut(' ').0
      for day in tangle.days_of(batch) {
        other = "{batch} from {day}"
        if tangle.evidence(other) == tangle.evidence(row.name) {
          expect to_pull.has_all(tangle.exposed(other))
        }
      }
    }
  }

  // These farms have to go on giving dated suspects, partial suspects and leads.
  expect verdicts.size == 3 and verdicts.all((_, count) => count >= 20)
}

test "runs come first and dated sources last, among equal scores and the candidates for a cause" {
  for seed in 0..1000 {
    tangle = tangled.often_lightly_spoiled(seed, true)
    for outbreak in read_outbreaks(report.trace(tangle.load())) {
      for _, tied in outbreak.ranking.group_by(row => row.score) {
        names = tied.map(row => row.name)
        expect names == tangle.sources_in_order(names)
      }

      for cause in outbreak.lines_after(causes_ending) {
        names = cause.map(label => without_noun(label))
        expect names == tangle.sources_in_order(names)
      }
    }
  }
}

fn trace_since(tangle: Tangle, day: Int) -> Text {
  since = time.Date.parse(march(day)) else panic("the day is in March")
  report.trace(tangle.load(), since)
}

// Returns the batches that have a row in transfers.csv from that day on.
fn worked_on_since(tangle: Tangle, day: Int) -> Set<Text> {
  newer = tangle.made.filter(batch => ((batch.days + batch.entered).max() else 1) >= day)
  Set.of(newer.map(batch => batch.name))
}

// Returns the labels of the sources that have exposure lists. The ranking can lack one, if it's a
// separate cause that exposed only another outbreak's spoiled bags.
fn Printed.listed(self) -> List<Text> {
  @sections
    .filter_map(section => section.strip_prefix("Exposed by "))
    .map(rest => "{rest.cut(':').0}")
}

fn Printed.exposed(self, tangle: Tangle) -> Set<Text> {
  Set.of(@listed().flat_map(label => tangle.exposed(without_noun(label)).keys()))
}

// A report's sections, unwrapped. Each of `in_full` has one outbreak's, from its heading on.
data Parts {
  summary: Text,
  in_full: List<List<Text>> = [],
  old_paragraphs: List<Text> = [],
  closing: List<Text> = [],
}

// Takes the numbers out of the headings, and checks them and the order of the parts.
fn read_parts(text: Str) -> Parts {
  sections = text.split_text("\n\n").map(section => unwrapped(section))
  var parts = Parts { summary: sections[0] }, has_list = false
  for section in sections[1..] {
    if ["Other spoiled", "Bags that no", "The suspects"].any(start => section.starts_with(start)) {
      parts.closing.push(section)
      continue
    }

    expect parts.closing.is_empty()
    if section.starts_with("Old ") {
      parts.old_paragraphs.push(section)
      continue
    }

    expect parts.old_paragraphs.is_empty() and not has_list
    if section.starts_with("TO PULL") {
      has_list = true
    } else if section.starts_with("OUTBREAK") or section.starts_with("LEAD") {
      (title, some(rest)) =
        section.cut_text(" {parts.in_full.size + 1} (") else panic("a heading is misnumbered")
      parts.in_full.push(["{title} ({rest}"])
    } else {
      parts.in_full[parts.in_full.size - 1].push(section)
    }
  }

  expect has_list == not parts.in_full.is_empty()
  parts
}

// Checks an old outbreak's paragraph against what's printed of it without a date.
fn check_old_paragraph(paragraph: Str, outbreak: Printed) {
  title = if outbreak.heading.starts_with("LEAD") { "Old lead" } else { "Old outbreak" }
  bags = outbreak.heading.cut_text(": ").1 else panic("a heading has a colon")
  suspects = outbreak.suspects().map(row => row.label).join(" or ")
  var expected = "{title}: {bags}, pointing to {suspects}."
  if outbreak.tie() is not none { expected += " The records can't tell them apart." }
  for section in outbreak.sections {
    (notice, some(causes)) = section.cut_text(":\n") else continue
    if not [causes_ending, standouts_ending].any(ending => unwrapped(section).contains(ending)) {
      continue
    }

    expected += " {unwrapped(notice)}: {causes.lines().map(line => line.trim()).join("; ")}."
  }

  expect paragraph == expected
  expect outbreak.listed().all(label => paragraph.contains(label))
}

// Works out from the report without a date, and from the rows, what the report with one should be.
fn check_since(tangle: Tangle, plain: Str, day: Int) -> Parts {
  text = trace_since(tangle, day)
  before = read_parts(plain)
  after = read_parts(text)
  var in_full = List<List<Text>>(), to_pull = Set<Text>(), old_count = 0
  for at, outbreak in read_outbreaks(plain) {
    if outbreak.exposed(tangle).has_any(worked_on_since(tangle, day)) {
      in_full.push(before.in_full[at])
      to_pull.add_all(outbreak.exposed(tangle))
    } else {
      check_old_paragraph(after.old_paragraphs[old_count], outbreak)
      old_count += 1
    }
  }

  expect after.in_full == in_full and after.old_paragraphs.size == old_count
  expect names_to_pull(text).sorted() == to_pull.keys().sorted()
  expect after.summary == before.summary and after.closing == before.closing
  if old_count == 0 { expect text == plain }

  // Nothing that the farmer hasn't dealt with has come off the list.
  newer = Set.of(names_to_pull(plain)).intersection(worked_on_since(tangle, day))
  expect Set.of(names_to_pull(text)).has_all(newer)
  after
}

test "a date cuts down exactly the old outbreaks and leads, and changes nothing else" {
  var reached = Map<Text, Int>()
  for seed in 0..300 {
    tangle = tangled.often_lightly_spoiled(seed, seed % 5 > 0)
    plain = report.trace(tangle.load())
    for day in 1..=6 {
      Parts { in_full, old_paragraphs, .. } = check_since(tangle, plain, day)
      if old_paragraphs.size > 0 and in_full.size > 0 { reached.increment("old beside new") }
      for sign in ["Old lead", "tell them apart", "separate causes"] {
        if old_paragraphs.any(paragraph => paragraph.contains(sign)) { reached.increment(sign) }
      }
    }
  }

  // These farms have to go on reaching each of those cases.
  expect reached.size == 4 and reached.all((_, count) => count >= 20)
}

test "every row of a batch counts toward its age, with or without a parent" {
  for seed in 0..100 {
    var tangle = tangled.often_lightly_spoiled(seed, seed % 5 > 0), rng = random.new(seed)
    for edit batch in tangle.made {
      if rng.chance(0.2) { batch.entered.push(rng.between(1, 7)) }
    }

    plain = report.trace(tangle.load())
    for day in 1..=8 { _ = check_since(tangle, plain, day) }
  }
}

test "however many runs fail, all that they held is to be pulled" {
  for seed in 0..300 {
    tangle = Tangle.broken_cooker(seed)
    to_pull = Set.of(names_to_pull(report.trace(tangle.load())))
    for batch in tangle.made.filter(batch => batch.bags.spoiled > batch.bags.healthy) {
      expect to_pull.has_all(tangle.exposed(batch.runs[0]))
    }
  }
}

// Works out from the rows which runs stand out in an outbreak or lead, in order.
fn runs_that_stand_out(tangle: Tangle, outbreak: Printed) -> List<Text> {
  if outbreak.heading.starts_with("LEAD") { return [] }
  in_heading = Set.of(words_after_colon(outbreak.heading))
  Set.of(tangle.made.flat_map(batch => batch.runs)).keys().sorted().filter(run => {
    bags = tangle.bags_in(tangle.exposed(run))
    outbreak.suspects().all(row => row.name != run)
      and tangle.bags_in(tangle.exposed(run).intersection(in_heading)).spoiled >= 5
      and bags.spoiled > bags.healthy
  })
}

// Checks an outbreak's notice of the runs that stand out, and returns which case it was.
fn check_standouts(tangle: Tangle, outbreak: Printed) -> Text {
  runs = runs_that_stand_out(tangle, outbreak)
  others = Set.of(outbreak.suspects().flat_map(row => tangle.exposed(row.name).keys()))
    .difference(Set.of(runs.flat_map(run => tangle.exposed(run).keys())))
  Tally { spoiled, healthy, .. } = tangle.bags_in(others)
  lines = outbreak.lines_after(standouts_ending)
  if runs.is_empty() or spoiled + healthy < 10 or 3 * spoiled > healthy {
    expect lines == []
    return if runs.is_empty() {
      "no run"
    } else if 3 * spoiled > healthy {
      "too spoiled"
    } else {
      "too few"
    }
  }

  causes = outbreak.lines_after(causes_ending).flat_map(line => line)
  groups = runs
    .filter(run => not causes.has("sterilizer run {run}"))
    .map(run => tangle.sources().filter(other => tangle.evidence(other) == tangle.evidence(run)))
  expected = Set.of(groups.map(group => tangle.sources_in_order(group))).keys()
  expect lines.map(line => line.map(label => without_noun(label))) == expected

  added = lines.flat_map(line => line)
  expect outbreak.listed().ends_with(added)
  expect outbreak.ranking.all(row => not added.has(row.label) or row.verdict == "partial suspect")
  if added.is_empty() { return "already suspected" }
  last_notice = outbreak.sections.last_where(section => section.starts_with("The records can't"))
  expect last_notice?.contains(standouts_ending) == true
  if causes.is_empty() { "added" } else { "added to separate causes" }
}

test "exactly the runs that stand out from mostly healthy bags are added, with their look-alikes" {
  set_time_limit(120s)
  var reached = Map<Text, Int>()
  for seed in 0..1000 {
    tangle = if seed % 25 == 0 {
      Tangle.broken_cooker(seed)
    } else {
      tangled.patternless_crossed_or_dated(seed, seed % 3 == 0)
    }

    for outbreak in read_outbreaks(report.trace(tangle.load())) {
      reached.increment(check_standouts(tangle, outbreak))
    }
  }

  // These farms have to go on reaching each case.
  expect reached.size == 6 and reached.all((_, count) => count >= 3)
}
