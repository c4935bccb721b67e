// Reads a printed report back as a farmer would. The tests that use it are with their features.
import ./bags { Tally }
import ./tangled { without_noun }

// The words that end the sentence of each notice that lists partial suspects.
pub const causes_ending = " separate causes, which together fit nearly as well:"
pub const standouts_ending = " since the outbreak's other bags mostly stayed healthy:"

// A row of a ranking. `label` is as in "sterilizer run R2", and `name` is that without its noun.
pub data Row { rank: Text, label: Text, name: Text, verdict: Text, score: Text, counts: Text }

// An outbreak's heading and ranking, and the sections between that and the next outbreak's.
pub data Printed { heading: Text, ranking: List<Row>, sections: List<Text> = [] }

fn read_row(line: Str) -> Row {
  [rank, label, verdict, score, spoiled, healthy, unknown, ..] =
    read_cells(line) else panic("a short row")
  name = without_noun(label)
  Row { rank, label, name, verdict, score, counts: "{spoiled} {healthy} {unknown}" }
}

pub fn read_outbreaks(text: Str) -> List<Printed> {
  var outbreaks = List<Printed>()
  sections = text.split_text("\n\n").list()
  for at, section in sections {
    if section.starts_with("  Rank") {
      rows = section.lines()[1..].map(line => read_row(line))
      outbreaks.push(Printed { heading: unwrapped(sections[at - 1]), ranking: rows })
    } else if not outbreaks.is_empty() {
      outbreaks[outbreaks.size - 1].sections.push(section)
    }
  }

  outbreaks
}

pub fn Row.is_dated(self) -> Bool { @name.contains(" from ") }

pub fn Printed.suspected(self) -> List<Row> { @ranking.filter(row => row.verdict != "less likely") }

pub fn Printed.suspects(self) -> List<Row> { @ranking.filter(row => row.verdict == "suspect") }

pub fn Printed.tie(self) -> Text? {
  @sections.first_where(section => unwrapped(section).contains(" apart: "))
}

pub fn Printed.section(self, opening: Str) -> Text? {
  @sections.first_where(section => unwrapped(section).starts_with(opening))
}

// Returns the labels on each line of the notices that end in these words.
pub fn Printed.lines_after(self, ending: Str) -> List<List<Text>> {
  @sections
    .filter(section => unwrapped(section).contains(ending))
    .flat_map(notice => notice.lines().map(line => "{line}"))
    .filter(line => line.starts_with("  "))
    .map(line => line.trim().split_text(" or ").list().map(label => "{label}"))
}

// Returns the labels of the sources that have exposure lists. The ranking can lack one, if it's a
// separate cause that exposed only another outbreak's spoiled bags.
pub fn Printed.listed(self) -> List<Text> {
  @sections
    .filter_map(section => section.strip_prefix("Exposed by "))
    .map(rest => "{rest.cut(':').0}")
}

// A report's sections, unwrapped. Each of `in_full` has one outbreak's, from its heading on.
pub data Parts {
  summary: Text,
  in_full: List<List<Text>> = [],
  old_paragraphs: List<Text> = [],
  closing: List<Text> = [],
}

// Takes the numbers out of the headings, and checks them and the order of the parts.
pub fn read_parts(text: Str) -> Parts {
  sections = text.split_text("\n\n").map(section => unwrapped(section))
  var parts = Parts { summary: sections[0] }, has_list = false
  for section in sections[1..] {
    if ["Other spoiled", "Bags that no", "The suspects"].any(start => section.starts_with(start)) {
      parts.closing.push(section)
      continue
    }

    expect parts.closing.is_empty()
    if section.starts_with("Old ") {
      parts.old_paragraphs.push(section)
      continue
    }

    expect parts.old_paragraphs.is_empty() and not has_list
    if section.starts_with("TO PULL") {
      has_list = true
    } else if section.starts_with("OUTBREAK") or section.starts_with("LEAD") {
      (title, some(rest)) =
        section.cut_text(" {parts.in_full.size + 1} (") else panic("a heading is misnumbered")
      parts.in_full.push(["{title} ({rest}"])
    } else {
      parts.in_full[parts.in_full.size - 1].push(section)
    }
  }

  expect has_list == not parts.in_full.is_empty()
  parts
}

pub fn names_to_pull(text: Str) -> List<Text> {
  list = text.split_text("\n\n").list().first_where(section => section.starts_with("TO PULL"))
    else return []
  words = list.lines()[1..].join(" ").replace(",", "").words().list().map(word => "{word}")
  words.filter(word => word != "and" and not word.ends_with(":"))
}

// Returns the words after a paragraph's first colon, without their punctuation.
pub fn words_after_colon(paragraph: Str) -> List<Text> {
  rest = paragraph.cut(':').1 else panic("the paragraph has no colon")
  rest.replace(",", "").replace(".", "").words().map(word => "{word}")
}

pub fn read_cells(line: Str) -> List<Text> {
  line.split_text("  ").list().map(cell => "{cell.trim()}").filter(cell => not cell.is_empty())
}

pub fn unwrapped(text: Str) -> Text { text.words().list().join(" ") }

// These two are how a report gives bags in a table, and in a sentence.
pub fn in_figures(bags: Tally) -> Text { "{bags.spoiled} {bags.healthy} {bags.unknown}" }

pub fn in_words(bags: Tally) -> Text {
  "{bags.spoiled} spoiled, {bags.healthy} healthy, {bags.unknown} unknown."
}
