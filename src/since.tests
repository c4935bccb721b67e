// Tests --since, on farms whose outbreaks the farmer has dealt with. The real main runs on a few,
// and the reports of many made-up ones are read back.
import random
import time
import server/scenarios { CommandResult, run_command }
import ./commands { check_trace_since, with_farm }
import ./printed {
  Parts, Printed, causes_ending, names_to_pull, read_outbreaks, read_parts, standouts_ending,
  unwrapped,
}
import ./report
import ./tangled { Tangle, march, without_noun }

// In both farms, R1 spoiled bags that were made on 2026-02-02, and R3 some from 2026-04-27.
const one_old = embed "../test/since/one_old/"
const two_runs = embed "../test/since/two_runs/"

test "an old outbreak follows the list to pull, and the other is numbered 1" with scenarios {
  check_trace_since(one_old, "2026-04-01")
}

test "a batch that was made on the day itself isn't old" with scenarios {
  check_trace_since(two_runs, "2026-02-02")
}

test "if every outbreak is old, there's no list to pull" with scenarios {
  check_trace_since(two_runs, "2026-04-28")
}

const newer_grain = embed "../test/since/newer_grain/"

test "one newer lot of grain keeps an outbreak in full, with all its batches" with scenarios {
  check_trace_since(newer_grain, "2026-04-01")
}

// G9 and B4 were entered unseeded in March, and seeded in April. B6 was seeded on March 31.
const seeded_later = embed "../test/since/seeded_later/"

test "a batch that was seeded on or after the day keeps its outbreak in full" with scenarios {
  check_trace_since(seeded_later, "2026-04-01")
}

const dated_source = embed "../test/since/dated_source/"

test "an old outbreak can have a dated source, and its paragraph is wrapped" with scenarios {
  check_trace_since(dated_source, "2026-03-03")
}

const lead = embed "../test/since/lead/"

test "an old lead isn't called an outbreak" with scenarios { check_trace_since(lead, "2026-04-01") }

test "any real date is allowed, however far off" with scenarios {
  (date, like) = each(("0001-01-01", ""), ("2024-02-29", ""), ("9999-12-31", " --since 2026-04-28"))
  with_farm(two_runs, () => {
    traced = run_command("trace farm --since {date}")
    expect traced.exit_code == 0 and traced == run_command("trace farm{like}")
  })
}

test "anything but a real date exits with 2, and names the option" with scenarios {
  option = each(
    "--since 2026-02-30",
    "--since 2026-02-29",
    "--since 2026-13-01",
    "--since 2026-3-31",
    "--since 20260331",
    "--since 31/03/2026",
    "--since +2026-03-31",
    "--since -2026-03-31",
    "--since 12026-03-31",
    "--since 2026-03-31T10:00",
    "--since yesterday",
    "--since=",
    "--since",
  )
  with_farm(one_old, () => {
    refused = run_command("trace farm {option}")
    expect refused.exit_code == 2 and refused.stdout == "" and refused.stderr.contains("--since")
  })
}

test "exposed doesn't take the option" with scenarios {
  with_farm(one_old, () => {
    refused = run_command("exposed farm R1 --since 2026-04-01")
    expect refused.exit_code == 2 and refused.stdout == "" and refused.stderr.contains("--since")
  })
}

fn trace_since(tangle: Tangle, day: Int) -> Text {
  since = time.Date.parse(march(day)) else panic("the day is in March")
  report.trace(tangle.load(), since)
}

// Returns the batches that have a row in transfers.csv from that day on.
fn worked_on_since(tangle: Tangle, day: Int) -> Set<Text> {
  newer = tangle.made.filter(batch => ((batch.days + batch.entered).max() else 1) >= day)
  Set.of(newer.map(batch => batch.name))
}

fn all_exposed(tangle: Tangle, outbreak: Printed) -> Set<Text> {
  Set.of(outbreak.listed().flat_map(label => tangle.exposed(without_noun(label)).keys()))
}

// Checks an old outbreak's paragraph against what's printed of it without a date.
fn check_old_paragraph(paragraph: Str, outbreak: Printed) {
  title = if outbreak.heading.starts_with("LEAD") { "Old lead" } else { "Old outbreak" }
  bags = outbreak.heading.cut_text(": ").1 else panic("a heading has a colon")
  suspects = outbreak.suspects().map(row => row.label).join(" or ")
  var expected = "{title}: {bags}, pointing to {suspects}."
  if outbreak.tie() is not none { expected += " The records can't tell them apart." }
  for section in outbreak.sections {
    (notice, some(causes)) = section.cut_text(":\n") else continue
    if not [causes_ending, standouts_ending].any(ending => unwrapped(section).contains(ending)) {
      continue
    }

    expected += " {unwrapped(notice)}: {causes.lines().map(line => line.trim()).join("; ")}."
  }

  expect paragraph == expected
  expect outbreak.listed().all(label => paragraph.contains(label))
}

// Works out from the report without a date, and from the rows, what the report with one should be.
fn check_against_plain(tangle: Tangle, plain: Str, day: Int) -> Parts {
  text = trace_since(tangle, day)
  before = read_parts(plain)
  after = read_parts(text)
  var in_full = List<List<Text>>(), to_pull = Set<Text>(), old_count = 0
  for at, outbreak in read_outbreaks(plain) {
    if all_exposed(tangle, outbreak).has_any(worked_on_since(tangle, day)) {
      in_full.push(before.in_full[at])
      to_pull.add_all(all_exposed(tangle, outbreak))
    } else {
      check_old_paragraph(after.old_paragraphs[old_count], outbreak)
      old_count += 1
    }
  }

  expect after.in_full == in_full and after.old_paragraphs.size == old_count
  expect names_to_pull(text).sorted() == to_pull.keys().sorted()
  expect after.summary == before.summary and after.closing == before.closing
  if old_count == 0 { expect text == plain }

  // Nothing that the farmer hasn't dealt with has come off the list.
  newer = Set.of(names_to_pull(plain)).intersection(worked_on_since(tangle, day))
  expect Set.of(names_to_pull(text)).has_all(newer)
  after
}

test "a date cuts down exactly the old outbreaks and leads, and changes nothing else" {
  var reached = Map<Text, Int>()
  for seed in 0..300 {
    tangle = tangled.often_lightly_spoiled(seed, seed % 5 > 0)
    plain = report.trace(tangle.load())
    for day in 1..=6 {
      Parts { in_full, old_paragraphs, .. } = check_against_plain(tangle, plain, day)
      if old_paragraphs.size > 0 and in_full.size > 0 { reached.increment("old beside new") }
      for sign in ["Old lead", "tell them apart", "separate causes"] {
        if old_paragraphs.any(paragraph => paragraph.contains(sign)) { reached.increment(sign) }
      }
    }
  }

  // These farms have to go on reaching each of those cases.
  expect reached.size == 4 and reached.all((_, count) => count >= 20)
}

test "every row of a batch counts toward its age, with or without a parent" {
  for seed in 0..100 {
    var tangle = tangled.often_lightly_spoiled(seed, seed % 5 > 0), rng = random.new(seed)
    for edit batch in tangle.made {
      if rng.chance(0.2) { batch.entered.push(rng.between(1, 7)) }
    }

    plain = report.trace(tangle.load())
    for day in 1..=8 { _ = check_against_plain(tangle, plain, day) }
  }
}
