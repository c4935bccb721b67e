// Tests farms where everyone's ancestor outscores the runs that failed. The real main runs on a
// few, and for many made-up ones the rule is worked out again from the rows.
import server/scenarios
import ./bags { Tally }
import ./commands { check_trace, check_trace_since }
import ./printed {
  Printed, causes_ending, names_to_pull, read_outbreaks, standouts_ending, words_after_colon,
}
import ./report
import ./tangled { Tangle, without_noun }

const four_runs = embed "../test/standouts/four_runs/"

test "runs that lost every bag are partial suspects, and all that they held is to be pulled"
    with scenarios {
  check_trace(four_runs)
}

test "an old outbreak names the runs that stand out" with scenarios {
  check_trace_since(four_runs, "2026-04-01")
}

const uneven_losses = embed "../test/standouts/uneven_losses/"

test "one failed run stands out from uneven everyday losses" with scenarios {
  check_trace(uneven_losses)
}

// In both farms R1 lost 5 of 9 bags, R2 only four, and R3 only half.
const a_quarter = embed "../test/standouts/a_quarter/"
const over_a_quarter = embed "../test/standouts/over_a_quarter/"

test "a quarter of the outbreak's other bags may be spoiled" with scenarios {
  check_trace(a_quarter)
}

test "with one more spoiled, no run is suspected" with scenarios { check_trace(over_a_quarter) }

const beside_causes = embed "../test/standouts/beside_causes/"

test "a run that stands out comes after the separate causes, even in an old outbreak"
    with scenarios {
  check_trace(beside_causes)
  check_trace_since(beside_causes, "2026-02-02")
}

test "however many runs fail, all that they held is to be pulled" {
  for seed in 0..300 {
    tangle = Tangle.broken_cooker(seed)
    to_pull = Set.of(names_to_pull(report.trace(tangle.load())))
    for batch in tangle.made.filter(batch => batch.bags.spoiled > batch.bags.healthy) {
      expect to_pull.has_all(tangle.exposed(batch.runs[0]))
    }
  }
}

// Works out from the rows which runs stand out in an outbreak or lead, in order.
fn runs_that_stand_out(tangle: Tangle, outbreak: Printed) -> List<Text> {
  if outbreak.heading.starts_with("LEAD") { return [] }
  in_heading = Set.of(words_after_colon(outbreak.heading))
  Set.of(tangle.made.flat_map(batch => batch.runs)).keys().sorted().filter(run => {
    bags = tangle.bags_in(tangle.exposed(run))
    outbreak.suspects().all(row => row.name != run)
      and tangle.bags_in(tangle.exposed(run).intersection(in_heading)).spoiled >= 5
      and bags.spoiled > bags.healthy
  })
}

// Checks an outbreak's notice of the runs that stand out, and returns which case it was.
fn check_standouts(tangle: Tangle, outbreak: Printed) -> Text {
  runs = runs_that_stand_out(tangle, outbreak)
  others = Set.of(outbreak.suspects().flat_map(row => tangle.exposed(row.name).keys()))
    .difference(Set.of(runs.flat_map(run => tangle.exposed(run).keys())))
  Tally { spoiled, healthy, .. } = tangle.bags_in(others)
  lines = outbreak.lines_after(standouts_ending)
  if runs.is_empty() or spoiled + healthy < 10 or 3 * spoiled > healthy {
    expect lines == []
    return if runs.is_empty() {
      "no run"
    } else if 3 * spoiled > healthy {
      "too spoiled"
    } else {
      "too few"
    }
  }

  causes = outbreak.lines_after(causes_ending).flat_map(line => line)
  groups = runs
    .filter(run => not causes.has("sterilizer run {run}"))
    .map(run => tangle.sources().filter(other => tangle.evidence(other) == tangle.evidence(run)))
  expected = Set.of(groups.map(group => tangle.sources_in_order(group))).keys()
  expect lines.map(line => line.map(label => without_noun(label))) == expected

  added = lines.flat_map(line => line)
  expect outbreak.listed().ends_with(added)
  expect outbreak.ranking.all(row => not added.has(row.label) or row.verdict == "partial suspect")
  if added.is_empty() { return "already suspected" }
  last_notice = outbreak.sections.last_where(section => section.starts_with("The records can't"))
  expect last_notice?.contains(standouts_ending) == true
  if causes.is_empty() { "added" } else { "added to separate causes" }
}

test "exactly the runs that stand out from mostly healthy bags are added, with their look-alikes" {
  set_time_limit(120s)
  var reached = Map<Text, Int>()
  for seed in 0..1000 {
    tangle = if seed % 25 == 0 {
      Tangle.broken_cooker(seed)
    } else {
      tangled.patternless_crossed_or_dated(seed, seed % 3 == 0)
    }

    for outbreak in read_outbreaks(report.trace(tangle.load())) {
      reached.increment(check_standouts(tangle, outbreak))
    }
  }

  // These farms have to go on reaching each case.
  expect reached.size == 6 and reached.all((_, count) => count >= 3)
}
