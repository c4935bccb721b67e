// Tests farms where a culture or grain went bad partway through its life. The real main runs on a
// few, and the reports of many made-up ones are read back.
import server/scenarios { CommandResult, run_command, write_file }
import ./commands { check_trace, with_farm }
import ./printed { causes_ending, names_to_pull, read_outbreaks }
import ./report
import ./tangled { without_noun }

// Oyster seeded G1, G2 and Oyster-2, and then G3, which Lion had already seeded. Oyster-2 seeded G2
// again.
const two_parents = embed "../test/dated/two_parents/"

test "a dated list goes by each transfer's own date, and has what's reached another way"
    with scenarios {
  stdout = """
    Exposed by culture Oyster from 2026-01-15: 6 batches, with 40 bags
      Batch     Kind     Date        Spoiled  Healthy  Unknown  Reached
      Oyster    culture  2026-01-05                             the source
      G2        grain    2026-01-12                             from Oyster-2
      G3        grain    2026-01-12                             from Oyster
      Oyster-2  culture  2026-01-19                             from Oyster
      B2        bags     2026-02-09        8       12        0  from G2
      B3        bags     2026-02-09        0        0       20  from G3
    Left off as earlier work: 2 batches, with 1 spoiled, 17 healthy, 2 unknown.

    """
  with_farm(two_parents, () => {
    expect run_command("exposed farm oyster --from 2026-01-15") == CommandResult { stdout }
  })
}

test "after its last transfer, a batch is listed alone" with scenarios {
  stdout = """
    Exposed by grain G1 from 2026-02-10: 1 batch, with 0 bags
      Batch  Kind   Date        Spoiled  Healthy  Unknown  Reached
      G1     grain  2026-01-12                             the source
    Left off as earlier work: 1 batch, with 1 spoiled, 17 healthy, 2 unknown.

    """
  with_farm(two_parents, () => {
    expect run_command("exposed farm G1 --from 2026-02-10") == CommandResult { stdout }
  })
}

test "up to the day of its first transfer, a date only changes the heading" with scenarios {
  date = each("1999-12-31", "2026-01-12")
  with_farm(two_parents, () => {
    stdout = run_command("exposed farm Oyster").stdout.replace("Oyster:", "Oyster from {date}:")
    expect run_command("exposed farm Oyster --from {date}") == CommandResult { stdout }
  })
}

test "a run that shares a dated batch's name isn't listed" with scenarios {
  with_farm(two_parents, () => {
    stdout = run_command("exposed farm G1 --from 2026-02-09").stdout
    write_file("farm/runs.csv", "date,run,batch\n2026-01-11,G1,G2\n")
    shared = run_command("exposed farm G1 --from 2026-02-09")
    expect shared.exit_code == 0 and shared.stdout == stdout
  })
}

test "a run or a batch of bags can't be dated" with scenarios {
  name = each("R1", "B1")
  stderr = "moldtrace: --from needs a culture or grain, and {name} is neither\n"
  with_farm(two_parents, () => {
    expect run_command("exposed farm {name} --from 2026-01-15")
      == CommandResult { exit_code: 2, stderr }
  })
}

test "a date that isn't real, or is written another way, exits with 2" with scenarios {
  date = each(
    "2026-02-29",
    "2026-13-01",
    "2026-3-31",
    "20260331",
    "31/03/2026",
    "26-03-31",
    "+2026-03-31",
    "12026-03-31",
    "2026-03-31T10:00",
    "",
  )
  with_farm(two_parents, () => {
    refused = run_command("exposed farm Oyster --from={date}")
    expect refused.exit_code == 2 and refused.stdout == "" and refused.stderr.contains("--from")
  })
}

test "an unknown name and broken records fail as they do without a date" with scenarios {
  with_farm(two_parents, () => {
    expect run_command("exposed farm R9 --from 2026-01-15")
      == CommandResult { exit_code: 2, stderr: "moldtrace: no batch or run is named R9\n" }
    write_file("farm/runs.csv", "date,run,batch\n2026-01-11,R1,G33\n")
    broken = run_command("exposed farm Oyster --from 2026-01-15")
    expect broken.exit_code == 1 and broken == run_command("exposed farm Oyster")
  })
}

const late_culture = embed "../test/dated/late_culture/"

test "a dish that went bad late is suspected from that day, and its newest work is to be pulled"
    with scenarios {
  check_trace(late_culture)
}

const uninspected_day = embed "../test/dated/uninspected_day/"

test "of two days with the same evidence the earlier is the source, so uninspected work is listed"
    with scenarios {
  check_trace(uninspected_day)
}

const uninspected_first_day = embed "../test/dated/uninspected_first_day/"

test "if nobody inspected the first day's work, the whole batch is the suspect" with scenarios {
  check_trace(uninspected_first_day)
}

const tied = embed "../test/dated/tied/"

test "a dated source can tie with a run and with another culture" with scenarios {
  check_trace(tied)
}

const late_grain = embed "../test/dated/late_grain/"

test "grain that went bad late is an outbreak of its own beside a failed run" with scenarios {
  check_trace(late_grain)
}

test "no earlier date with a suspect's inspected bags has work that isn't to be pulled" {
  var verdicts = Map<Text, Int>()
  for seed in 0..1000 {
    tangle = tangled.often_lightly_spoiled(seed, true)
    text = report.trace(tangle.load())
    to_pull = Set.of(names_to_pull(text))
    for row in read_outbreaks(text).flat_map(outbreak => outbreak.suspected()) {
      if not row.is_dated() { continue }
      verdicts.increment(if text.contains("LEAD") { "lead" } else { row.verdict })
      batch = row.name.cut(' ').0
      for day in tangle.days_of(batch) {
        other = "{batch} from {day}"
        if tangle.evidence(other) == tangle.evidence(row.name) {
          expect to_pull.has_all(tangle.exposed(other))
        }
      }
    }
  }

  // These farms have to go on giving dated suspects, partial suspects and leads.
  expect verdicts.size == 3 and verdicts.all((_, count) => count >= 20)
}

test "runs come first and dated sources last, among equal scores and the candidates for a cause" {
  for seed in 0..1000 {
    tangle = tangled.often_lightly_spoiled(seed, true)
    for outbreak in read_outbreaks(report.trace(tangle.load())) {
      for _, equals in outbreak.ranking.group_by(row => row.score) {
        names = equals.map(row => row.name)
        expect names == tangle.sources_in_order(names)
      }

      for cause in outbreak.lines_after(causes_ending) {
        names = cause.map(label => without_noun(label))
        expect names == tangle.sources_in_order(names)
      }
    }
  }
}
