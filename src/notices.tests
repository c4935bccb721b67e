// Reads the notices of ties back from the reports of made-up farms.
import ./exposure_checks { check_exposure_list }
import ./printed {
  Printed, Row, causes_ending, names_to_pull, read_cells, read_outbreaks, standouts_ending,
  unwrapped,
}
import ./report
import ./tangled { Tangle }

fn check_tie(tangle: Tangle, outbreak: Printed) {
  suspects = outbreak.suspects()
  notice = outbreak.tie()
  expect (notice is not none) == (suspects.size > 1)
  if notice is none { return }
  labels = suspects.map(row => row.label)
  are_alike = suspects.all(row => tangle.evidence(row.name) == tangle.evidence(suspects[0].name))
  reason = if are_alike {
    "they exposed exactly the same inspected bags"
  } else {
    "their scores are too close"
  }

  expect unwrapped(notice else "").starts_with(
    "The records can't tell {labels[..labels.size - 1].join(", ")} and {labels[labels.size - 1]} apart: {reason}."
  )
}

fn exposers(tangle: Tangle, outbreak: Printed, batch: Str) -> List<Row> {
  outbreak.suspects().filter(suspect => tangle.exposed(suspect.name).has(batch))
}

test "a tie lists the uninspected bags that part its suspects, unless they'd spoil either way" {
  var endings = Map<Text, Int>()
  is_dated = each(false, true)
  for seed in 0..1000 {
    tangle = tangled.often_lightly_spoiled(seed, is_dated)
    text = report.trace(tangle.load())
    all = read_outbreaks(text)
    for outbreak in all {
      notice = outbreak.tie() else continue
      others = all.filter(other => other != outbreak and not text.contains("LEAD"))
      telling = tangle.made
        .filter(batch => batch.bags.unknown > 0)
        .map(batch => batch.name)
        .filter(name => 0 < exposers(tangle, outbreak, name).size < outbreak.suspects().size)
      helpful = telling.filter(name => {
        not others.any(other => exposers(tangle, other, name) == other.suspects())
      })

      listed =
        notice.lines().filter(line => line.starts_with("  ")).map(line => read_cells(line)[0])
      expect listed == tangle.in_order(helpful)
      ending = if telling.is_empty() {
        "No uninspected bags would settle it."
      } else if helpful.is_empty() {
        "Other outbreaks exposed all the uninspected bags that could settle it."
      } else {
        "Inspecting these would help:"
      }

      expect unwrapped(notice.cut_text("\n  ").0).ends_with(ending)
      endings.increment(ending)

      // Whatever was left out here is still to be pulled.
      expect telling.all(name => names_to_pull(text).has(name))
      for suspect in outbreak.suspects() { check_exposure_list(tangle, outbreak, suspect) }
    }
  }

  // These farms have to go on reaching every ending.
  expect endings.size == 3 and endings.all((_, count) => count >= 5)
}

test "sources with the same inspected bags are suspected together, and the report says so" {
  var partial_ties = 0
  is_dated = each(false, true)
  for seed in 0..300 {
    tangle = tangled.patternless_or_dated(seed, is_dated)
    for outbreak in read_outbreaks(report.trace(tangle.load())) {
      check_tie(tangle, outbreak)
      for one in outbreak.suspected() {
        for name in tangle.sources() {
          if name == one.name or tangle.evidence(name) != tangle.evidence(one.name) { continue }
          other =
            outbreak.ranking.first_where(row => row.name == name) else panic("{name} is left out")
          expect (other.verdict, other.score) == (one.verdict, one.score)
          if one.verdict == "suspect" { continue }
          lines = outbreak.lines_after(causes_ending) + outbreak.lines_after(standouts_ending)
          expect lines.any(line => line.has(one.label) and line.has(other.label))
          partial_ties += 1
        }
      }
    }
  }

  // These farms have to go on reaching the rarer case.
  expect partial_ties > 50
}
