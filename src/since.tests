// Runs the real main with --since, on farms whose outbreaks the farmer has dealt with.
import server/scenarios { CommandResult, run_command }
import ./commands { check_trace_since, with_farm }

// In both farms, R1 spoiled bags that were made on 2026-02-02, and R3 some from 2026-04-27.
const one_old = embed "../test/since/one_old/"
const two_runs = embed "../test/since/two_runs/"

test "an old outbreak follows the list to pull, and the other is numbered 1" with scenarios {
  check_trace_since(one_old, "2026-04-01")
}

test "a batch that was made on the day itself isn't old" with scenarios {
  check_trace_since(two_runs, "2026-02-02")
}

test "if every outbreak is old, there's no list to pull" with scenarios {
  check_trace_since(two_runs, "2026-04-28")
}

const newer_grain = embed "../test/since/newer_grain/"

test "one newer lot of grain keeps an outbreak in full, with all its batches" with scenarios {
  check_trace_since(newer_grain, "2026-04-01")
}

// G9 and B4 were entered unseeded in March, and seeded in April. B6 was seeded on March 31.
const seeded_later = embed "../test/since/seeded_later/"

test "a batch that was seeded on or after the day keeps its outbreak in full" with scenarios {
  check_trace_since(seeded_later, "2026-04-01")
}

const dated_source = embed "../test/since/dated_source/"

test "an old outbreak can have a dated source, and its paragraph is wrapped" with scenarios {
  check_trace_since(dated_source, "2026-03-03")
}

const lead = embed "../test/since/lead/"

test "an old lead isn't called an outbreak" with scenarios { check_trace_since(lead, "2026-04-01") }

test "any real date is allowed, however far off" with scenarios {
  (date, like) = each(("0001-01-01", ""), ("2024-02-29", ""), ("9999-12-31", " --since 2026-04-28"))
  with_farm(two_runs, () => {
    traced = run_command("trace farm --since {date}")
    expect traced.exit_code == 0 and traced == run_command("trace farm{like}")
  })
}

test "anything but a real date exits with 2, and names the option" with scenarios {
  option = each(
    "--since 2026-02-30",
    "--since 2026-02-29",
    "--since 2026-13-01",
    "--since 2026-3-31",
    "--since 20260331",
    "--since 31/03/2026",
    "--since +2026-03-31",
    "--since -2026-03-31",
    "--since 12026-03-31",
    "--since 2026-03-31T10:00",
    "--since yesterday",
    "--since=",
    "--since",
  )
  with_farm(one_old, () => {
    refused = run_command("trace farm {option}")
    expect refused.exit_code == 2 and refused.stdout == "" and refused.stderr.contains("--since")
  })
}

test "exposed doesn't take the option" with scenarios {
  with_farm(one_old, () => {
    refused = run_command("exposed farm R1 --since 2026-04-01")
    expect refused.exit_code == 2 and refused.stdout == "" and refused.stderr.contains("--since")
  })
}
