// Runs the real main on farms where everyone's ancestor outscores the runs that failed.
import server/scenarios
import ./commands { check_trace, check_trace_since }

const four_runs = embed "../test/standouts/four_runs/"

test "runs that lost every bag are partial suspects, and all that they held is to be pulled"
    with scenarios {
  check_trace(four_runs)
}

test "an old outbreak names the runs that stand out" with scenarios {
  check_trace_since(four_runs, "2026-04-01")
}

const uneven_losses = embed "../test/standouts/uneven_losses/"

test "one failed run stands out from uneven everyday losses" with scenarios {
  check_trace(uneven_losses)
}

// In both farms R1 lost 5 of 9 bags, R2 only four, and R3 only half.
const a_quarter = embed "../test/standouts/a_quarter/"
const over_a_quarter = embed "../test/standouts/over_a_quarter/"

test "a quarter of the outbreak's other bags may be spoiled" with scenarios {
  check_trace(a_quarter)
}

test "with one more spoiled, no run is suspected" with scenarios { check_trace(over_a_quarter) }

const beside_causes = embed "../test/standouts/beside_causes/"

test "a run that stands out comes after the separate causes, even in an old outbreak"
    with scenarios {
  check_trace(beside_causes)
  check_trace_since(beside_causes, "2026-02-02")
}
