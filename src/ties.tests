// Traces farms where several runs, and as many cultures, exposed exactly the same inspected bags.
import server/scenarios
import ./dated { check_trace }
import ./report
import ./samples { farm_of, shelf }

const four_of_each = embed "../test/ties/four_of_each/"

test "four cultures that fit as well as four runs are separate causes" with scenarios {
  check_trace(four_of_each)
}

test "so are three, when each has 252 inspected batches" {
  tied = List.filled_by(756, n => shelf("C{n % 3}", "R{(n + n / 3 % 2) % 3}", 12, 8))
  text = report.trace(farm_of(tied + List.filled(400, shelf("Clean", "R9", 0, 20))))
  expect text.count(":\n  culture C0\n  culture C1\n  culture C2\n") == 3
}
