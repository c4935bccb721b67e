// Checks that the names of batches and runs don't decide which are suspected.
import server/scenarios
import ./dated { check_trace }

// With R3 blamed, either of R1 and R2 is needless, but not both.
const shared_batches = embed "../test/names/shared_batches/"

test "a run is scored in place of its rival, whichever of two has the earlier name" with scenarios {
  check_trace(shared_batches)
}
