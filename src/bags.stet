// What's known about bags: how many are spoiled, how many are healthy, and how many nobody looked
// at.
import time

pub data Tally { spoiled: Size = 0, healthy: Size = 0, unknown: Size = 0 }

pub fn Tally.inspected(self) -> Int { @spoiled + @healthy }

pub fn Tally.total(self) -> Int { @spoiled + @healthy + @unknown }

pub fn Tally.add(edit self, other: Tally) {
  @spoiled += other.spoiled
  @healthy += other.healthy
  @unknown += other.unknown
}

// One look at a batch. `spoiled` is a running total, which includes the bags that were thrown out.
pub data Inspection { line: Int, date: time.Date, healthy: u32, spoiled: u32 }

// An inspection that can't be right, given its batch or another inspection of it.
pub type Conflict =
  | too_many_bags(Inspection)
  | same_day(Inspection, other: Inspection)
  | fewer_spoiled(Inspection, earlier: Inspection)

// Works out the state of a batch of `count` bags from its inspections, which may be in any order.
pub fn tally(count: u32, inspections: [Inspection]) -> Tally {
  // Every bag is counted once, and bags that nobody looked at are unknown.
  claim if succeeds { result.spoiled + result.healthy + result.unknown == count }
  claim if inspections.is_empty() { succeeds and result == Tally { unknown: count } }

  // The counts are those of the latest inspection.
  claim if succeeds and not inspections.is_empty() {
    any latest in inspections {
      result.spoiled == latest.spoiled
        and result.healthy == latest.healthy
        and every other in inspections { other.date <= latest.date }
    }
  }

  // No bag that was found spoiled is forgotten.
  claim if succeeds {
    every seen in inspections { seen.spoiled <= result.spoiled }
  }

  // Inspections are refused only if they can't all be right, and then always.
  claim succeeds == are_possible(count, inspections)

  by_date = inspections.sorted_by(inspection => inspection.date)
  for at, inspection in by_date {
    invariant are_possible(count, by_date[..at])

    if Int(inspection.healthy) + inspection.spoiled > count {
      fail Conflict.too_many_bags(inspection)
    }

    if at > 0 { check_follows(by_date[at - 1], inspection) }
  }

  latest = by_date.last() else return Tally { unknown: count }
  Tally {
    spoiled: latest.spoiled,
    healthy: latest.healthy,
    unknown: count - latest.spoiled - latest.healthy,
  }
}

// No inspection counts more bags than there are, those of one day agree, and spoiled bags stay
// spoiled.
pub spec fn are_possible(count: Int, inspections: [Inspection]) -> Bool {
  every one in inspections {
    one.healthy + one.spoiled <= count and every other in inspections {
      (one.date != other.date or one.healthy == other.healthy)
        and (one.date > other.date or one.spoiled <= other.spoiled)
    }
  }
}

fn check_follows(earlier: Inspection, later: Inspection) {
  is_repeat = later.healthy == earlier.healthy and later.spoiled == earlier.spoiled
  if later.date == earlier.date and not is_repeat { fail Conflict.same_day(later, earlier) }
  if later.spoiled < earlier.spoiled { fail Conflict.fewer_spoiled(later, earlier) }
}
