// Decides which outbreaks and leads are old, and which batches are to be pulled or checked.
//
// The farmer has dealt with everything that was made and seeded before the date `since`.
import time
import ./farm { Farm, Source }
import ./ranking { Outbreak }

// Whether every transfer into every batch that the outbreak or lead would put on the list to pull
// was before `since`.
pub fn is_old(records: Farm, outbreak: Outbreak, since: time.Date?) -> Bool {
  claim result == is_all_dealt_with(records, outbreak, since)

  date = since else return false
  exposed_in(records, outbreak).all(at => records.batches[at].last_date < date)
}

spec fn is_all_dealt_with(records: Farm, outbreak: Outbreak, since: time.Date?) -> Bool {
  since is not none and every at: Size {
    if is_exposed_in(records, outbreak, at) { is_dealt_with(records, at, since) }
  }
}

spec fn is_dealt_with(records: Farm, at: Size, since: time.Date?) -> Bool {
  since is some(date) and at < records.batches.size and records.batches[at].last_date < date
}

// Returns the batches to pull or check.
pub fn to_pull(records: Farm, outbreaks: [Outbreak], since: time.Date?) -> Set<Size> {
  // It has all that any suspect or partial suspect exposed, unless its outbreak is old, and nothing
  // else.
  claim every at: Size { result.has(at) == is_to_pull(records, outbreaks, since, at) }

  // No date takes off a batch that was made or seeded on or after it, and with no date none is
  // taken off.
  claim every outbreak in outbreaks {
    every at: Size {
      if is_exposed_in(records, outbreak, at) and not is_dealt_with(records, at, since) {
        result.has(at)
      }
    }
  }

  var batches = Set<Size>()
  for outbreak in outbreaks {
    if not is_old(records, outbreak, since) { batches.add_all(exposed_in(records, outbreak)) }
  }

  batches
}

spec fn is_to_pull(records: Farm, outbreaks: [Outbreak], since: time.Date?, at: Size) -> Bool {
  any outbreak in outbreaks {
    not is_all_dealt_with(records, outbreak, since) and is_exposed_in(records, outbreak, at)
  }
}

// Whatever the date, the runs that stand out take no batch off the list to pull.
pub proof fn standouts_take_nothing_off(
  records: Farm,
  before: [Outbreak],
  after: [Outbreak],
  since: time.Date?,
) {
  require before.size == after.size
  require every at, outbreak in before { outbreak == Outbreak { ..after[at], standouts: [] } }
  claim every at: Size {
    if is_to_pull(records, before, since, at) { is_to_pull(records, after, since, at) }
  }

  // More suspects expose more, which can't make an outbreak old.
  prove every i, outbreak in before {
    every at: Size {
      if is_exposed_in(records, outbreak, at) { is_exposed_in(records, after[i], at) }
    }
  }
}

// Returns all that any suspect or partial suspect exposed, whether or not its outbreak is old.
pub fn all_exposed(records: Farm, outbreaks: [Outbreak]) -> Set<Size> {
  claim every at: Size {
    result.has(at) == any outbreak in outbreaks { is_exposed_in(records, outbreak, at) }
  }

  var batches = Set<Size>()
  for outbreak in outbreaks { batches.add_all(exposed_in(records, outbreak)) }
  batches
}

fn exposed_in(records: Farm, outbreak: Outbreak) -> Set<Size> {
  claim every at: Size { result.has(at) == is_exposed_in(records, outbreak, at) }

  var batches = Set<Size>()
  suspected = outbreak.suspected().keys()
  for next, source in suspected {
    invariant every done in suspected[..next] { records.has(done) }
    invariant every at: Size {
      batches.has(at) == any done in suspected[..next] { records.exposed_by(done).has(at) }
    }

    batches.extend(records.exposed_by(source))
  }

  batches
}

spec fn is_exposed_in(records: Farm, outbreak: Outbreak, at: Size) -> Bool {
  any source: Source {
    outbreak.has_suspect(source) and records.has(source) and records.exposed_by(source).has(at)
  }
}
