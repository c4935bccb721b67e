// The farm's lineage: which batch seeded which, and which went through each sterilizer run.
import time
import unicode
import ./bags { Tally }

pub table Kind | noun: Str   | can_be_dated: Bool {
  culture      | "culture"   | true
  grain        | "grain"     | true
  bags         | "bag batch" | false
}

// A transfer out of a batch. Batches refer to each other by their positions in `Farm.batches`.
pub data Seeding { child: Size, date: time.Date }

pub Seeding is Ordered

pub data Batch {
  name: Text,
  kind: Kind,
  // The days of the first and the last transfer into it, whether or not they name a parent.
  date: time.Date,
  last_date: time.Date,
  // This is in order of child and then date. A child that was seeded on two days is here twice.
  seeded: List<Seeding> = [],
  // This is all zeros for a culture or grain.
  tally: Tally = Tally {},
}

pub data Run { name: Text, date: time.Date, load: List<Size> = [] }

pub data Farm { batches: List<Batch>, runs: List<Run> }
  where every batch in batches {
    every seeding in batch.seeded { seeding.child < batches.size }
  },
    every run in runs {
      every batch in run.load { batch < batches.size }
    }

// Somewhere that contamination could have begun, as a position in the farm's batches or runs. A
// dated source is a culture or grain that was sound until that day.
pub type Source = batch(Size) | run(Size) | dated(Size, time.Date)

// Both the farm's order and the search's take the kinds in this order.
pub type SourceKind = run | batch | dated

pub fn Source.kind(self) -> SourceKind {
  match self {
    :run(_) => :run
    :batch(_) => :batch
    :dated(_, _) => :dated
  }
}

// Returns the position of the source's batch or run.
pub fn Source.position(self) -> Size {
  match self {
    :run(at) | :batch(at) | :dated(at, _) => at
  }
}

// A source's place in the farm's order: runs, then batches, and then dated sources. Runs and
// batches each go by date and then by name, and dated sources by their batch and then their own
// date.
//
// `Farm.sources` and all that's printed are in this order, wherever scores don't decide. Since it
// depends on names, the search has an order of its own, which is in precedence.stet.
pub type FarmOrder { kind: Int, position: Size, from_day: Int }

FarmOrder is Ordered

pub fn Source.farm_order(self) -> FarmOrder {
  from_day = if self is :dated(_, from) { from.day_number() } else { 0 }
  FarmOrder { kind: Int(@kind()), position: @position(), from_day }
}

// Whether a transfer out of a batch that the source exposed would have passed it on.
pub fn Source.spreads_by(self, parent: Size, seeding: Seeding) -> Bool {
  if self is :dated(at, from) and at == parent { seeding.date >= from } else { true }
}

// Returns the sources that a trace tries.
pub fn Farm.sources(self) -> List<Source> {
  claim every source: Source {
    result.has(source) == (@has(source) and if source is :dated(at, from) { @is_tried(at, from) })
  }

  var sources = @whole_sources()
  for next in 0..@batches.size {
    invariant every source: Source {
      sources.has(source)
        == (@has(source) and if source is :dated(at, from) { at < next and @is_tried(at, from) })
    }

    sources += @dated_sources(next)
  }

  sources
}

// Returns every run and every batch.
fn Farm.whole_sources(self) -> List<Source> {
  claim every source: Source {
    result.has(source) == (@has(source) and source is not :dated(_, _))
  }

  var sources = List.filled_by(@runs.size, at => Source.run(at))
  for at in 0..@batches.size { sources.push(:batch(at)) }
  sources
}

// Returns a source for each day on which the batch seeded anything, unless it exposes the same
// inspected batches as the previous one. Keeping the earliest of such days keeps uninspected work
// on the list. The first day is the whole batch.
fn Farm.dated_sources(self, at: Size) -> List<Source> {
  require at < @batches.size
  claim every source: Source {
    result.has(source)
      == (source is :dated(batch, from) and batch == at and @has(source) and @is_tried(at, from))
  }

  days = Set.of(@batches[at].seeded.map(seeding => seeding.date)).keys().sorted()
  if days.size < 2 or not @batches[at].kind.can_be_dated { return [] }

  prove days.strictly_sorted((a, b) => a < b)
  prove every day: time.Date { days.has(day) == @seeded_on(at, day) }
  var sources = List<Source>(), previous = @evidence_about(:dated(at, days[0]))
  for next in 1..days.size {
    invariant @evidence_about(:dated(at, days[next - 1])) returns _
    invariant previous == @evidence_about(:dated(at, days[next - 1]))
    invariant every source: Source {
      sources.has(source)
        == (source is :dated(batch, from)
          and batch == at
          and from <= days[next - 1]
          and @is_tried(at, from))
    }

    evidence = @evidence_about(:dated(at, days[next]))
    prove every seeding in @batches[at].seeded {
      seeding.date <= days[next - 1] or days[next] <= seeding.date
    }

    prove @seeded_on(at, days[next - 1]) and @seeded_on(at, days[next])
    prove @is_tried(at, days[next]) == (evidence != previous)
    if evidence != previous { sources.push(:dated(at, days[next])) }
    previous = evidence
  }

  sources
}

// Whether the batch seeded something on this day and on an earlier one, and the latest of those
// earlier days exposes other inspected batches.
spec fn Farm.is_tried(self, at: Size, day: time.Date) -> Bool {
  @has(:dated(at, day)) and @seeded_on(at, day) and any previous in @batches[at].seeded {
    previous.date < day
      and (every other in @batches[at].seeded { other.date <= previous.date or day <= other.date })
      and @evidence_about(:dated(at, previous.date)) returns _
      and @evidence_about(:dated(at, previous.date)) != @evidence_about(:dated(at, day))
  }
}

spec fn Farm.seeded_on(self, at: Size, day: time.Date) -> Bool {
  at < @batches.size and any seeding in @batches[at].seeded { seeding.date == day }
}

pub fn Farm.has(self, source: Source) -> Bool {
  match source {
    :batch(at) => at < @batches.size
    :run(at) => at < @runs.size
    :dated(at, _) => at < @batches.size and @batches[at].kind.can_be_dated
  }
}

pub fn Farm.name(self, source: Source) -> Text {
  match source {
    :batch(at) | :dated(at, _) => @batches[at].name
    :run(at) => @runs[at].name
  }
}

// Names a source for a reader, as in "sterilizer run R2" or "culture Oyster from 2026-02-09".
pub fn Farm.label(self, source: Source) -> Text {
  match source {
    :batch(at) => "{@batches[at].kind.noun} {@name(source)}"
    :run(_) => "sterilizer run {@name(source)}"
    :dated(at, from) => "{@batches[at].kind.noun} {@name(source)} from {from}"
  }
}

// A run and a batch can have the same name, so there may be two.
pub fn Farm.sources_named(self, name: Str) -> List<Source> {
  claim every source in @whole_sources() {
    result.has(source) == (unicode.name_key(@name(source)) == unicode.name_key(name))
  }

  key = unicode.name_key(name)
  @whole_sources().filter(source => unicode.name_key(@name(source)) == key)
}

// Returns the source as it would be from a date, or none if it's a run or a batch of bags.
pub fn Farm.from_date(self, source: Source, from: time.Date) -> Source? {
  if source is :batch(at) and @batches[at].kind.can_be_dated { :dated(at, from) } else { none }
}

pub fn Farm.tally(self) -> Tally {
  claim result.spoiled == @batches.sum(batch => batch.tally.spoiled)
  claim result.healthy == @batches.sum(batch => batch.tally.healthy)
  claim result.unknown == @batches.sum(batch => batch.tally.unknown)

  var total = Tally {}
  for batch in @batches { total.add(batch.tally) }
  total
}

pub fn Farm.tally_of(self, batches: [Size]) -> Tally {
  claim result.spoiled == batches.sum(at => @bags_in(at).spoiled)
  claim result.healthy == batches.sum(at => @bags_in(at).healthy)
  claim result.unknown == batches.sum(at => @bags_in(at).unknown)

  var total = Tally {}
  for at in batches { total.add(@batches[at].tally) }
  total
}

spec fn Farm.bags_in(self, at: Size) -> Tally {
  if at < @batches.size { @batches[at].tally } else { Tally {} }
}

// Returns the batches that a source would contaminate at first hand.
pub fn Farm.touched_by(self, source: Source) -> List<Size> {
  match source {
    :batch(at) | :dated(at, _) => [at]
    :run(at) => @runs[at].load
  }
}

// Returns every batch that a source would have exposed, nearest first.
pub fn Farm.exposed_by(self, source: Source) -> List<Size> {
  require @has(source)
  claim every batch in result { batch < @batches.size }

  // The list has the batch itself, or all that went through the run.
  claim if source is :batch(at) | :dated(at, _) { result.has(at) }
  claim if source is :run(at) {
    every batch in @runs[at].load { result.has(batch) }
  }

  // It has all that was seeded from anything on it, apart from a dated source's earlier work.
  claim every batch in result {
    every seeding in @batches[batch].seeded {
      is_earlier_work(source, batch, seeding) or result.has(seeding.child)
    }
  }

  // It has nothing else.
  claim @all_come_from(source, result)

  // No batch is listed twice, so its bags and its points are only counted once.
  claim result.all_distinct(batch => batch)

  var exposed = Set.of(@touched_by(source)).keys()
  var is_listed = List.filled(@batches.size, false)
  for batch in exposed { is_listed[batch] = true }

  var done = 0
  while done < exposed.size {
    // The flags mirror the list, which has only what came from the source.
    invariant are_flagged(exposed, is_listed) and @all_come_from(source, exposed)

    // A batch is only added while its flag is clear, so none is added twice.
    invariant exposed.all_distinct(batch => batch)

    // All that the finished batches seeded is on the list already.
    invariant every batch in exposed[..done] { @has_flagged_children(source, batch, is_listed) }

    parent = exposed[done]
    for next, seeding in @batches[parent].seeded {
      invariant are_flagged(exposed, is_listed) and @all_come_from(source, exposed)
      invariant every other in @batches[parent].seeded[..next] {
        is_earlier_work(source, parent, other) or is_listed[other.child]
      }

      if is_listed[seeding.child] or not source.spreads_by(parent, seeding) { continue }
      is_listed[seeding.child] = true
      exposed.push(seeding.child)
    }

    done += 1
  }

  exposed
}

// An earlier date never lists less than a later one, and the whole batch lists all that any does.
pub proof fn earlier_dates_list_more(
  records: Farm,
  at: Size,
  earlier: time.Date,
  later: time.Date,
) {
  require records.has(:dated(at, later)), earlier <= later
  claim every batch in records.exposed_by(:dated(at, later)) {
    records.exposed_by(:dated(at, earlier)).has(batch)
  }

  claim every batch in records.exposed_by(:dated(at, later)) {
    records.exposed_by(:batch(at)).has(batch)
  }

  lists_within(
    records,
    at,
    later,
    records.exposed_by(:dated(at, later)),
    records.exposed_by(:dated(at, earlier)),
  )
  lists_within(
    records,
    at,
    later,
    records.exposed_by(:dated(at, later)),
    records.exposed_by(:batch(at)),
  )
}

// Whatever other date fits the same inspected batches as one that's tried, it lists nothing more.
// So uninspected work isn't left off.
pub proof fn tried_dates_list_the_most(
  records: Farm,
  at: Size,
  tried: time.Date,
  other: time.Date,
) {
  require records.has(:dated(at, tried)), records.sources().has(:dated(at, tried))
  require records.evidence_about(:dated(at, other)) == records.evidence_about(:dated(at, tried))
  claim every batch in records.exposed_by(:dated(at, other)) {
    records.exposed_by(:dated(at, tried)).has(batch)
  }

  prove every previous in records.batches[at].seeded {
    if other <= previous.date and previous.date < tried {
      records.evidence_about(:dated(at, previous.date)) == records.evidence_about(:dated(at, tried))
    }
  } by {
    dates_between_fit_too(records, at, other, previous.date, tried)
  }

  lists_within(
    records,
    at,
    other,
    records.exposed_by(:dated(at, other)),
    records.exposed_by(:dated(at, tried)),
  )
}

// If two dates fit the same inspected batches, so does any between them.
proof fn dates_between_fit_too(
  records: Farm,
  at: Size,
  first: time.Date,
  middle: time.Date,
  last: time.Date,
) {
  require records.has(:dated(at, first)), first <= middle, middle <= last
  require records.evidence_about(:dated(at, first)) == records.evidence_about(:dated(at, last))
  claim records.evidence_about(:dated(at, middle)) == records.evidence_about(:dated(at, last))

  earlier_dates_list_more(records, at, first, middle)
  earlier_dates_list_more(records, at, middle, last)
  same_members_sorted(
    records.evidence_about(:dated(at, middle)),
    records.evidence_about(:dated(at, last)),
    (a, b) => a < b,
  )
}

// What came from a dated source is within any list that has its batch and follows its transfers.
proof fn lists_within(records: Farm, at: Size, from: time.Date, list: [Size], wider: [Size]) {
  require records.all_come_from(:dated(at, from), list), wider.has(at)
  require every batch in wider {
    batch < records.batches.size and every seeding in records.batches[batch].seeded {
      is_earlier_work(:dated(at, from), batch, seeding) or wider.has(seeding.child)
    }
  }

  claim every batch in list { wider.has(batch) }

  if list.size > 0 {
    lists_within(records, at, from, list[..list.size - 1], wider)
  }
}

// Returns the inspected batches that a source would have exposed, in the farm's order. They're all
// that the records say for or against it.
pub fn Farm.evidence_about(self, source: Source) -> List<Size> {
  require @has(source)

  // It has each exposed batch that has a spoiled or a healthy bag, and no other.
  claim every at: Size {
    result.has(at)
      == (@exposed_by(source).has(at) and @bags_in(at).spoiled + @bags_in(at).healthy > 0)
  }

  // So two sources that exposed the same ones get the same list.
  claim result.strictly_sorted((a, b) => a < b)

  @exposed_by(source).filter(at => @batches[at].tally.inspected() > 0).sorted()
}

// Whether the list has every source that exposed the same inspected batches as one that's on it.
pub spec fn Farm.has_all_look_alikes(self, sources: [Source]) -> Bool {
  every one in sources {
    @has(one) and every other in @sources() {
      if @has(other) and @evidence_about(other) == @evidence_about(one) { sources.has(other) }
    }
  }
}

// Whether the source is dated, and this is a transfer out of its own batch before that date.
spec fn is_earlier_work(source: Source, parent: Size, seeding: Seeding) -> Bool {
  source is :dated(at, from) and parent == at and seeding.date < from
}

// Whether each batch is the source, was in its run, or was seeded from an earlier one on the list,
// by a transfer that isn't earlier work.
spec fn Farm.all_come_from(self, source: Source, list: [Size]) -> Bool {
  every i in 0..list.size {
    (source is :batch(at) | :dated(at, _) and list[i] == at)
      or (source is :run(run) and run < @runs.size and @runs[run].load.has(list[i]))
      or any j in 0..i {
        list[j] < @batches.size and any seeding in @batches[list[j]].seeded {
          seeding.child == list[i] and not is_earlier_work(source, list[j], seeding)
        }
      }
  }
}

spec fn are_flagged(list: [Size], flags: [Bool]) -> Bool {
  every at in 0..flags.size { flags[at] == list.has(at) }
}

spec fn Farm.has_flagged_children(self, source: Source, batch: Size, flags: [Bool]) -> Bool {
  batch < @batches.size and every seeding in @batches[batch].seeded {
    is_earlier_work(source, batch, seeding) or (seeding.child < flags.size and flags[seeding.child])
  }
}
