// A set of sources that are blamed together, and how well they explain the inspections.
//
// An explanation earns the points of each batch that any of its sources exposes, once, and pays a
// fixed cost for each source. So a second source is only worth naming for what the first leaves
// unexplained, and a wide source pays for every healthy batch that it takes in.
//
// Sources and batches are just numbers here.

// Which inspected batches each source exposes, and the other way round.
pub type Reach {
  pub readonly batches_of: List<List<Size>>,
  pub readonly sources_of: List<List<Size>>,
  // For each source that exposes all that the next one does, its other batches.
  beyond_next: List<List<Size>?>,
  // This is `sources_of`, in chains.
  pub readonly chains_of: List<List<Chain>> = [],
}

pub fn Reach.new(take batches_of: List<List<Size>>, batch_count: Size) -> Reach {
  var sources_of = List.filled(batch_count, List<Size>())
  var beyond_next: List<List<Size>?> = batches_of.map(_ => none)
  for source, batches in batches_of {
    is_narrower = source > 0 and batches.all(batch => sources_of[batch].last() == source - 1)
    for batch in batches { sources_of[batch].push(source) }
    if is_narrower {
      beyond_next[source - 1] =
        batches_of[source - 1].filter(batch => sources_of[batch].last() != source)
    }
  }

  var reach = Reach { batches_of, sources_of, beyond_next }
  reach.chains_of = reach.sources_of.map(sources => reach.chains(sources))
  reach
}

pub fn Reach.sources(self) -> List<Size> { List.filled_by(@batches_of.size, at => at) }

// Consecutive sources, each of which exposes all that the next one does, as a culture's dates do.
// There can be hundreds, with hundreds of batches each, so they're weighed together in one pass.
pub data Chain { first: Size, last: Size }

// Divides sources into chains, and keeps their order.
pub fn Reach.chains(self, sources: [Size]) -> List<Chain> {
  var chains = List<Chain>()
  for source in sources {
    if edit chains.last() is some(chain)
        and chain.last + 1 == source
        and @beyond_next[chain.last] is not none {
      chain.last = source
    } else {
      chains.push(Chain { first: source, last: source })
    }
  }

  chains
}

// Adds up a value over the batches of each source in a chain. It asks once for each batch's value,
// starting with those of the narrowest source.
fn Reach.sums(self, chain: Chain, value: fn(Size) -> Int) -> List<Int> {
  var sum = @batches_of[chain.last].sum(value)
  var sums = List.filled(chain.last - chain.first + 1, sum)
  for source in reverse chain.first..chain.last {
    batches = @beyond_next[source] else panic("each source in a chain takes in the next")
    sum += batches.sum(value)
    sums[source - chain.first] = sum
  }

  sums
}

pub type Explanation {
  pub readonly reach: Frozen<Reach>,
  pub readonly points: List<Int>,
  pub readonly cost: Int,
  pub readonly blamed: Set<Size>,
  pub readonly total: Int,
  // For each batch, the blamed sources that expose it, widest first.
  blamed_for: List<List<Size>>,
  // For each blamed source, the points of its own batches. Adding those up on demand takes minutes
  // when a source that exposes a whole large farm is blamed.
  worths: List<Int>,
  // For each blamed source, the points of the batches that it's the `holder` of. Acquitting any set
  // of sources loses at least the sum of their stakes.
  stakes: List<Int>,
}

// Starts with no source blamed.
pub fn Explanation.new(reach: Frozen<Reach>, points: [Int], cost: Int) -> Explanation {
  blamed_for = List.filled(points.size, List<Size>())
  worths = List.filled(reach.batches_of.size, 0)
  Explanation { reach, points, cost, blamed: Set(), total: 0, blamed_for, worths, stakes: worths }
}

pub fn Explanation.explains(self, batch: Size) -> Bool { not @blamed_for[batch].is_empty() }

// The points of the batches that a source would add: those that look contaminated, and the rest.
pub data Gain { in_favor: Int = 0, against: Int = 0 }

pub fn Gain.net(self) -> Int { @in_favor - @against }

pub fn Explanation.gain(self, source: Size) -> Gain {
  // Each batch that the source would add counts once, and a clean one counts against it.
  claim result.in_favor == @reach.batches_of[source].sum(batch => max(@open_points(batch), 0))
  claim result.against == @reach.batches_of[source].sum(batch => max(-@open_points(batch), 0))

  var gain = Gain {}
  for batch in @reach.batches_of[source] {
    if @explains(batch) { continue }
    points = @points[batch]
    if points > 0 { gain.in_favor += points } else { gain.against -= points }
  }

  gain
}

// A batch's points, or none of them if a blamed source already explains it.
spec fn Explanation.open_points(self, batch: Size) -> Int {
  is_open = batch < @points.size and batch < @blamed_for.size and @blamed_for[batch].size == 0
  if is_open { @points[batch] } else { 0 }
}

// Returns the batches that no other blamed source exposes.
pub fn Explanation.own_batches(self, source: Size) -> List<Size> {
  @reach.batches_of[source].filter(batch => @blamed_for[batch].all(other => other == source))
}

// For each source in a chain, returns the points of its contaminated batches that only this blamed
// source explains.
pub fn Explanation.own_points_in(self, source: Size, chain: Chain) -> List<Int> {
  @reach.sums(chain, batch => if @blamed_for[batch] is [only] and only == source {
    max(@points[batch], 0)
  } else {
    0
  })
}

// Returns the gain of each source in a chain.
pub fn Explanation.gains(self, chain: Chain) -> List<Gain> {
  in_favor = @reach.sums(chain, batch => if @explains(batch) { 0 } else { max(@points[batch], 0) })
  against = @reach.sums(chain, batch => if @explains(batch) { 0 } else { max(-@points[batch], 0) })
  List.filled_by(in_favor.size, at => Gain { in_favor: in_favor[at], against: against[at] })
}

// For each source in a chain, returns the most that bringing it in could earn toward its cost: its
// gain, and all that could be saved by acquitting the blamed sources that it overlaps. A trial
// can't raise the total unless this is more than the cost.
pub fn Explanation.prospects(self, chain: Chain) -> List<Int> {
  // Acquitting a blamed source saves its cost and loses its stake, apart from the batches that the
  // new source exposes too. So its saving changes with each of those, and it's none until the
  // first.
  var savings = Map<Size, Int?>()
  @reach.sums(chain, batch => {
    (blamed, points) = (@blamed_for[batch][..], @points[batch])
    var earned = if blamed.is_empty() { points } else { 0 }
    for other in blamed {
      edit counted = savings.get_or_insert(other, none)
      var saving = counted else (@cost - @stakes[other])
      if holder(blamed, points) == other { saving += points }

      // A source that saves nothing can stay blamed, so only a positive saving counts. `sums` keeps
      // a running total, which already has the earlier saving, so this adds just the difference.
      earned += max(saving, 0) - max(counted else 0, 0)
      counted = saving
    }

    earned
  })
}

// Returns the points that would be lost without a blamed source.
pub fn Explanation.worth(self, source: Size) -> Int {
  require @blamed.has(source)

  @worths[source]
}

// Returns what the total would be if the source weren't blamed.
pub fn Explanation.total_without(self, source: Size) -> Int {
  if @blamed.has(source) { @total - @worths[source] + @cost } else { @total }
}

// Returns the other blamed sources that expose a contaminated batch of this one's.
fn Explanation.neighbors(self, source: Size) -> List<Size> {
  var found = Set<Size>()
  for batch in @reach.batches_of[source] {
    if @points[batch] <= 0 { continue }
    for other in @blamed_for[batch] {
      if other != source { found.add(other) }
    }
  }

  found.keys()
}

// Returns the neighbors that a source competes with: each is the only explanation for a
// contaminated batch that this source exposes too.
pub fn Explanation.rivals_of(self, source: Size) -> List<Size> {
  var rivals = Set<Size>()
  for batch in @reach.batches_of[source] {
    if @points[batch] > 0 and @blamed_for[batch] is [only] { rivals.add(only) }
  }

  rivals.keys()
}

pub fn Explanation.blame(edit self, source: Size) {
  require not @blamed.has(source)

  @worths[source] = @gain(source).net()
  @total += @worths[source] - @cost
  @blamed.add(source)
  width = @reach.batches_of[source].size
  for batch in @reach.batches_of[source] {
    if @blamed_for[batch] is [only] { @worths[only] -= @points[batch] }
    points = @points[batch]
    edit blamed = @blamed_for[batch]
    if holder(blamed, points) is some(before) { @stakes[before] -= points }
    blamed.insert(blamed.count(other => @reach.batches_of[other].size >= width), source)
    if holder(blamed, points) is some(after) { @stakes[after] += points }
  }
}

pub fn Explanation.acquit(edit self, source: Size) {
  require @blamed.has(source)

  @total -= @worths[source] - @cost
  _ = @blamed.swap_remove(source)
  for batch in @reach.batches_of[source] {
    points = @points[batch]
    edit blamed = @blamed_for[batch]
    if holder(blamed, points) is some(before) { @stakes[before] -= points }
    blamed.retain(other => other != source)
    if holder(blamed, points) is some(after) { @stakes[after] += points }
    if @blamed_for[batch] is [only] { @worths[only] += @points[batch] }
  }
}

// Of the blamed sources that expose a batch, returns the one whose stake it counts toward. A shared
// clean batch goes to the widest, which is the least likely to be acquitted.
fn holder(blamed: [Size], points: Int) -> Size? {
  if blamed.size == 1 or points < 0 { blamed.first() } else { none }
}

// A change to an explanation, which has been made and can be undone.
pub data Change { blamed: List<Size> = [], acquitted: List<Size> = [] }

// Adds a later change. A source that one of them blamed and the other acquitted is in neither list.
pub fn Change.add(edit self, later: Change) {
  for source in later.blamed { cancel_or_push(edit @acquitted, edit @blamed, source) }
  for source in later.acquitted { cancel_or_push(edit @blamed, edit @acquitted, source) }
}

fn cancel_or_push(edit opposite: List<Size>, edit same: List<Size>, source: Size) {
  if opposite.find(source) is some(at) { _ = opposite.remove(at) } else { same.push(source) }
}

// Blames a source, and acquits those that are then no longer worth their cost. Acquitting one can
// make another worth keeping, so the weakest goes first, unless `first` names another.
pub fn Explanation.bring_in(edit self, source: Size, first: Size? = none) -> Change {
  var change = Change { blamed: [source] }
  @blame(source)
  for other in @neighbors(source).sorted_by(other => (other != first, @worths[other], other)) {
    if @worth(other) > @cost { continue }
    @acquit(other)
    change.acquitted.push(other)
  }

  change
}

pub fn Explanation.undo(edit self, change: Change) {
  for source in change.blamed { @acquit(source) }
  for source in change.acquitted { @blame(source) }
}
