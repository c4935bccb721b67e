// Sources that exposed the same inspected batches, so that no score can tell them apart.
import ./farm { Source }

pub type LookAlikes { pub readonly sources: List<Source> } where not sources.is_empty()
  // They're in the farm's order.
  claim every i in 0..@sources.size {
    every j in i..@sources.size { @sources[i].farm_order() <= @sources[j].farm_order() }
  }

pub fn LookAlikes.new(sources: [Source]) -> LookAlikes {
  claim every source: Source { result.sources.has(source) == sources.has(source) }

  LookAlikes { sources: sources.sorted_by(source => source.farm_order()) }
}

// Returns the first in the farm's order, which stands for them all.
pub fn LookAlikes.first(self) -> Source { @sources[0] }

pub fn LookAlikes.has_run(self) -> Bool {
  claim result == @sources.any(source => source is :run(_))

  @first() is :run(_)
}

// Whether any is a culture, grain or bags, dated or not.
pub fn LookAlikes.has_lineage(self) -> Bool { @sources.any(source => source is not :run(_)) }
