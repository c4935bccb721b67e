// Helpers for writing records in tests.
import ./farm { Farm }
import ./records
import ./rows { Texts }

// Puts each file's header above its rows.
pub fn texts(transfers: [Str], runs: [Str], inspections: [Str]) -> Texts {
  Texts {
    transfers: "date,from,to,kind,count\n{transfers.join("\n")}",
    runs: "date,run,batch\n{runs.join("\n")}",
    inspections: "date,batch,healthy,spoiled\n{inspections.join("\n")}",
  }
}

// A batch of bags, in a farm where each culture comes from the one called Master, and seeds the
// bags directly. `run` is the run that the bags went through.
pub data Shelf { culture: Text, run: Text, spoiled: Int = 0, healthy: Int = 0, unknown: Int = 0 }

pub fn shelf(culture: Str, run: Str, spoiled: Int, healthy: Int) -> Shelf {
  Shelf { culture, run, spoiled, healthy }
}

// R1 and R4 failed. C0's only batch is spoiled too, but it went through R1.
pub const nested_cause: List<Shelf> = [
  shelf("C2", "R0", 0, 5),
  shelf("C2", "R1", 0, 7),
  shelf("C0", "R1", 12, 7),
  shelf("C3", "R3", 0, 5),
  shelf("C2", "R4", 20, 20),
  shelf("C1", "R0", 0, 20),
  shelf("C1", "R1", 5, 20),
  shelf("C2", "R2", 0, 12),
  shelf("C2", "R1", 2, 4),
  shelf("C3", "R2", 2, 7),
]

// The shelves become batches B0, B1 and so on.
pub fn farm_of(shelves: [Shelf]) -> Farm {
  var transfers: List<Text> = ["2026-01-01,,Master,culture,"]
  var runs = List<Text>(), inspections = List<Text>()
  for at, Shelf { culture, run, spoiled, healthy, unknown } in shelves {
    transfers.push("2026-02-01,Master,{culture},culture,")
    transfers.push("2026-03-01,{culture},B{at},bags,{spoiled + healthy + unknown}")
    runs.push("2026-02-28,{run},B{at}")
    if spoiled + healthy > 0 { inspections.push("2026-04-01,B{at},{healthy},{spoiled}") }
  }

  records.link(
    rows.parse(texts([transfers.join("\n")], [runs.join("\n")], [inspections.join("\n")]))
  )
}
