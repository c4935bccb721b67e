// Helpers for writing records in tests.
import ./rows { Texts }

// Puts each file's header above its rows.
pub fn texts(transfers: [Str], runs: [Str], inspections: [Str]) -> Texts {
  Texts {
    transfers: "date,from,to,kind,count\n{transfers.join("\n")}",
    runs: "date,run,batch\n{runs.join("\n")}",
    inspections: "date,batch,healthy,spoiled\n{inspections.join("\n")}",
  }
}
