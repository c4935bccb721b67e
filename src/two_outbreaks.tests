// Runs the real main on a farm with two outbreaks. R3 spoiled B1 and B2, and either R2 or Oyster
// spoiled B5 and B6.
import server/scenarios { CommandResult }
import ./commands { check_command }
import ./rows { Texts }

const transfers: Str = embed "../test/two_outbreaks/transfers.csv"
const runs: Str = embed "../test/two_outbreaks/runs.csv"
const inspections: Str = embed "../test/two_outbreaks/inspections.csv"
const plain_report: Str = embed "../test/two_outbreaks/plain.out"
const shared_batch_report: Str = embed "../test/two_outbreaks/shared_batch.out"
const one_left_out_report: Str = embed "../test/two_outbreaks/one_left_out.out"
const all_left_out_report: Str = embed "../test/two_outbreaks/all_left_out.out"
const two_ties_report: Str = embed "../test/two_outbreaks/two_ties.out"
const one_old_report: Str = embed "../test/two_outbreaks/one_old.out"

fn line_break_at(place: Str) -> CommandResult {
  stderr = """
    {place}: a quoted cell holds a line break; keep each row on one line
    moldtrace: nothing was traced, because the records have 1 problem

    """
  CommandResult { exit_code: 1, stderr }
}

test "quotes in two notes can't hide a row of spoiled bags" with scenarios {
  joined = """
    date,batch,healthy,spoiled,notes
    2026-04-01,B4,20,0,"fine
    1/4/2026, B5, 3, 9, patch of 2"

    """
  files = Texts { transfers, runs, inspections: joined }
  check_command(each("trace farm", "exposed farm R2"), files, line_break_at("inspections.csv:2"))
}

test "a note of two lines is refused" with scenarios {
  noted = transfers
    .replace("count\n", "count,notes\n")
    .replace("Lion,culture,", "Lion,culture,,\"bought in\nslow to start\"")
    .replace("\n", "\r\n")
  files = Texts { transfers: noted, runs, inspections }
  check_command(each("trace farm", "exposed farm R2"), files, line_break_at("transfers.csv:3"))
}

test "a quoted note on one line can have commas, a date and a quote" with scenarios {
  noted = inspections
    .replace("spoiled\n", "spoiled,notes\n")
    .replace("B1,4,16", `B1,4,16,"green,wet,2026-03-20, patch of 2"""`)
  files = Texts { transfers, runs, inspections: noted }
  check_command("trace farm", files, CommandResult { stdout: plain_report })
}

test "the spoiled bags of a batch that both outbreaks exposed are counted" with scenarios {
  files = Texts {
    transfers: transfers + "2026-03-02,G3,B9,bags,20\n",
    runs: runs + "2026-03-01,R3,B9\n",
    inspections: inspections + "2026-03-23,B9,1,19\n",
  }

  check_command("trace farm", files, CommandResult { stdout: shared_batch_report })
}

// Nobody inspected B7. R2 exposed it and Oyster didn't, but it also went through R3.
fn farm_with_b7() -> Texts {
  Texts {
    transfers: transfers + "2026-03-02,G5,B7,bags,20\n",
    runs: runs + "2026-03-01,R3,B7\n",
    inspections,
  }
}

test "a tie doesn't list bags that the other outbreak's source exposed" with scenarios {
  var files = farm_with_b7()
  files.transfers += "2026-03-02,G6,B8,bags,20\n"
  files.runs += "2026-03-01,R4,B8\n"
  check_command("trace farm", files, CommandResult { stdout: one_left_out_report })
}

test "a tie says so if the other outbreak exposed all that could settle it" with scenarios {
  check_command("trace farm", farm_with_b7(), CommandResult { stdout: all_left_out_report })
}

test "a tie lists bags that only some of the other outbreak's suspects exposed" with scenarios {
  var files = farm_with_b7()
  files.runs += "2026-03-01,R5,B1\n2026-03-01,R5,B2\n"
  check_command("trace farm", files, CommandResult { stdout: two_ties_report })
}

// B8 is newer than the rest, and Oyster exposed it. B9 was exposed by both outbreaks.
test "an old outbreak still keeps bags off a tie's list, and those that it shares are to be pulled"
    with scenarios {
  var files = farm_with_b7()
  files.transfers += "2026-03-09,G6,B8,bags,20\n2026-03-02,G3,B9,bags,20\n"
  files.runs += "2026-03-01,R4,B8\n2026-03-01,R3,B9\n"
  files.inspections += "2026-03-23,B9,1,19\n"
  check_command("trace farm --since 2026-03-09", files, CommandResult { stdout: one_old_report })
}
