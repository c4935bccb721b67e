// These tests run the real main on a simulated machine.
import server/scenarios { CommandResult, run_command, start_command, write_file }
import ./commands { check_command, with_farm }
import ./samples { texts }

const example = embed "../example/"
const transfers: [u8] = embed "../example/transfers.csv"
const runs: [u8] = embed "../example/runs.csv"
const inspections: [u8] = embed "../example/inspections.csv"
const example_report: [u8] = embed "../test/example.out"

test "the example's report" with scenarios {
  with_farm(example, () => {
    expect run_command("trace farm") == CommandResult { stdout: example_report.utf8_lossy() }
  })
}

test "a run exposes its grain, and the bags that were seeded from it" with scenarios {
  stdout = """
    Exposed by sterilizer run R3: 4 batches, with 66 bags
      Batch  Kind   Date        Spoiled  Healthy  Unknown  Reached
      B1     bags   2026-02-23        1       29        0  in the run
      B2     bags   2026-02-23        0       20        0  in the run
      G6     grain  2026-02-23                             in the run
      B8     bags   2026-03-16        0        0       16  from G6

    """
  with_farm(example, () => {
    expect run_command("exposed farm r3") == CommandResult { stdout }
  })
}

test "a parent that seeded a batch on two days is named once" with scenarios {
  with_farm(example, () => {
    before = run_command("exposed farm Oyster")
    write_file("farm/transfers.csv", "{transfers.utf8_lossy()}2026-02-25,Oyster-3,G3,grain,\n")
    expect run_command("exposed farm Oyster") == before
  })
}

test "a name that a run and a batch share lists both" with scenarios {
  with_farm(example, () => {
    write_file("farm/runs.csv", "date,run,batch\n2026-02-22,B8,B1\n")
    headings = run_command("exposed farm B8").stdout
      .lines()
      .filter(line => line.starts_with("Exposed"))
      .join("\n")
    expect headings
      == "Exposed by sterilizer run B8: 1 batch, with 30 bags\nExposed by bag batch B8: 1 batch, with 16 bags"
  })
}

test "broken records are all listed, and nothing is traced" with scenarios {
  stderr = """
    runs.csv:2: no row of transfers.csv has G33 under "to"
    inspections.csv:2: B1 has only 30 bags
    moldtrace: nothing was traced, because the records have 2 problems

    """
  with_farm(example, () => {
    write_file("farm/runs.csv", "date,run,batch\n2026-02-15,R2,G33\n")
    write_file("farm/inspections.csv", "date,batch,healthy,spoiled\n2026-03-09,B1,30,1\n")
    expect run_command("exposed farm R2") == CommandResult { exit_code: 1, stderr }
    expect run_command("trace farm") == CommandResult { exit_code: 1, stderr }
  })
}

test "a doubtful record gets a warning, and is still used" with scenarios {
  with_farm(example, () => {
    write_file("farm/inspections.csv", "{inspections.utf8_lossy()}2025-03-09,B1,30,0\n")
    expect run_command("trace farm") == CommandResult {
      stdout: example_report.utf8_lossy(),
      stderr: "warning: inspections.csv:9: B1 was inspected before it was made on 2026-02-23\n",
    }
  })
}

test "a name can be a number, even one that a run and a batch share" with scenarios {
  files = texts(
    [
      "2026-01-01,,Oyster,culture,", "2026-01-12,Oyster,7,grain,", "2026-02-01,7,B1,bags,20",
      "2026-02-01,Oyster,B2,bags,10",
    ],
    ["2026-01-11,6,7", "2026-02-01,8,B1", "2026-02-01,7,B2"],
    ["2026-03-01,B1,18,2"],
  )
  stdout = """
    Exposed by sterilizer run 7: 1 batch, with 10 bags
      Batch  Kind  Date        Spoiled  Healthy  Unknown  Reached
      B2     bags  2026-02-01        0        0       10  in the run

    Exposed by grain 7: 2 batches, with 20 bags
      Batch  Kind   Date        Spoiled  Healthy  Unknown  Reached
      7      grain  2026-01-12                             the source
      B1     bags   2026-02-01        2       18        0  from 7

    """
  check_command("exposed farm 7", files, CommandResult { stdout })
}

test "a farm with no inspections gets a summary, and its warnings" with scenarios {
  files = texts(
    ["2026-01-01,,Oyster,culture,", "2026-02-01,Oyster,B1,bags,20", "2026-02-01,Oyster,B2,bags,5"],
    ["2026-02-01,R1,B1"],
    [],
  )
  check_command("trace farm", files, CommandResult {
    stdout: "25 bags: 0 spoiled, 0 healthy, 25 unknown. No bags have been inspected, so there's nothing to trace.\n",
    stderr: "warning: no sterilizer run is recorded for B2\n",
  })
}

test "a lineage that loops stops the trace" with scenarios {
  files = texts(
    [
      "2026-01-01,,Oyster,culture,", "2026-01-12,Oyster,G1,grain,", "2026-01-19,G1,Oyster,culture,",
      "2026-02-01,G1,B1,bags,20",
    ],
    ["2026-02-01,R1,B1"],
    ["2026-03-01,B1,8,12"],
  )
  stderr = """
    transfers.csv:2: Oyster descends from itself
    transfers.csv:3: G1 descends from itself
    moldtrace: nothing was traced, because the records have 2 problems

    """
  check_command("trace farm", files, CommandResult { exit_code: 1, stderr })
}

test "a wrong name or folder exits with 2" with scenarios {
  with_farm(example, () => {
    expect run_command("exposed farm R9")
      == CommandResult { exit_code: 2, stderr: "moldtrace: no batch or run is named R9\n" }
    expect run_command("exposed barn R2") == CommandResult {
      exit_code: 2,
      stderr: "moldtrace: \"barn/transfers.csv\": no such file or folder\n",
    }
  })
}

test "a reader that goes away ends the tool with 141" with scenarios {
  with_farm(example, () => {
    process = start_command("exposed farm R2")
    process.close_output()
    expect process.wait_for_exit(1m) == 141
  })
}

test "damage at any byte is refused or traced, and never crashes the program" {
  new_byte: u8? = each(none, ',', '\n', '"', '0', '3', ' ')
  damaged_file = each(0..3)
  originals: List<List<u8>> = [transfers, runs, inspections]
  for at in 0..originals[damaged_file].size {
    var files = copy originals
    if new_byte is some(byte) {
      files[damaged_file][at] = byte
    } else {
      files[damaged_file].truncate(at)
    }

    texts = Texts {
      transfers: files[0].utf8_lossy(),
      runs: files[1].utf8_lossy(),
      inspections: files[2].utf8_lossy(),
    }

    parsed = rows.parse(texts) catch _ { continue }
    linked = records.link(parsed) catch _ { continue }
    _ = warnings.find(parsed)
    expect report.trace(linked).contains(" spoiled, ")
  }
}
