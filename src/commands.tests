// Helpers for running the real main on a simulated machine.
import server/scenarios { CommandResult, run_command }
import ./main
import ./rows { Texts }

// Runs a test's commands on a machine that has these files in the folder "farm".
pub fn with_farm(files: [(Str, [u8])], scene: fn()) {
  paths = files.map(((name, _)) => "farm/{name}")
  placed = List.filled_by(files.size, at => (paths[at][..], files[at].1))
  scenarios.run(main.main, autostart: false, files: placed, scene)
}

pub fn check_command(command: Str, records: Texts, expected: CommandResult) {
  files: List<(Str, [u8])> = [
    ("transfers.csv", records.transfers.bytes),
    ("runs.csv", records.runs.bytes),
    ("inspections.csv", records.inspections.bytes),
  ]

  with_farm(files, () => { expect run_command(command) == expected })
}

// The folder has a farm's records, and the report that they should give in trace.out.
pub fn check_trace(folder: [(Str, [u8])]) { check_report(folder, "trace farm", "trace.out") }

// Here the report's file is named after the date.
pub fn check_trace_since(folder: [(Str, [u8])], date: Str) {
  check_report(folder, "trace farm --since {date}", "{date}.out")
}

fn check_report(folder: [(Str, [u8])], command: Str, name: Str) {
  report = folder.first_where(file => file.0 == name) else panic("the folder has a report")
  with_farm(folder, () => {
    expect run_command(command) == CommandResult { stdout: report.1.utf8_lossy() }
  })
}
