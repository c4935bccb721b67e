// The moldtrace command, which reads a folder of records and prints a report.
import cli
import io
import system
import time
import ./exposure
import ./farm { Farm }
import ./records
import ./report
import ./rows { Broken, Texts }
import ./sheet { File }
import ./warnings

// Traces spoiled mushroom bags to their likely sources. FOLDER holds these three files:
//   transfers.csv    date,from,to,kind,count
//   runs.csv         date,run,batch
//   inspections.csv  date,batch,healthy,spoiled
// A culture or grain can be suspected from a date, which leaves off its earlier work. trace tries
// the days on which it seeded anything, and exposed takes any day as --from DATE.
// trace --since DATE cuts an outbreak or lead down to a short paragraph, if all that it exposed was
// made and seeded before that day.
type Command =
  | trace(folder: cli.File, Trace)  // rank the likely sources, and list what each exposed
  // list all that one batch or run would have exposed
  | exposed(folder: cli.File, name: Text, Exposed)

data Trace {
  since: time.Date?,  // you've dealt with everything made before that day, as in 2026-03-31
}

data Exposed {
  from: time.Date?,  // for a culture or grain that went bad that day, as in 2026-03-31
}

Command is cli.Cli
Trace is cli.Cli { since as "--since DATE" }
Exposed is cli.Cli { from as "--from DATE" }

type UnknownName { name: Text }
type CannotBeDated { name: Text }

fn load(folder: Path) -> Farm {
  parsed = rows.parse(Texts {
    transfers: read_file(folder, :transfers),
    runs: read_file(folder, :runs),
    inspections: read_file(folder, :inspections),
  })

  linked = records.link(parsed)
  for warning in warnings.find(parsed) { io.print_error("warning: {warning}") }
  linked
}

fn read_file(folder: Path, file: File) -> Text { io.read_text("{folder}/{file.file_name()}") }

fn answer(command: Command) -> Text {
  match command {
    :trace(folder, options) => report.trace(load(folder.path()), options.since)
    :exposed(folder, name, options) => {
      linked = load(folder.path())
      var sources = linked.sources_named(name)
      if sources.is_empty() { fail UnknownName { name } }
      if options.from is some(date) {
        sources = sources.filter_map(source => linked.from_date(source, date))
        if sources.is_empty() { fail CannotBeDated { name } }
      }

      sources.map(source => exposure.describe(linked, source)).join("\n")
    }
  }
}

// Prints the message on standard error, with any control characters escaped, and returns the code.
fn report_error(exit_code: u8, message: Str) -> u8 {
  io.report(exit_code, "moldtrace: {system.unquoted_line(message)}")
}

fn report_broken(broken: Broken) -> u8 {
  for problem in broken.problems { io.print_error(problem.describe()) }
  count = broken.problems.size.with_noun("problem", "problems")
  report_error(1, "nothing was traced, because the records have {count}")
}

fn main() -> u8 {
  command = cli.read<Command>("moldtrace") catch e { return cli.report(e) }
  output = answer(command) catch failure {
    return match failure {
      Broken(broken) => report_broken(broken)
      UnknownName(unknown) => report_error(2, "no batch or run is named {unknown.name}")
      CannotBeDated(other) =>
        report_error(2, "--from needs a culture or grain, and {other.name} is neither")
      io.Error(e) => report_error(2, "{e}")
    }
  }

  io.with_stdout(print => print(output)) catch e {
    return report_error(3, "the output is incomplete: {e}")
  }

  0
}
