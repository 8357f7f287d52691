// The command: it reads the files, passes their text on, and prints what comes back.
import cli
import io
import system
import ./cluster { Faults }
import ./definition { Definition, Refused }
import ./feed
import ./job { Job }
import ./ledger { Number }
import ./lines { Mistake }
import ./report
import ./warnings

// Merges delivery receipts by a status order of your own.
data Options { command: Command }

type Command =
  | check(statuses: cli.File)  // show how each pair of statuses combines, or a pair that can't
  | merge(statuses: cli.File, receipts: cli.File, Detail)  // merge all the receipts in one place
  // show each region's status histories
  | simulate(statuses: cli.File, receipts: cli.File, Faults, Detail)

data Detail {
  final: Bool,           // say which outcomes are final
  max_attempts: Limit?,  // senders give up on a part after N attempts
}

Detail is cli.Cli { max_attempts as "--max-attempts N" }

// It's written as an attempt is. An option that's a plain number could have a sign.
data Limit { attempts: Number }

Limit is Shown {
  fn text(self) -> Text { "{@attempts}" }
}

Limit is FromText {
  misfit = "has to be a whole number, from 1 up"

  fn read(text: Str) -> Limit? { Limit { attempts: try feed.number_of(text) } }
}

Options is cli.Cli { command as "COMMAND" }

table Trouble | exit_code: u8 {
  refused     | 1
  bad_input   | 2
  lost_output | 3
}

data Failure { trouble: Trouble, message: Text }

fn unreadable(error: io.Error) -> Failure {
  Failure { trouble: :bad_input, message: error.unquoted() }
}

fn mistake_in(path: Path, mistake: Mistake) -> Failure {
  place = if mistake.line_number is some(number) { ":{number}" } else { "" }
  Failure { trouble: :bad_input, message: "{path.text()}{place}: {mistake.message}" }
}

fn read_definition(path: Path) -> Definition {
  text = io.read_text(path) catch e { fail unreadable(e) }
  definition.parse(text) catch e {
    fail match e {
      Mistake(mistake) => mistake_in(path, mistake)
      Refused(refused) => Failure { trouble: :refused, message: "refused: {refused.message}" }
    }
  }
}

// Returns true if they were all written.
fn print_warnings(statuses: Definition) -> Bool {
  claim if result {
    every Stderr.write(_) returned answer { answer is :done }
  }

  var are_written = true
  for warning in warnings.of(statuses) {
    line = "receipts: warning: {warning.message(statuses)}\n"
    if Stderr.write(line) is not :done { are_written = false }
  }

  are_written
}

fn read_job(take statuses: Definition, path: Path, detail: Detail) -> Job {
  file = io.read(path) catch e { fail unreadable(e) }
  limit = detail.max_attempts?.attempts
  input = feed.parse(statuses, file, limit) catch mistake { fail mistake_in(path, mistake) }
  Job(statuses, input, wants_finality: detail.final)
}

fn run(command: Command) {
  statuses = match command {
    :check(file) | :merge(file, _, _) | :simulate(file, _, _, _) => read_definition(file.path())
  }

  are_warnings_written = print_warnings(statuses)
  output = match command {
    :check(_) => report.combinations(statuses)
    :merge(_, file, detail) => report.outcomes(read_job(statuses, file.path(), detail))
    :simulate(_, file, faults, detail) =>
      report.histories(cluster.run(read_job(statuses, file.path(), detail), faults))
  }

  io.with_stdout(add => add(output)) catch e {
    fail Failure { trouble: :lost_output, message: "the output is incomplete: {e.text()}" }
  }

  if not are_warnings_written {
    fail Failure { trouble: :lost_output, message: "a warning couldn't be written" }
  }
}

fn main() -> u8 {
  // No run exits with 0 if any of its output or warnings couldn't be written.
  claim if result == 0 { io.with_stdout returned _ and io.with_stdout never failed }
  claim if result == 0 {
    every Stderr.write(_) returned answer { answer is :done }
  }

  // The log doesn't say whether a line was written.
  claim if result == 0 { Log.line never called }

  options = cli.read<Options>("receipts") catch e { return cli.report(e) }
  run(options.command) catch failure {
    return io.report(failure.trouble.exit_code, "receipts: {system.unquoted_line(failure.message)}")
  }

  0
}
