// The command: reads the input files, runs the pass, and prints its report.
import cli
import io
import system
import ./listing
import ./pass
import ./reordering { Mistake }
import ./report

// Inserts the fences that keep a processor's reorderings from breaking threads that cooperate.
data Options {
  code: cli.File,         // the listing of every thread's bytecode
  reorderings: cli.File,  // the table of reorderings that the processor allows
}

Options is cli.Cli { code as "CODE", reorderings as "-t --table FILE" }

// Why a run stopped, and the message for the user.
data Failure { exit_code: u8, message: Text }

fn bad_input(message: Str) -> Failure { Failure { exit_code: 2, message } }

fn read_text(file: cli.File) -> Text {
  io.read_text(file.path()) catch e { fail bad_input(e.unquoted()) }
}

fn mistake_in(file: cli.File, mistake: Mistake) -> Failure {
  place = if mistake.line is some(line) { "{file}:{line}" } else { "{file}" }
  bad_input("{place}: {mistake.message}")
}

fn run(options: Options) {
  table_text = read_text(options.reorderings)
  reorderings = reordering.parse(table_text) catch e { fail mistake_in(options.reorderings, e) }
  source = read_text(options.code)
  threads = listing.parse(source) catch e { fail mistake_in(options.code, e) }

  fences = pass.place_fences(threads, reorderings)
  io.with_stdout(add => add(report.text(threads, fences))) catch e {
    fail Failure { exit_code: 3, message: "the report is incomplete: {e.unquoted()}" }
  }
}

fn main() -> u8 {
  options = cli.read<Options>("fences") catch e { return cli.report(e) }
  run(options) catch e {
    return io.report(e.exit_code, "fences: {system.unquoted_line(e.message)}")
  }

  0
}
