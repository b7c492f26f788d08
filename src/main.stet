// The command: reads the input files, runs the pass, saves the fenced code and prints a report.
import cli
import io
import system
import ./input/reordering { Mistake }
import ./output/report
import ./fencing
import ./trimming

const byte_order_mark = "\u{feff}"

// Inserts the fences that keep a processor's reorderings from breaking threads that cooperate.
data Options {
  code: cli.File,         // the listing of every thread's bytecode
  reorderings: cli.File,  // the table of reorderings that the processor allows
  out: cli.File?,         // where to save the fenced code; without this, only the report is printed
  trim: Bool,             // also remove the fences in the code that are no longer needed
}

Options is cli.Cli {
  code as "CODE", reorderings as "-t --table FILE", out as "-o --out FILE"
}

// Nothing is saved but a listing that has passed its checks. If it was trimmed, it's that one.
claim before save(_, text, _) {
  if trimming.trim_listing called {
    any trimming.trim_listing(_, _) returned trimmed { text == trimmed.listing }
  } else {
    any fencing.fence_listing(_, _) returned fenced { text == fenced.listing }
  }
}

claim never uses files except [files.read, save]

// The pass is run once, with a table that was read, and the report is made from that run.
claim before fencing.fence_listing(_, reorderings) {
  not fencing.fence_listing called
    and any reordering.parse(_) returned parsed { reorderings == parsed }
}

claim before report.text(threads, fences, _) {
  any fencing.fence_listing(_, _) returned fenced {
    threads == fenced.threads and fences == fenced.outcome.fences
  }
}

// The report is given the lines of just the fences that were removed.
claim before report.text(_, _, spare_lines) {
  if trimming.trim_listing called {
    any trimming.trim_listing(_, _) returned trimmed { spare_lines == trimmed.spare_lines }
  } else {
    spare_lines is none
  }
}

// Why a run stopped, and the message for the user.
data Failure { exit_code: u8, message: Text }

fn bad_input(message: Str) -> Failure { Failure { exit_code: 2, message } }

fn lost_output(e: io.Error) -> Failure { Failure { exit_code: 3, message: e.unquoted() } }

fn read_text(file: cli.File) -> Text {
  text = io.read_text(file.path()) catch e { fail bad_input(e.unquoted()) }
  text.trim_prefix(byte_order_mark)
}

fn mistake_in(file: cli.File, mistake: Mistake) -> Failure {
  place = if mistake.line is some(line) { "{file}:{line}" } else { "{file}" }
  bad_input("{place}: {mistake.message}")
}

// The output may replace the code, which it includes, but not the table.
fn save(out: cli.File, fenced: Str, table_file: cli.File) {
  is_table = io.is_same_file(out.path(), table_file.path()) catch e { fail lost_output(e) }
  if is_table { fail bad_input("{out}: the output would replace the table") }
  io.save_or_print(out.path(), add => add(fenced)) catch e { fail lost_output(e) }
}

fn print(text: Str) {
  io.with_stdout(add => add(text)) catch e { fail lost_output(e) }
}

fn run(options: Options) {
  claim if not options.trim { trimming.trim_listing never called }

  table_text = read_text(options.reorderings)
  reorderings = reordering.parse(table_text) catch e { fail mistake_in(options.reorderings, e) }
  source = read_text(options.code)
  if options.trim {
    trimmed = trimming.trim_listing(source, reorderings) catch e {
      fail mistake_in(options.code, e)
    }

    if options.out is some(out) { save(out, trimmed.listing, options.reorderings) }
    print(report.text(trimmed.fenced.threads, trimmed.fenced.outcome.fences, trimmed.spare_lines))
  } else {
    fenced = fencing.fence_listing(source, reorderings) catch e { fail mistake_in(options.code, e) }
    if options.out is some(out) { save(out, fenced.listing, options.reorderings) }
    print(report.text(fenced.threads, fenced.outcome.fences))
  }
}

fn main() -> u8 {
  options = cli.read<Options>("fences", reject_repeats: true) catch e { return cli.report(e) }
  run(options) catch e {
    return io.report(e.exit_code, "fences: {system.unquoted_line(e.message)}")
  }

  0
}
