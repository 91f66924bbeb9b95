// The command. It exits with 0 if every body was released or handed over, 1 if holds left some in
// the buffer, 2 if the command line or a file can't be used, 3 if the old controller's answer was
// refused, and 101 if that controller crashed or the report was lost.
import cli
import io
import ./controller { Controllers }
import ./handover
import ./report
import ./saving { hand_over }
import ./shadow
import ./shift

// Runs a shift through the old and the new lane controller, and scores the choices that differ.
data Options {
  file: cli.FileOrDash,      // the shift, or - for standard input
  lead: shadow.Lead = :new,  // whose choice is released when they differ
  from: cli.File?,           // start from this handover
  handover: cli.File?,       // stop at the last line, and write the handover here
}

Options is cli.Cli {
  file as "SHIFT", lead as "--lead", from as "--from FILE", handover as "--handover FILE"
}

fn main() -> u8 {
  // The shift that was read is the one that's run.
  claim before shadow.run(given, _, _) {
    last shift.parse(_, _) returned read and identical(given, read.shift)
  }

  // A run that drains prints its whole report, and exits with 0 just if each body left once.
  claim every shadow.run(_, _, _) returned finished {
    if finished.ending == :drain {
      io.printed() == report.report_lines(finished).join("\n") + "\n"
        and result == if finished.buffer.has_released_all() { 0 } else { 1 }
    }
  }

  // Any other run that finishes is handed over, and nothing else changes a file.
  claim after shadow.run(_, _, _) returned finished {
    finished.ending == :drain or hand_over called
  }

  claim every hand_over(_, _, _) returned code { result == code }

  claim before hand_over(given, _, _) {
    last shadow.run(_, _, _) returned finished
      and identical(given, finished)
      and given.ending == :hand_over
  }

  claim never uses files except [files.read, hand_over]

  // While the old controller is open, its death fails the run. So it's shut down for good before
  // the handover is touched.
  claim Controllers.open.calls.size <= 1
  claim before hand_over { Controllers.open returned _ and Controllers.close returned _ }

  options = cli.read<Options>("lanes") catch e { return cli.report(e) }
  input = io.reader_or_stdin(options.file.path()).read_all() catch e {
    return io.report(2, "lanes: {e}")
  }

  handed_over = read_handover(options.from) catch e { return io.report(2, "lanes: {e}") }
  parsed = shift.parse(input, handed_over) catch e {
    return match e {
      shift.InvalidShift(bad) =>
        io.report(2, "lanes: line {bad.line_number}: {bad.problem.message}")
      handover.InvalidHandover(bad) => {
        file = options.from else panic("only --from gives a handover")
        io.report(2, "lanes: {file}: line {bad.line_number}: {bad.problem.message}")
      }
    }
  }

  if options.from is some(file) { warn_of(parsed.unnamed_options, file) }

  ending: shadow.Ending = if options.handover is none { :drain } else { :hand_over }
  outcome = shadow.run(parsed.shift, options.lead, ending) catch e {
    return io.report(3, "lanes: at call {e.calls}, the old controller {e.fault.message}")
  }

  if options.handover is some(file) {
    return hand_over(outcome, file, has_from: options.from is not none)
  }

  Console.print(report.render(outcome))
  if outcome.buffer.unreleased().is_empty() { 0 } else { 1 }
}

// The --from file is input, so it's read as the shift is: once, and failing if it's missing.
fn read_handover(file: cli.File?) -> List<u8>? { io.reader(try file?.path()).read_all() }

fn warn_of(unnamed: [handover.UnnamedOption], file: cli.File) {
  for found in unnamed {
    Log.line(
      "lanes: {file}: line {found.line_number}: warning: no rule names the option {found.option}"
    )
  }
}
