// The command. It exits with 0 if every body was released, 1 if holds left some in the buffer, 2 if
// the command line or a file can't be used, and 3 if the old controller's answer was refused.
import cli
import io
import ./buffer { sizes_tell_if_all_left }
import ./handover
import ./report
import ./shadow
import ./shift

// Runs a shift through the old and the new lane controller, and scores the choices that differ.
data Options {
  file: cli.FileOrDash,      // the shift, or - for standard input
  lead: shadow.Lead = :new,  // whose choice is released when they differ
  from: cli.File?,           // start from this handover
}

Options is cli.Cli { file as "SHIFT", lead as "--lead", from as "--from FILE" }

fn main() -> u8 {
  // The shift that was read is the one that's run.
  claim before shadow.run(given, _) {
    last shift.parse(_, _) returned read and identical(given, read)
  }

  // A run that finishes prints its whole report, and exits with 0 just if each body left once.
  claim every shadow.run(_, _) returned finished {
    io.printed() == report.report_lines(finished).join("\n") + "\n"
      and result == if finished.buffer.has_released_all() { 0 } else { 1 }
  }

  options = cli.read<Options>("lanes") catch e { return cli.report(e) }
  input = io.reader_or_stdin(options.file.path()).read_all() catch e {
    return io.report(2, "lanes: {e}")
  }

  handed_over = read_if_given(options.from) catch e { return io.report(2, "lanes: {e}") }
  parsed = shift.parse(input, handed_over) catch e {
    return match e {
      shift.InvalidShift(bad) =>
        io.report(2, "lanes: line {bad.line_number}: {bad.problem.message}")
      handover.InvalidHandover(bad) => {
        file = options.from else panic("only --from gives a handover")
        io.report(2, "lanes: {file}: line {bad.line_number}: {bad.problem.message}")
      }
    }
  }

  outcome = shadow.run(parsed, options.lead) catch e {
    return io.report(3, "lanes: at call {e.calls}, the old controller {e.fault.message}")
  }

  proof sizes_tell_if_all_left(outcome.buffer)
  Console.print(report.render(outcome))
  if outcome.buffer.released.size == outcome.buffer.painted.size { 0 } else { 1 }
}

fn read_if_given(file: cli.File?) -> List<u8>? { io.reader(try file?.path()).read_all() }
