// The command. It exits with 0 if every body was released, 1 if holds left some in the buffer, 2 if
// the command line or the shift can't be used, and 3 if the old controller misbehaved.
import cli
import io
import ./report
import ./shadow
import ./shift

// Runs a shift through the old and the new lane controller, and scores the choices that differ.
data Options {
  file: cli.FileOrDash,      // the shift, or - for standard input
  lead: shadow.Lead = :new,  // whose choice is released when they differ
}

Options is cli.Cli { file as "SHIFT", lead as "--lead" }

fn main() -> u8 {
  options = cli.read<Options>("lanes") catch e { return cli.report(e) }
  input = io.reader_or_stdin(options.file.path()).read_all() catch e {
    return io.report(2, "lanes: {e}")
  }

  parsed = shift.parse(input) catch e {
    return io.report(2, "lanes: line {e.line_number}: {e.problem.message}")
  }

  outcome = shadow.run(parsed, options.lead) catch e {
    return io.report(3, "lanes: at call {e.calls}, the old controller {e.fault.message}")
  }

  Console.print(report.render(outcome))
  if outcome.buffer.released.size == outcome.buffer.painted.size { 0 } else { 1 }
}
