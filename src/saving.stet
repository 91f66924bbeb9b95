// Ends a run that hands over. This is the only module that changes a file.
import cli
import io
import ./handover { Handover }
import ./report
import ./shadow { Outcome }

data WouldLoseBodies {}
data LostReport { cause: io.Error }

// Prints the report, saves the handover and returns the exit code. It refuses, and does neither, if
// the calls don't fit in a handover, or if the file lists bodies and the run had no --from.
pub fn hand_over(outcome: Outcome, file: cli.File, has_from: Bool) -> u8 {
  // It succeeds only if the run's own calls and buffer were saved.
  claim if result == 0 { print_and_replace returned _ }
  claim before print_and_replace(_, _, text, _) {
    u32.of(outcome.calls) is some(count)
      and text == handover.handover_lines(count, outcome.buffer).join("\n") + "\n"
  }

  calls = u32.of(outcome.calls)
    else return io.report(2, "lanes: {file}: a handover's calls can't pass 4294967295")

  text = handover.render(Handover { calls, buffer: outcome.buffer })
  print_and_replace(outcome, file.path(), text, has_from) catch e {
    return match e {
      WouldLoseBodies(_) =>
        io.report(2, "lanes: {file}: its bodies would be lost, so give --from or remove the file")
      LostReport(lost) => io.report(101, "lanes: {lost.cause}")
      io.Error(cause) => io.report(2, "lanes: {cause}")
    }
  }

  0
}

// If this fails, the file is left as it was. The first two steps are inside the save, so that a
// file that can't be opened for it gives no report.
fn print_and_replace(outcome: Outcome, path: Path, text: Str, has_from: Bool) {
  claim if succeeds { io.save_with returned _ }

  var previous: List<u8>? = none, may_be_replaced = false
  io.save_with(path, add => {
    previous = current_contents(path)
    add(text)

    // 1. Refuse to lose bodies.
    if not has_from and previous is some(contents) and handover.has_body_line(contents) {
      fail WouldLoseBodies {}
    }

    // 2. Print. A run that loses its report can then be made again from the same handover.
    io.write_stdout(report.render(outcome) + "\n") catch cause { fail LostReport { cause } }

    // 3. Replace the file, which the save does once this closure returns.
    may_be_replaced = true
  }) catch e {
    // 4. Undo that, since the save can still fail afterwards, as it syncs the folder.
    if may_be_replaced {
      put_back(path, previous, saved: text) catch cause {
        Log.line("lanes: the handover may have been replaced, and can't be put back: {cause}")
      }
    }

    fail e
  }
}

fn put_back(path: Path, previous: [u8]?, saved: Str) {
  if current_contents(path) != saved.bytes { return }
  if previous is some(contents) { io.save(path, contents) } else { io.remove(path) }
}

// It's none if there's no such file yet. These bytes may be written back, so this uses `io.read`,
// which unlike a Reader starts again if it sees that the file was rewritten meanwhile.
fn current_contents(path: Path) -> List<u8>? {
  io.read(path) catch io.Error { reason: :missing, .. } { return none }
}
