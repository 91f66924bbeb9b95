// These tests run the real main, and the real C code, on a simulated machine. This file has those
// of the command line and of a single shift. The others share its helpers, and go by subject:
// chains.tests, saving.tests, warnings.tests, rushes.tests and totals.tests.
import server/scenarios { CommandResult, run_command }
import ./controller { Controllers }

pub const short_shift: [u8] = embed "../examples/short.shift"
pub const early_shift: [u8] = embed "../examples/early.shift"
pub const late_shift: [u8] = embed "../examples/late.shift"

pub const on_one_file = "--from buffer.hand --handover buffer.hand -"

pub fn with_tool(scene: fn()) { scenarios.run(main, autostart: false, files: [], scene) }

// Writes a handover to buffer.hand, and runs a shift from it.
pub fn run_from(handed_over: Str, input: [u8], flags: Str = "") -> CommandResult {
  scenarios.write_file("buffer.hand", handed_over)
  run_command("--from buffer.hand {flags} -", input: input)
}

// The same, but the shift hands over to that file too.
pub fn run_on_one_file(handed_over: Str, input: [u8]) -> CommandResult {
  scenarios.write_file("buffer.hand", handed_over)
  run_command(on_one_file, input: input)
}

test "the README's example" with scenarios {
  with_tool(() => {
    scenarios.write_file("short.shift", short_shift)
    expect run_command("short.shift") == CommandResult {
      stdout: """
        call 1: B from lane 2
          differs: new B, old A, score +18 (spacing +10, lateness +3, holds +5)
        call 2: E from lane 3, 1 call late
          differs: new E, old A, score +8 (spacing 0, lateness +3, holds +5)
        call 3: A from lane 1
        call 4: D from lane 2, 2 calls late
        call 5: C from lane 1
        call 6: F from lane 2
          breach: F breaks sunroof 1 in 3

        released: 6 of 6
        empty calls: 0
        breaches: 1
        late bodies: 2, by 3 calls in all
        differing choices: 2, scoring +26 in all

        """,
    }
  })
}

test "--lead says whose choice is released" with scenarios {
  input = "lanes 1 1\npaint A due 9\npaint B due 1\n"
  differs = "  differs: new B, old A, score +8 (spacing 0, lateness +8, holds 0)"
  with_tool(() => {
    expect run_command("- --lead new", input: input).stdout.lines()[..3]
      == ["call 1: B from lane 2", differs, "call 2: A from lane 1"]
    expect run_command("- --lead old", input: input).stdout.lines()[..3]
      == ["call 1: A from lane 1", differs, "call 2: B from lane 2, 1 call late"]
  })
}

test "holds that come too late or are never cleared are reported" with scenarios {
  input = """
    lanes 2
    paint A due 1
    paint B due 2
    paint C due 3
    paint D due 4
    hold B seats
    hold B harness
    call
    hold A mirror
    call
    """

  with_tool(() => {
    expect run_command("-", input: input) == CommandResult {
      exit_code: 1,
      stdout: """
        call 1: A from lane 1
        too late: A left before its hold for mirror
        call 2: no body can leave
        stranded: B in lane 1, held for harness and seats
        stranded: C in lane 1, behind a hold
        stranded: D waiting for a lane, behind a hold

        released: 1 of 4
        empty calls: 1
        breaches: 0
        late bodies: 0, by 0 calls in all
        overdue bodies: 1, by at least 1 call in all
        differing choices: 0, scoring 0 in all

        """,
    }
  })
}

test "neither flag accepts a dash, and a file that can't be made gives no report" with scenarios {
  flags = each("--from -", "--from=-", "--handover -", "--handover=-", "--handover absent/next")
  with_tool(() => {
    scenarios.write_file("short.shift", short_shift)
    result = run_command("{flags} short.shift", input: "calls 0\nend\n")
    expect result.exit_code == 2 and result.stdout == ""
  })
}

test "a shift that can't be used prints no report" with scenarios {
  with_tool(() => {
    expect run_command("absent")
      == CommandResult { exit_code: 2, stderr: "lanes: \"absent\": no such file or folder\n" }
    expect run_command("-", input: "lanes 1\ncall\nhold A seats\n")
      == CommandResult { exit_code: 2, stderr: "lanes: line 3: this body hasn't been painted\n" }
    expect run_command("").exit_code == 2
  })
}

test "a comment can't hide the lines after a bare carriage return" with scenarios {
  (input, line) = each(
    ("lanes 2\npaint A due 1\n# seats are short\rhold A seats\ncall\n", 3),
    ("lanes 2  # early\rpaint A due 1\rcall\r", 1),
  )

  with_tool(() => {
    expect run_command("-", input: input) == CommandResult {
      exit_code: 2,
      stderr: "lanes: line {line}: this line has a line break that isn't LF or CR LF\n",
    }
  })
}

test "a fault of the old controller prints no report" with scenarios {
  Controllers.release.answer_next(some(7))
  with_tool(() => {
    expect run_command("-", input: "lanes 1\npaint A due 1\n") == CommandResult {
      exit_code: 3,
      stderr: "lanes: at call 1, the old controller didn't choose an available front body\n",
    }
  })
}
