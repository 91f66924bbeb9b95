// These tests run the real main, and the real C code, on a simulated machine. This file has those
// of the command line and of a single shift. The others share its helpers, and go by subject:
// chains.tests, saving.tests, warnings.tests, rushes.tests and totals.tests.
import server/scenarios { CommandResult, run_command }
import ./controller { Controllers }

pub const short_shift: [u8] = embed "../examples/short.shift"
pub const early_shift: [u8] = embed "../examples/early.shift"
pub const late_shift: [u8] = embed "../examples/late.shift"

pub const on_one_file = "--from buffer.hand --handover buffer.hand -"

pub fn with_tool(scene: fn()) { scenarios.run(main, autostart: false, files: [], scene) }

// Writes a handover to buffer.hand, and runs a shift from it.
pub fn run_from(handed_over: Str, input: [u8], flags: Str = "") -> CommandResult {
  scenarios.write_file("buffer.hand", handed_over)
  run_command("--from buffer.hand {flags} -", input: input)
}

// The same, but the shift hands over to that file too.
pub fn run_on_one_file(handed_over: Str, input: [u8]) -> CommandResult {
  scenarios.write_file("buffer.hand", handed_over)
  run_command(on_one_file, input: input)
}

test "the README's example" with scenarios {
  with_tool(() => {
    scenarios.write_file("short.shift", short_shift)
    expect run_command("short.shift") == CommandResult {
      stdout: """
        call 1: B from lane 2
          differs: new B, old A, score +18 (spacing +10, lateness +3, holds +5)
        call 2: E from lane 3, 1 call late
          differs: new E, old A, score +8 (spacing 0, lateness +3, holds +5)
        call 3: A from lane 1
        call 4: D from lane 2, 2 calls late
        call 5: C from lane 1
        call 6: F from lane 2
          breach: F breaks sunroof 1 in 3

        released: 6 of 6
        empty calls: 0
        breaches: 1
        late bodies: 2, by 3 calls in all
        differing choices: 2, scoring +26 in all

        """,
    }
  })
}

test "--lead says whose choice is released" with scenarios {
  input = "lanes 1 1\npaint A due 9\npaint B due 1\n"
  differs = "  differs: new B, old A, score +8 (spacing 0, lateness +8, holds 0)"
  with_tool(() => {
    expect run_command("- --lead new", input: input).stdout.lines()[..3]
      == ["call 1: B from lane 2", differs, "call 2: A from lane 1"]
    expect run_command("- --lead old", input: input).stdout.lines()[..3]
      == ["call 1: A from lane 1", differs, "call 2: B from lane 2, 1 call late"]
  })
}

test "a hold behind a front body costs its lane points until the part comes" with scenarios {
  shift = """
    lanes 2 1
    paint A due 3
    paint B due 9
    paint C due 5
    hold B seats
    call
    supply B seats
    """

  with_tool(() => {
    scenarios.write_file("monday.shift", shift)
    expect run_command("monday.shift") == CommandResult {
      stdout: """
        call 1: C from lane 2
          differs: new C, old A, score +3 (spacing 0, lateness -2, holds +5)
        call 2: A from lane 1
        call 3: B from lane 1

        released: 3 of 3
        empty calls: 0
        breaches: 0
        late bodies: 0, by 0 calls in all
        differing choices: 1, scoring +3 in all

        """,
    }
  })
}

test "a forced breach of one rule outscores one of two, in a shift with CR LF" with scenarios {
  input = """
    lanes 1 1
    space sunroof 1 in 3
    space towbar 1 in 3
    paint A due 1 sunroof towbar
    call
    paint B due 2 towbar sunroof
    paint C due 3 sunroof

    """

  with_tool(() => {
    expect run_command("-", input: input.replace("\n", "\r\n")) == CommandResult {
      stdout: """
        call 1: A from lane 1
        call 2: C from lane 2
          differs: new C, old B, score +29 (spacing +30, lateness -1, holds 0)
          breach: C breaks sunroof 1 in 3
        call 3: B from lane 1, 1 call late
          breach: B breaks sunroof 1 in 3
          breach: B breaks towbar 1 in 3

        released: 3 of 3
        empty calls: 0
        breaches: 3
        late bodies: 1, by 1 call in all
        differing choices: 1, scoring +29 in all

        """,
    }
  })
}

test "holds that come too late or are never cleared are reported" with scenarios {
  input = """
    lanes 2
    paint A due 1
    paint B due 2
    paint C due 3
    paint D due 4
    hold B seats
    hold B harness
    call
    hold A mirror
    call
    """

  with_tool(() => {
    expect run_command("-", input: input) == CommandResult {
      exit_code: 1,
      stdout: """
        call 1: A from lane 1
        too late: A left before its hold for mirror
        call 2: no body can leave
        stranded: B in lane 1, held for harness and seats
        stranded: C in lane 1, behind a hold
        stranded: D waiting for a lane, behind a hold

        released: 1 of 4
        empty calls: 1
        breaches: 0
        late bodies: 0, by 0 calls in all
        overdue bodies: 1, by at least 1 call in all
        differing choices: 0, scoring 0 in all

        """,
    }
  })
}

test "stranded bodies are listed by lane, and the waiting ones last" with scenarios {
  input = """
    lanes 2 1
    space sunroof 1 in 2
    paint A due 1
    paint B due 2 sunroof
    paint C due 3
    paint D due 1
    hold A seats
    hold A glass
    hold B trim
    call
    """

  with_tool(() => {
    expect run_command("-", input: input) == CommandResult {
      exit_code: 1,
      stdout: """
        call 1: no body can leave
        stranded: A in lane 1, held for glass and seats
        stranded: C in lane 1, behind a hold
        stranded: B in lane 2, held for trim
        stranded: D waiting for a lane, behind a hold

        released: 0 of 4
        empty calls: 1
        breaches: 0
        late bodies: 0, by 0 calls in all
        overdue bodies: 2, by at least 2 calls in all
        differing choices: 0, scoring 0 in all

        """,
    }
  })
}

test "neither flag accepts a dash, and a file that can't be made gives no report" with scenarios {
  flags = each("--from -", "--from=-", "--handover -", "--handover=-", "--handover absent/next")
  with_tool(() => {
    scenarios.write_file("short.shift", short_shift)
    result = run_command("{flags} short.shift", input: "calls 0\nend\n")
    expect result.exit_code == 2 and result.stdout == ""
  })
}

test "a shift that can't be used prints no report" with scenarios {
  with_tool(() => {
    expect run_command("absent")
      == CommandResult { exit_code: 2, stderr: "lanes: \"absent\": no such file or folder\n" }
    expect run_command("-", input: "lanes 1\ncall\nhold A seats\n")
      == CommandResult { exit_code: 2, stderr: "lanes: line 3: this body hasn't been painted\n" }
    expect run_command("").exit_code == 2
  })
}

test "a comment can't hide the lines after a bare carriage return" with scenarios {
  (input, line) = each(
    ("lanes 2\npaint A due 1\n# seats are short\rhold A seats\ncall\n", 3),
    ("lanes 2  # early\rpaint A due 1\rcall\r", 1),
  )

  with_tool(() => {
    expect run_command("-", input: input) == CommandResult {
      exit_code: 2,
      stderr: "lanes: line {line}: this line has a line break that isn't LF or CR LF\n",
    }
  })
}

test "a fault of the old controller prints no report" with scenarios {
  Controllers.release.answer_next(some(7))
  with_tool(() => {
    expect run_command("-", input: "lanes 1\npaint A due 1\n") == CommandResult {
      exit_code: 3,
      stderr: "lanes: at call 1, the old controller didn't choose an available front body\n",
    }
  })
}
