// Runs the command on shifts that start from a handover, or leave one for the next.
import server/scenarios { CommandResult, run_command }
import ./main { early_shift, late_shift, on_one_file, run_from, run_on_one_file, with_tool }

pub const after_early_shift = """
  calls 1
  left A sunroof
  body B in 2 due 4
  body C in 1 due 2 sunroof
  body D in 1 due 3
  body E waiting due 5
  hold A trim
  hold B seats
  hold E glass
  end

  """

test "the README's chained shifts, then one that's refused, and one that drains" with scenarios {
  plant = "lanes 2 1\nspace sunroof 1 in 3\n"
  with_tool(() => {
    expect run_command("--handover buffer.hand -", input: early_shift) == CommandResult {
      stdout: """
        call 1: A from lane 1
        too late: A left before its hold for trim

        released: 1 of 5
        empty calls: 0
        breaches: 0
        late bodies: 0, by 0 calls in all
        differing choices: 0, scoring 0 in all
        handed over: 4

        """,
    }

    expect scenarios.read_file("buffer.hand") == after_early_shift
    expect run_command(on_one_file, input: late_shift) == CommandResult {
      stdout: """
        call 2: C from lane 1
          breach: C breaks sunroof 1 in 3
        too late: A left before its hold for mirror
        call 3: B from lane 2

        released: 2 of 5
        empty calls: 0
        breaches: 1
        late bodies: 0, by 0 calls in all
        overdue bodies: 1, by at least 1 call in all
        differing choices: 0, scoring 0 in all
        handed over: 3

        """,
    }

    expect run_command(on_one_file, input: plant + "call\npaint A due 9\n")
      == CommandResult { exit_code: 2, stderr: "lanes: line 4: this body was already painted\n" }
    expect run_command("--from buffer.hand -", input: plant + "call\n") == CommandResult {
      exit_code: 1,
      stdout: """
        call 4: D from lane 1, 1 call late
        call 5: F from lane 2, 1 call late
        stranded: E in lane 1, held for glass

        released: 2 of 3
        empty calls: 0
        breaches: 0
        late bodies: 2, by 2 calls in all
        overdue bodies: 1, by at least 1 call in all
        differing choices: 0, scoring 0 in all

        """,
    }
  })
}

test "an emptied buffer is handed over with its calls and every body that left" with scenarios {
  walked = "calls 0\nleft P sunroof\nbody R in 2 due 1 sunroof\nend\n"
  input = "lanes 1 1\nspace sunroof 1 in 2\ncall\ncall\n"
  with_tool(() => {
    expect run_from(walked, input, "--handover next.hand") == CommandResult {
      stdout: """
        call 1: R from lane 2
          breach: R breaks sunroof 1 in 2
        call 2: no body can leave

        released: 1 of 1
        empty calls: 1
        breaches: 1
        late bodies: 0, by 0 calls in all
        differing choices: 0, scoring 0 in all
        handed over: 0

        """,
    }

    expect scenarios.read_file("buffer.hand") == walked
    expect scenarios.read_file("next.hand") == "calls 2\nleft P sunroof\nleft R sunroof\nend\n"
  })
}

test "a chain goes on through a file that held other bodies, and past a bad shift" with scenarios {
  first = """
    calls 5
    body A in 1 due 9
    body B in 2 due 9
    body C in 3 due 9
    body D waiting due 9
    hold C seats
    rush D
    end
    """

  with_tool(() => {
    scenarios.write_file("a.hand", first)
    scenarios.write_file("b.hand", "calls 0\nbody Z in 1 due 1\nend\n")
    early = "lanes 1 1 1\nrush C\nrush B\ncall\n"
    expect run_command("--from a.hand --handover b.hand -", input: early) == CommandResult {
      stdout: """
        call 6: B from lane 2, rushed
          differs: new B, old A, score 0 (spacing 0, lateness 0, holds 0)

        released: 1 of 4
        empty calls: 0
        breaches: 0
        late bodies: 0, by 0 calls in all
        differing choices: 1, scoring 0 in all
        handed over: 3

        """,
    }

    // The shift's own fault is named before the missing --from.
    expect run_command("--handover b.hand -", input: "lanes 1 1 1\nsupply C seats\n")
      == CommandResult { exit_code: 2, stderr: "lanes: line 2: this body hasn't been painted\n" }

    late = "lanes 1 1 1\nrush A\nsupply C seats\npaint Z due 10\n"
    expect run_command("--from b.hand -", input: late) == CommandResult {
      stdout: """
        call 7: D from lane 2, rushed
          differs: new D, old A, score 0 (spacing 0, lateness 0, holds 0)
        call 8: C from lane 3, rushed
          differs: new C, old A, score 0 (spacing 0, lateness 0, holds 0)
        call 9: A from lane 1, rushed
        call 10: Z from lane 2

        released: 4 of 4
        empty calls: 0
        breaches: 0
        late bodies: 0, by 0 calls in all
        differing choices: 2, scoring 0 in all

        """,
    }
  })
}

test "a shift starts from where someone who walked the lanes found the bodies" with scenarios {
  walked = """
    # walked at six
    calls 100
    left P sunroof
    left Q towbar

    body R in 3 due 101 sunroof
    body S in 2 due 105
    body T in 2 due 106 sunroof
    body U waiting due 99
    end
    """

  input = "lanes 2 2 2\nspace sunroof 1 in 3\n"
  with_tool(() => {
    expect run_from(walked, input, "--lead old") == CommandResult {
      stdout: """
        call 101: S from lane 2
          differs: new U, old S, score +6 (spacing 0, lateness +6, holds 0)
        call 102: R from lane 3, 1 call late
        call 103: U from lane 1, 4 calls late
        call 104: T from lane 2
          breach: T breaks sunroof 1 in 3

        released: 4 of 4
        empty calls: 0
        breaches: 1
        late bodies: 2, by 5 calls in all
        differing choices: 1, scoring +6 in all

        """,
      stderr: "lanes: buffer.hand: line 4: warning: no rule names the option towbar\n",
    }
  })
}

test "a handover that can't be used is named, and prints no report" with scenarios {
  (handed_over, message) = each(
    ("calls 3\nbody A in 1 due 4\n", "the handover has no `end`, so it may have been cut short"),
    (
      "calls 0\nbody A in 1 due 1\nbody B in 1 due 2\nend\n",
      "this lane is already filled to its capacity",
    ),
  )

  with_tool(() => {
    expect run_from(handed_over, "lanes 1 3\ncall\n")
      == CommandResult { exit_code: 2, stderr: "lanes: buffer.hand: line 3: {message}\n" }
  })
}

test "a handover's fault is named before one in the shift's events" with scenarios {
  twice = "calls 1\nleft A\nbody A in 1 due 2\nend\n"
  with_tool(() => {
    expect run_from(twice, "lanes 1\ncall now\n") == CommandResult {
      exit_code: 2,
      stderr: "lanes: buffer.hand: line 3: this body was already listed\n",
    }
  })
}

test "a handover that's missing is named, and prints no report" with scenarios {
  with_tool(() => {
    expect run_command("--from absent.hand -", input: "lanes 1 3\ncall\n")
      == CommandResult { exit_code: 2, stderr: "lanes: \"absent.hand\": no such file or folder\n" }
  })
}

test "calls may pass 4294967295, unless they have to be handed over" with scenarios {
  input = "lanes 1\ncall\n"
  with_tool(() => {
    expect run_on_one_file("calls 4294967294\nend\n", input).exit_code == 0
    expect run_command(on_one_file, input: input) == CommandResult {
      exit_code: 2,
      stderr: "lanes: buffer.hand: a handover's calls can't pass 4294967295\n",
    }

    expect scenarios.read_file("buffer.hand") == "calls 4294967295\nend\n"
    expect run_command("--from buffer.hand -", input: input).stdout.lines()[0]
      == "call 4294967296: no body can leave"
  })
}
