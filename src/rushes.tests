// Runs the command on shifts that rush a body. policy.tests has more cases of the choice itself.
import server/scenarios { CommandResult, run_command }
import ./main { run_from, run_on_one_file, with_tool }

test "a rushed body's lane goes first, though the score is negative" with scenarios {
  input = "lanes 2 2\npaint A due 1\npaint B due 2\npaint C due 3\npaint D due 4\nrush D\n"
  with_tool(() => {
    expect run_command("-", input: input) == CommandResult {
      stdout: """
        call 1: C from lane 2
          differs: new C, old A, score -2 (spacing 0, lateness -2, holds 0)
        call 2: D from lane 2, rushed
          differs: new D, old A, score -3 (spacing 0, lateness -3, holds 0)
        call 3: A from lane 1, 2 calls late
        call 4: B from lane 1, 2 calls late

        released: 4 of 4
        empty calls: 0
        breaches: 0
        late bodies: 2, by 4 calls in all
        differing choices: 2, scoring -5 in all

        """,
    }
  })
}

test "when the old controller leads, a rush only changes the new choice and the mark"
    with scenarios {
  input = "lanes 2 2\npaint A due 1\npaint B due 2\npaint C due 3\npaint D due 4\nrush D\n"
  with_tool(() => {
    expect run_command("--lead old -", input: input) == CommandResult {
      stdout: """
        call 1: A from lane 1
          differs: new C, old A, score -2 (spacing 0, lateness -2, holds 0)
        call 2: B from lane 1
          differs: new C, old B, score -1 (spacing 0, lateness -1, holds 0)
        call 3: C from lane 2
        call 4: D from lane 2, rushed

        released: 4 of 4
        empty calls: 0
        breaches: 0
        late bodies: 0, by 0 calls in all
        differing choices: 2, scoring -3 in all

        """,
    }
  })
}

test "the body that was rushed first decides" with scenarios {
  input = """
    lanes 1 1 1 1
    paint A due 5
    paint B due 6
    paint C due 7
    paint D due 8
    rush D
    call
    rush C
    rush B
    rush C
    call

    """

  with_tool(() => {
    expect run_command("-", input: input) == CommandResult {
      stdout: """
        call 1: D from lane 4, rushed
          differs: new D, old A, score -3 (spacing 0, lateness -3, holds 0)
        call 2: C from lane 3, rushed
          differs: new C, old A, score -2 (spacing 0, lateness -2, holds 0)
        call 3: B from lane 2, rushed
          differs: new B, old A, score -1 (spacing 0, lateness -1, holds 0)
        call 4: A from lane 1

        released: 4 of 4
        empty calls: 0
        breaches: 0
        late bodies: 0, by 0 calls in all
        differing choices: 3, scoring -6 in all

        """,
    }
  })
}

test "a waiting body's rush counts once it's in a lane" with scenarios {
  input = """
    lanes 1 1 1
    paint A due 4
    paint B due 5
    paint C due 6
    paint D due 7
    paint E due 8
    rush E
    rush C
    rush B
    call
    call

    """

  with_tool(() => {
    expect run_command("-", input: input) == CommandResult {
      stdout: """
        call 1: C from lane 3, rushed
          differs: new C, old A, score -2 (spacing 0, lateness -2, holds 0)
        call 2: B from lane 2, rushed
          differs: new B, old A, score -1 (spacing 0, lateness -1, holds 0)
        call 3: E from lane 2, rushed
          differs: new E, old A, score -4 (spacing 0, lateness -4, holds 0)
        call 4: A from lane 1
        call 5: D from lane 3

        released: 5 of 5
        empty calls: 0
        breaches: 0
        late bodies: 0, by 0 calls in all
        differing choices: 3, scoring -7 in all

        """,
    }
  })
}

test "a rush is marked after any lateness, and each one that's too late is reported"
    with scenarios {
  input = """
    lanes 2 2
    space sunroof 1 in 3
    paint A due 2 sunroof
    paint B due 0
    paint C due 9
    rush B # for the show
    call
    rush B
    call
    rush A

    """

  with_tool(() => {
    expect run_command("-", input: input) == CommandResult {
      stdout: """
        call 1: B from lane 2, 1 call late, rushed
          differs: new B, old A, score -8 (spacing -10, lateness +2, holds 0)
        too late: B left before its rush
        call 2: A from lane 1
        too late: A left before its rush
        call 3: C from lane 2

        released: 3 of 3
        empty calls: 0
        breaches: 0
        late bodies: 1, by 1 call in all
        differing choices: 1, scoring -8 in all

        """,
    }
  })
}

test "a rush needs the name of one painted body" with scenarios {
  (input, message) = each(
    ("lanes 2\npaint A due 1\nrush B\npaint B due 2\n", "line 3: this body hasn't been painted"),
    ("lanes 2\npaint A due 1\npaint B due 2\nrush A B\n", "line 4: expected `rush BODY`"),
  )

  with_tool(() => {
    expect run_command("-", input: input)
      == CommandResult { exit_code: 2, stderr: "lanes: {message}\n" }
  })
}

test "a shift can rush the bodies that were handed over" with scenarios {
  input = "lanes 2 2\nrush P\nrush T\ncall\n"
  walked = "calls 10\nleft P\nbody R in 1 due 11\nbody S in 2 due 12\nbody T in 2 due 11\nend\n"
  with_tool(() => {
    expect run_from(walked, input) == CommandResult {
      stdout: """
        too late: P left before its rush
        call 11: S from lane 2
          differs: new S, old R, score +1 (spacing 0, lateness +1, holds 0)
        call 12: T from lane 2, 1 call late, rushed
          differs: new T, old R, score 0 (spacing 0, lateness 0, holds 0)
        call 13: R from lane 1, 2 calls late

        released: 3 of 3
        empty calls: 0
        breaches: 0
        late bodies: 2, by 3 calls in all
        differing choices: 2, scoring +1 in all

        """,
    }
  })
}

test "a rush that a hold delays is handed over, and ranks before the next shift's" with scenarios {
  plant = "lanes 1 1 1\n"
  bodies = "paint A due 9\npaint B due 9\npaint C due 9\npaint D due 9\n"
  with_tool(() => {
    early = plant + bodies + "hold C seats\nrush D\nrush C\nrush B\ncall\n"
    expect run_command("--handover buffer.hand -", input: early).stdout.lines()[0]
      == "call 1: B from lane 2, rushed"
    expect scenarios.read_file("buffer.hand") == """
      calls 1
      left B
      body A in 1 due 9
      body C in 3 due 9
      body D in 2 due 9
      hold C seats
      rush D
      rush C
      end

      """

    late = plant + "rush A\nrush C\nsupply C seats\n"
    lines = run_command("--from buffer.hand -", input: late).stdout.lines()
    expect lines.filter(line => line.starts_with("call ")) == [
      "call 2: D from lane 2, rushed",
      "call 3: C from lane 3, rushed",
      "call 4: A from lane 1, rushed",
    ]
  })
}

test "options that come by turns don't keep a rushed body that has both" with scenarios {
  input = """
    lanes 1 1 1
    space sunroof 1 in 2
    space towbar 1 in 2
    paint A due 1 sunroof
    call
    paint X due 2 sunroof towbar
    rush X
    paint P due 1000
    paint B0 due 2 towbar
    call
    paint B1 due 3 sunroof
    call
    paint B2 due 4 towbar
    call
    """
  with_tool(() => {
    expect run_command("-", input: input) == CommandResult {
      stdout: """
        call 1: A from lane 1
        call 2: P from lane 2
        call 3: X from lane 1, 1 call late, rushed
        call 4: B0 from lane 3, 2 calls late
          breach: B0 breaks towbar 1 in 2
        call 5: B1 from lane 2, 2 calls late
        call 6: B2 from lane 1, 2 calls late

        released: 6 of 6
        empty calls: 0
        breaches: 1
        late bodies: 4, by 7 calls in all
        differing choices: 0, scoring 0 in all

        """,
    }
  })
}

test "way is made for the earliest rush whose lane's front isn't held" with scenarios {
  before = """
    calls 1
    left A sunroof
    body H in 1 due 9 hybrid
    body F in 2 due 9 sunroof towbar
    body X in 2 due 9 hybrid
    body T in 3 due 5 towbar
    body U in 4 due 8 hybrid
    body V in 5 due 7 hybrid
    hold H seats
    rush H
    rush X
    end
    """
  input = """
    lanes 1 2 1 1 1
    space sunroof 1 in 2
    space towbar 1 in 2
    space hybrid 1 in 2
    call
    call
    call
    """
  with_tool(() => {
    expect run_on_one_file(before, input) == CommandResult {
      stdout: """
        call 2: V from lane 5
          differs: new V, old T, score -2 (spacing 0, lateness -2, holds 0)
        call 3: F from lane 2
        call 4: X from lane 2, rushed

        released: 3 of 6
        empty calls: 0
        breaches: 0
        late bodies: 0, by 0 calls in all
        differing choices: 1, scoring -2 in all
        handed over: 3

        """,
    }
  })
}

test "way is made by the fewest shared options, even if that's still one" with scenarios {
  before = """
    calls 1
    left A sunroof hybrid
    body X in 1 due 4 sunroof towbar
    body U in 2 due 3 hybrid
    body T in 3 due 2 towbar
    rush X
    end
    """
  input = "lanes 1 1 1\nspace sunroof 1 in 2\nspace towbar 1 in 2\nspace hybrid 1 in 2\n"
  with_tool(() => {
    expect run_from(before, input) == CommandResult {
      stdout: """
        call 2: T from lane 3
        call 3: U from lane 2
        call 4: X from lane 1, rushed

        released: 3 of 3
        empty calls: 0
        breaches: 0
        late bodies: 0, by 0 calls in all
        differing choices: 0, scoring 0 in all

        """,
    }
  })
}
