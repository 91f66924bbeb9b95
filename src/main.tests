// These tests run the real main, and the real C code, on a simulated machine.
import server/scenarios { CommandResult, run_command }
import ./controller { Controllers }

const short_shift: [u8] = embed "../examples/short.shift"
const early_shift: [u8] = embed "../examples/early.shift"
const late_shift: [u8] = embed "../examples/late.shift"

fn with_tool(scene: fn()) { scenarios.run(main, autostart: false, files: [], scene) }

test "the README's example" with scenarios {
  with_tool(() => {
    scenarios.write_file("short.shift", short_shift)
    expect run_command("short.shift") == CommandResult {
      stdout: """
        call 1: B from lane 2
          differs: new B, old A, score +18 (spacing +10, lateness +3, holds +5)
        call 2: E from lane 3, 1 call late
          differs: new E, old A, score +8 (spacing 0, lateness +3, holds +5)
        call 3: A from lane 1
        call 4: D from lane 2, 2 calls late
        call 5: C from lane 1
        call 6: F from lane 2
          breach: F breaks sunroof 1 in 3

        released: 6 of 6
        empty calls: 0
        breaches: 1
        late bodies: 2, by 3 calls in all
        differing choices: 2, scoring +26 in all

        """,
    }
  })
}

test "holds that come too late or are never cleared are reported" with scenarios {
  input = """
    lanes 2
    paint A due 1
    paint B due 2
    paint C due 3
    paint D due 4
    hold B seats
    hold B harness
    call
    hold A mirror
    call
    """

  with_tool(() => {
    expect run_command("-", input: input) == CommandResult {
      exit_code: 1,
      stdout: """
        call 1: A from lane 1
        too late: A left before its hold for mirror
        call 2: no body can leave
        stranded: B in lane 1, held for harness and seats
        stranded: C in lane 1, behind a hold
        stranded: D waiting for a lane, behind a hold

        released: 1 of 4
        empty calls: 1
        breaches: 0
        late bodies: 0, by 0 calls in all
        overdue bodies: 1, by at least 1 call in all
        differing choices: 0, scoring 0 in all

        """,
    }
  })
}

test "--lead says whose choice is released" with scenarios {
  input = "lanes 1 1\npaint A due 9\npaint B due 1\n"
  differs = "  differs: new B, old A, score +8 (spacing 0, lateness +8, holds 0)"
  with_tool(() => {
    expect run_command("- --lead new", input: input).stdout.lines()[..3]
      == ["call 1: B from lane 2", differs, "call 2: A from lane 1"]
    expect run_command("- --lead old", input: input).stdout.lines()[..3]
      == ["call 1: A from lane 1", differs, "call 2: B from lane 2, 1 call late"]
  })
}

test "a shift with no bodies has only totals" with scenarios {
  with_tool(() => {
    result = run_command("-", input: "lanes 1")
    expect result.exit_code == 0 and result.stdout.starts_with("released: 0 of 0\n")
  })
}

test "a shift that can't be used prints no report" with scenarios {
  with_tool(() => {
    expect run_command("absent")
      == CommandResult { exit_code: 2, stderr: "lanes: \"absent\": no such file or folder\n" }
    expect run_command("-", input: "lanes 1\ncall\nhold A seats\n")
      == CommandResult { exit_code: 2, stderr: "lanes: line 3: this body hasn't been painted\n" }
    expect run_command("").exit_code == 2
  })
}

test "a comment can't hide the lines after a bare carriage return" with scenarios {
  (input, line) = each(
    ("lanes 2\npaint A due 1\n# seats are short\rhold A seats\ncall\n", 3),
    ("lanes 2  # early\rpaint A due 1\rcall\r", 1),
  )

  with_tool(() => {
    expect run_command("-", input: input) == CommandResult {
      exit_code: 2,
      stderr: "lanes: line {line}: this line has a line break that isn't LF or CR LF\n",
    }
  })
}

test "a fault of the old controller prints no report" with scenarios {
  Controllers.release.answer_next(some(7))
  with_tool(() => {
    expect run_command("-", input: "lanes 1\npaint A due 1\n") == CommandResult {
      exit_code: 3,
      stderr: "lanes: at call 1, the old controller didn't choose an available front body\n",
    }
  })
}

test "a shift starts from where someone who walked the lanes found the bodies" with scenarios {
  walked = """
    # walked at six
    calls 100
    left P sunroof
    left Q towbar

    body R in 3 due 101 sunroof
    body S in 2 due 105
    body T in 2 due 106 sunroof
    body U waiting due 99
    end
    """

  input = "lanes 2 2 2\nspace sunroof 1 in 3\n"
  with_tool(() => {
    scenarios.write_file("walked.hand", walked)
    expect run_command("--lead old --from walked.hand -", input: input) == CommandResult {
      stdout: """
        call 101: S from lane 2
          differs: new U, old S, score +6 (spacing 0, lateness +6, holds 0)
        call 102: R from lane 3, 1 call late
        call 103: U from lane 1, 4 calls late
        call 104: T from lane 2
          breach: T breaks sunroof 1 in 3

        released: 4 of 4
        empty calls: 0
        breaches: 1
        late bodies: 2, by 5 calls in all
        differing choices: 1, scoring +6 in all

        """,
      stderr: "lanes: walked.hand: line 4: warning: no rule names the option towbar\n",
    }
  })
}

test "a handover that can't be used is named, and prints no report" with scenarios {
  (name, message) = each(
    ("cut.hand", "cut.hand: line 3: the handover has no `end`, so it may have been cut short"),
    ("full.hand", "full.hand: line 3: this lane is already filled to its capacity"),
    ("absent.hand", "\"absent.hand\": no such file or folder"),
  )

  with_tool(() => {
    scenarios.write_file("cut.hand", "calls 3\nbody A in 1 due 4\n")
    scenarios.write_file("full.hand", "calls 0\nbody A in 1 due 1\nbody B in 1 due 2\nend\n")
    expect run_command("--from {name} -", input: "lanes 1 3\ncall\n")
      == CommandResult { exit_code: 2, stderr: "lanes: {message}\n" }
  })
}

const after_early_shift = """
  calls 1
  left A sunroof
  body B in 2 due 4
  body C in 1 due 2 sunroof
  body D in 1 due 3
  body E waiting due 5
  hold A trim
  hold B seats
  hold E glass
  end

  """

const on_one_file = "--from buffer.hand --handover buffer.hand -"

test "the README's chained shifts, then one that's refused, and one that drains" with scenarios {
  plant = "lanes 2 1\nspace sunroof 1 in 3\n"
  with_tool(() => {
    expect run_command("--handover buffer.hand -", input: early_shift) == CommandResult {
      stdout: """
        call 1: A from lane 1
        too late: A left before its hold for trim

        released: 1 of 5
        empty calls: 0
        breaches: 0
        late bodies: 0, by 0 calls in all
        differing choices: 0, scoring 0 in all
        handed over: 4

        """,
    }

    expect scenarios.read_file("buffer.hand") == after_early_shift
    expect run_command(on_one_file, input: late_shift) == CommandResult {
      stdout: """
        call 2: C from lane 1
          breach: C breaks sunroof 1 in 3
        too late: A left before its hold for mirror
        call 3: B from lane 2

        released: 2 of 5
        empty calls: 0
        breaches: 1
        late bodies: 0, by 0 calls in all
        overdue bodies: 1, by at least 1 call in all
        differing choices: 0, scoring 0 in all
        handed over: 3

        """,
    }

    expect run_command(on_one_file, input: plant + "call\npaint A due 9\n")
      == CommandResult { exit_code: 2, stderr: "lanes: line 4: this body was already painted\n" }
    expect run_command("--from buffer.hand -", input: plant + "call\n") == CommandResult {
      exit_code: 1,
      stdout: """
        call 4: D from lane 1, 1 call late
        call 5: F from lane 2, 1 call late
        stranded: E in lane 1, held for glass

        released: 2 of 3
        empty calls: 0
        breaches: 0
        late bodies: 2, by 2 calls in all
        overdue bodies: 1, by at least 1 call in all
        differing choices: 0, scoring 0 in all

        """,
    }
  })
}

test "an emptied buffer is handed over with its calls and every body that left" with scenarios {
  walked = "calls 0\nleft P sunroof\nbody R in 2 due 1 sunroof\nend\n"
  input = "lanes 1 1\nspace sunroof 1 in 2\ncall\ncall\n"
  with_tool(() => {
    scenarios.write_file("walked.hand", walked)
    expect run_command("--from walked.hand --handover next.hand -", input: input) == CommandResult {
      stdout: """
        call 1: R from lane 2
          breach: R breaks sunroof 1 in 2
        call 2: no body can leave

        released: 1 of 1
        empty calls: 1
        breaches: 1
        late bodies: 0, by 0 calls in all
        differing choices: 0, scoring 0 in all
        handed over: 0

        """,
    }

    expect scenarios.read_file("walked.hand") == walked
    expect scenarios.read_file("next.hand") == "calls 2\nleft P sunroof\nleft R sunroof\nend\n"
  })
}

test "neither flag accepts a dash, and a file that can't be made gives no report" with scenarios {
  flags = each("--from -", "--from=-", "--handover -", "--handover=-", "--handover absent/next")
  with_tool(() => {
    scenarios.write_file("short.shift", short_shift)
    result = run_command("{flags} short.shift", input: "calls 0\nend\n")
    expect result.exit_code == 2 and result.stdout == ""
  })
}

test "calls may pass 4294967295, unless they have to be handed over" with scenarios {
  input = "lanes 1\ncall\n"
  with_tool(() => {
    scenarios.write_file("buffer.hand", "calls 4294967294\nend\n")
    expect run_command(on_one_file, input: input).exit_code == 0
    expect run_command(on_one_file, input: input) == CommandResult {
      exit_code: 2,
      stderr: "lanes: buffer.hand: a handover's calls can't pass 4294967295\n",
    }

    expect scenarios.read_file("buffer.hand") == "calls 4294967295\nend\n"
    expect run_command("--from buffer.hand -", input: input).stdout.lines()[0]
      == "call 4294967296: no body can leave"
  })
}

test "a fault of the old controller leaves the handover as it was" with scenarios {
  Controllers.release.answer_next(some(7))
  with_tool(() => {
    scenarios.write_file("buffer.hand", after_early_shift)
    expect run_command(on_one_file, input: late_shift).exit_code == 3
    expect scenarios.read_file("buffer.hand") == after_early_shift
  })
}

test "a kill, a power cut or a failing disk leaves the old handover or the new" with scenarios {
  with_tool(() => {
    scenarios.write_file("buffer.hand", after_early_shift)
    scenarios.check_all_or_nothing(on_one_file, input: late_shift)
  })
}

test "wherever the disk fails, the handover changes just if the run succeeds" with scenarios {
  change = each(0..10)
  name = each("buffer.hand", "next.hand")
  with_tool(() => {
    scenarios.write_file("buffer.hand", after_early_shift)
    before = scenarios.read_file(name)
    scenarios.main_host().edit_disk(disk => { disk.failing_changes = [change] })
    result = run_command("--from buffer.hand --handover {name} -", input: late_shift)
    expect result.exit_code == if scenarios.read_file(name) == before { 2 } else { 0 }
  })
}

const refused_without_from = CommandResult {
  exit_code: 2,
  stderr: "lanes: h.hand: its bodies would be lost, so give --from or remove the file\n",
}

test "a shift that forgets --from is refused, and can then be run with it" with scenarios {
  before = "calls 1\nleft A\nbody B in 1 due 2\nend\n"
  input = "lanes 2\npaint C due 3\ncall\n"
  with_tool(() => {
    scenarios.write_file("h.hand", before)
    expect run_command("--handover h.hand -", input: input) == refused_without_from
    expect scenarios.read_file("h.hand") == before
    expect run_command("--from h.hand --handover h.hand -", input: input) == CommandResult {
      stdout: """
        call 2: B from lane 1

        released: 1 of 2
        empty calls: 0
        breaches: 0
        late bodies: 0, by 0 calls in all
        differing choices: 0, scoring 0 in all
        handed over: 1

        """,
    }
  })
}

// The parts of a line in a file that may be a handover, a damaged one or something else.
table Indent | text: Str {
  flush      | ""
  blanks     | " \t"
  comment    | "# "
  other_word | "left "
}

table FirstWord | text: Str {
  body          | "body"
  longer        | "body#1"
  capital       | "Body"
  end           | "end"
}

table Rest | bytes: List<u8> {
  nothing  | []
  cr       | ['\r']
  sound    | concat([" B in 1 due 2"])
  bare_cr  | concat(["\tB waiting due 2 # seen\rend"])
  not_text | [' ', 0xff, 0x1b, 0]
}

type Lines = List<(Indent, FirstWord, Rest)> where it.size <= 5

test "whatever a file holds, it's kept just if it has a body line and there's no --from" (
  lines: Lines,
  has_byte_order_mark: Bool,
) with scenarios {
  var before = concat([if has_byte_order_mark { "\u{feff}" } else { "" }])
  for at, (indent, word, rest) in lines {
    if at > 0 { before.push('\n') }
    before.append(concat([indent.text, word.text, rest.bytes]))
  }

  has_body = lines.any(line => line is (:flush | :blanks, :body, _))
  with_tool(() => {
    scenarios.write_file("other.hand", "calls 0\nend\n")
    for from in ["", "--from other.hand "] {
      scenarios.write_file("h.hand", before)
      result = run_command("{from}--handover h.hand -", input: "lanes 1\ncall\n")
      if has_body and from == "" {
        expect result == refused_without_from and scenarios.read_file_bytes("h.hand") == before
      } else {
        expect result.exit_code == 0 and scenarios.read_file("h.hand") == "calls 1\nend\n"
      }
    }
  })
}

test "a rushed body's lane goes first, though the score is negative" with scenarios {
  input = "lanes 2 2\npaint A due 1\npaint B due 2\npaint C due 3\npaint D due 4\nrush D\n"
  with_tool(() => {
    expect run_command("-", input: input) == CommandResult {
      stdout: """
        call 1: C from lane 2
          differs: new C, old A, score -2 (spacing 0, lateness -2, holds 0)
        call 2: D from lane 2, rushed
          differs: new D, old A, score -3 (spacing 0, lateness -3, holds 0)
        call 3: A from lane 1, 2 calls late
        call 4: B from lane 1, 2 calls late

        released: 4 of 4
        empty calls: 0
        breaches: 0
        late bodies: 2, by 4 calls in all
        differing choices: 2, scoring -5 in all

        """,
    }
  })
}

test "when the old controller leads, a rush only changes the new choice and the mark"
    with scenarios {
  input = "lanes 2 2\npaint A due 1\npaint B due 2\npaint C due 3\npaint D due 4\nrush D\n"
  with_tool(() => {
    expect run_command("--lead old -", input: input) == CommandResult {
      stdout: """
        call 1: A from lane 1
          differs: new C, old A, score -2 (spacing 0, lateness -2, holds 0)
        call 2: B from lane 1
          differs: new C, old B, score -1 (spacing 0, lateness -1, holds 0)
        call 3: C from lane 2
        call 4: D from lane 2, rushed

        released: 4 of 4
        empty calls: 0
        breaches: 0
        late bodies: 0, by 0 calls in all
        differing choices: 2, scoring -3 in all

        """,
    }
  })
}

test "the body that was rushed first decides" with scenarios {
  input = """
    lanes 1 1 1 1
    paint A due 5
    paint B due 6
    paint C due 7
    paint D due 8
    rush D
    call
    rush C
    rush B
    rush C
    call

    """

  with_tool(() => {
    expect run_command("-", input: input) == CommandResult {
      stdout: """
        call 1: D from lane 4, rushed
          differs: new D, old A, score -3 (spacing 0, lateness -3, holds 0)
        call 2: C from lane 3, rushed
          differs: new C, old A, score -2 (spacing 0, lateness -2, holds 0)
        call 3: B from lane 2, rushed
          differs: new B, old A, score -1 (spacing 0, lateness -1, holds 0)
        call 4: A from lane 1

        released: 4 of 4
        empty calls: 0
        breaches: 0
        late bodies: 0, by 0 calls in all
        differing choices: 3, scoring -6 in all

        """,
    }
  })
}

test "a waiting body's rush counts once it's in a lane" with scenarios {
  input = """
    lanes 1 1 1
    paint A due 4
    paint B due 5
    paint C due 6
    paint D due 7
    paint E due 8
    rush E
    rush C
    rush B
    call
    call

    """

  with_tool(() => {
    expect run_command("-", input: input) == CommandResult {
      stdout: """
        call 1: C from lane 3, rushed
          differs: new C, old A, score -2 (spacing 0, lateness -2, holds 0)
        call 2: B from lane 2, rushed
          differs: new B, old A, score -1 (spacing 0, lateness -1, holds 0)
        call 3: E from lane 2, rushed
          differs: new E, old A, score -4 (spacing 0, lateness -4, holds 0)
        call 4: A from lane 1
        call 5: D from lane 3

        released: 5 of 5
        empty calls: 0
        breaches: 0
        late bodies: 0, by 0 calls in all
        differing choices: 3, scoring -7 in all

        """,
    }
  })
}

test "a rush is marked after any lateness, and each one that's too late is reported"
    with scenarios {
  input = """
    lanes 2 2
    space sunroof 1 in 3
    paint A due 2 sunroof
    paint B due 0
    paint C due 9
    rush B # for the show
    call
    rush B
    call
    rush A

    """

  with_tool(() => {
    expect run_command("-", input: input) == CommandResult {
      stdout: """
        call 1: B from lane 2, 1 call late, rushed
          differs: new B, old A, score -8 (spacing -10, lateness +2, holds 0)
        too late: B left before its rush
        call 2: A from lane 1
        too late: A left before its rush
        call 3: C from lane 2

        released: 3 of 3
        empty calls: 0
        breaches: 0
        late bodies: 1, by 1 call in all
        differing choices: 1, scoring -8 in all

        """,
    }
  })
}

test "a shift can rush the bodies that were handed over" with scenarios {
  input = "lanes 2 2\nrush P\nrush T\ncall\n"
  walked = "calls 10\nleft P\nbody R in 1 due 11\nbody S in 2 due 12\nbody T in 2 due 11\nend\n"
  with_tool(() => {
    scenarios.write_file("walked.hand", walked)
    expect run_command("--from walked.hand -", input: input) == CommandResult {
      stdout: """
        too late: P left before its rush
        call 11: S from lane 2
          differs: new S, old R, score +1 (spacing 0, lateness +1, holds 0)
        call 12: T from lane 2, 1 call late, rushed
          differs: new T, old R, score 0 (spacing 0, lateness 0, holds 0)
        call 13: R from lane 1, 2 calls late

        released: 3 of 3
        empty calls: 0
        breaches: 0
        late bodies: 2, by 3 calls in all
        differing choices: 2, scoring +1 in all

        """,
    }
  })
}

test "a rush needs the name of one painted body" with scenarios {
  (input, message) = each(
    ("lanes 2\npaint A due 1\nrush B\npaint B due 2\n", "line 3: this body hasn't been painted"),
    ("lanes 2\npaint A due 1\npaint B due 2\nrush A B\n", "line 4: expected `rush BODY`"),
  )

  with_tool(() => {
    expect run_command("-", input: input)
      == CommandResult { exit_code: 2, stderr: "lanes: {message}\n" }
  })
}

test "a rush that a hold delays is handed over, and ranks before the next shift's" with scenarios {
  plant = "lanes 1 1 1\n"
  bodies = "paint A due 9\npaint B due 9\npaint C due 9\npaint D due 9\n"
  with_tool(() => {
    early = plant + bodies + "hold C seats\nrush D\nrush C\nrush B\ncall\n"
    expect run_command("--handover buffer.hand -", input: early).stdout.lines()[0]
      == "call 1: B from lane 2, rushed"
    expect scenarios.read_file("buffer.hand") == """
      calls 1
      left B
      body A in 1 due 9
      body C in 3 due 9
      body D in 2 due 9
      hold C seats
      rush D
      rush C
      end

      """

    late = plant + "rush A\nrush C\nsupply C seats\n"
    lines = run_command("--from buffer.hand -", input: late).stdout.lines()
    expect lines.filter(line => line.starts_with("call ")) == [
      "call 2: D from lane 2, rushed",
      "call 3: C from lane 3, rushed",
      "call 4: A from lane 1, rushed",
    ]
  })
}

test "options that come by turns don't keep a rushed body that has both" with scenarios {
  input = """
    lanes 1 1 1
    space sunroof 1 in 2
    space towbar 1 in 2
    paint A due 1 sunroof
    call
    paint X due 2 sunroof towbar
    rush X
    paint P due 1000
    paint B0 due 2 towbar
    call
    paint B1 due 3 sunroof
    call
    paint B2 due 4 towbar
    call
    """
  with_tool(() => {
    expect run_command("-", input: input) == CommandResult {
      stdout: """
        call 1: A from lane 1
        call 2: P from lane 2
        call 3: X from lane 1, 1 call late, rushed
        call 4: B0 from lane 3, 2 calls late
          breach: B0 breaks towbar 1 in 2
        call 5: B1 from lane 2, 2 calls late
        call 6: B2 from lane 1, 2 calls late

        released: 6 of 6
        empty calls: 0
        breaches: 1
        late bodies: 4, by 7 calls in all
        differing choices: 0, scoring 0 in all

        """,
    }
  })
}

test "way is made for the earliest rush whose lane's front isn't held" with scenarios {
  before = """
    calls 1
    left A sunroof
    body H in 1 due 9 hybrid
    body F in 2 due 9 sunroof towbar
    body X in 2 due 9 hybrid
    body T in 3 due 5 towbar
    body U in 4 due 8 hybrid
    body V in 5 due 7 hybrid
    hold H seats
    rush H
    rush X
    end
    """
  input = """
    lanes 1 2 1 1 1
    space sunroof 1 in 2
    space towbar 1 in 2
    space hybrid 1 in 2
    call
    call
    call
    """
  with_tool(() => {
    scenarios.write_file("h.hand", before)
    expect run_command("--from h.hand --handover h.hand -", input: input) == CommandResult {
      stdout: """
        call 2: V from lane 5
          differs: new V, old T, score -2 (spacing 0, lateness -2, holds 0)
        call 3: F from lane 2
        call 4: X from lane 2, rushed

        released: 3 of 6
        empty calls: 0
        breaches: 0
        late bodies: 0, by 0 calls in all
        differing choices: 1, scoring -2 in all
        handed over: 3

        """,
    }
  })
}

test "way is made by the fewest shared options, even if that's still one" with scenarios {
  before = """
    calls 1
    left A sunroof hybrid
    body X in 1 due 4 sunroof towbar
    body U in 2 due 3 hybrid
    body T in 3 due 2 towbar
    rush X
    end
    """
  input = "lanes 1 1 1\nspace sunroof 1 in 2\nspace towbar 1 in 2\nspace hybrid 1 in 2\n"
  with_tool(() => {
    scenarios.write_file("h.hand", before)
    expect run_command("--from h.hand -", input: input) == CommandResult {
      stdout: """
        call 2: T from lane 3
        call 3: U from lane 2
        call 4: X from lane 1, rushed

        released: 3 of 3
        empty calls: 0
        breaches: 0
        late bodies: 0, by 0 calls in all
        differing choices: 0, scoring 0 in all

        """,
    }
  })
}

test "overdue bodies that are handed over are counted, in a lane or waiting" with scenarios {
  before = "calls 1\nleft body\n# body B in 1 due 2\nend\n"
  input = """
    lanes 2
    paint A due 0
    paint B due 1
    paint C due 3
    paint D due 2
    hold B seats
    call
    call
    """
  with_tool(() => {
    scenarios.write_file("h.hand", before)
    expect run_command("--handover h.hand -", input: input) == CommandResult {
      stdout: """
        call 1: A from lane 1, 1 call late
        call 2: no body can leave

        released: 1 of 4
        empty calls: 1
        breaches: 0
        late bodies: 1, by 1 call in all
        overdue bodies: 2, by at least 3 calls in all
        differing choices: 0, scoring 0 in all
        handed over: 3

        """,
    }
  })
}

test "a stranded body is overdue only if it would be late at the next call" with scenarios {
  input = "lanes 2\npaint A due 1\npaint B due 2\nhold A seats\ncall\n"
  with_tool(() => {
    expect run_command("-", input: input) == CommandResult {
      exit_code: 1,
      stdout: """
        call 1: no body can leave
        stranded: A in lane 1, held for seats
        stranded: B in lane 1, behind a hold

        released: 0 of 2
        empty calls: 1
        breaches: 0
        late bodies: 0, by 0 calls in all
        overdue bodies: 1, by at least 1 call in all
        differing choices: 0, scoring 0 in all

        """,
    }
  })
}

test "a misspelled option on a body that has just left is warned of" with scenarios {
  before = "calls 1\nleft P sunrof\nbody A in 1 due 2 sunroof\nbody B in 2 due 3\nend\n"
  input = "lanes 1 1\nspace sunroof 1 in 2\n"
  with_tool(() => {
    scenarios.write_file("h.hand", before)
    expect run_command("--from h.hand -", input: input) == CommandResult {
      stdout: """
        call 2: A from lane 1
        call 3: B from lane 2

        released: 2 of 2
        empty calls: 0
        breaches: 0
        late bodies: 0, by 0 calls in all
        differing choices: 0, scoring 0 in all

        """,
      stderr: "lanes: h.hand: line 2: warning: no rule names the option sunrof\n",
    }
  })
}

type Fitting = sunroof | towbar | sunrof
type Window = Int where 2 <= it <= 6
type Fittings = List<Fitting> where it.size <= 4
data Left { fittings: Fittings, follows_comment: Bool }
type Lefts = List<Left> where it.size <= 8

test "just the unnamed options that share a window with the next release are warned of, once a line" (
  lefts: Lefts,
  sunroofs: Window?,
  towbars: Window?,
  hands_over: Bool,
) with scenarios {
  var rules = List<(Fitting, Window)>()
  if sunroofs is some(window) { rules.push((:sunroof, window)) }
  if towbars is some(window) { rules.push((:towbar, window)) }
  input = "lanes 1\n" + rules.map(rule => "space {rule.0.name} 1 in {rule.1}\n").join("")

  var lines: List<Text> = ["calls 9"], warnings = List<Text>()
  for at, left in lefts {
    if left.follows_comment { lines.append(["", "# left X hybrid"]) }
    lines.push("left B{at} {left.fittings.map(fitting => fitting.name).join(" ")} # seen")

    is_in_window = rules.any(rule => at + rule.1 > lefts.size)
    for fitting in left.fittings {
      if is_in_window and rules.all(rule => rule.0 != fitting) {
        warnings.push_unique(
          "lanes: h.hand: line {lines.size}: warning: no rule names the option {fitting.name}\n"
        )
      }
    }
  }

  with_tool(() => {
    scenarios.write_file("h.hand", lines.join("\n") + "\nbody A in 1 due 10\nend\n")
    flags = if hands_over { "--from h.hand --handover next.hand" } else { "--from h.hand" }
    result = run_command("{flags} -", input: input)
    expect result.exit_code == 0 and result.stderr == warnings.join("")
  })
}
